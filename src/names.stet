// How the report spells kinds, meeting points, corners, lengths and ranges.
import ./catalog { Catalog, Corner }
import ./fraction { Fraction }
import ./meetings { Meeting }
import ./shares { Range }

// Kinds are lettered as a spreadsheet's columns are: A to Z, and then AA.
pub fn of_kind(index: Int) -> Text {
  letter = "{Char(u8('A' + index % 26))}"
  if index < 26 { letter } else { of_kind(index / 26 - 1) + letter }
}

expect [0, 25, 26, 27, 702].map(of_kind) == ["A", "Z", "AA", "AB", "AAA"]

// Writes a sorted list as a sum, such as "A + 2B". `times` goes between a count and its term.
pub fn of_sum(kinds: [Size], times: Str, term: fn(Size) -> Text) -> Text {
  terms = kinds.chunks_by(kind => kind).map(run => {
    if run.size == 1 { term(run[0]) } else { "{run.size}{times}{term(run[0])}" }
  })

  terms.join(" + ")
}

pub fn of_meeting(meeting: Meeting) -> Text { of_sum(meeting.kinds, "", kind => of_kind(kind)) }

pub const flipped_mark = "'"

pub fn of_corner(catalog: Catalog, corner: Corner) -> Text {
  mark = if corner.face.is_flipped { flipped_mark } else { "" }
  "{catalog.shapes[corner.face.shape].name}.{corner.position + 1}{mark}"
}

// Returns the maker's first spelling of a length.
pub fn of_length(catalog: Catalog, length: Fraction) -> Text {
  for shape in catalog.shapes {
    if shape.sides.first_where(side => side.value == length) is some(side) { return side.spelling }
  }

  panic("the length is a side's")
}

pub fn of_range(range: Range) -> Text {
  if range.low == range.high { "{range.low}" } else { "{range.low} to {range.high}" }
}
