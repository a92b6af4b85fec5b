// Words the report's corners, warnings and meeting points.
import unicode
import ./catalog { Catalog, Corner }
import ./counting { Counting }
import ./listings { Listing, are_complete, have_no_copies }
import ./meetings { Meeting }
import ./names
import ./sentences { is_never_laid }
import ./shapes { Shape }
import ./surveys { Outlooks, Survey }
import ./tiles { Laid, are_copies, is_way, meet_in_at_least }
import ./warnings { Warning }
import ./ways { each_way, is_listed_at, is_way_of, laid }

part proofs/report

pub fn indented_table(rows: [List<Text>]) -> Text {
  unicode.format_table(rows, []).lines().map(line => "  {line}\n").join("")
}

pub fn corners(catalog: Catalog) -> Text {
  var rows: List<List<Text>> = [["kind", "turn", "sides", "corners"]]
  for index, kind in catalog.kinds {
    sides = [kind.wedge.start, kind.wedge.end].map(length => names.of_length(catalog, length))
    members = kind.corners.map(corner => names.of_corner(catalog, corner))
    rows.push([
      names.of_kind(index),
      "{kind.wedge.angle}",
      "{sides[0]}, {sides[1]}",
      members.join(" "),
    ])
  }

  var text = "CORNERS\n" + indented_table(rows)
  if catalog.faces.any(face => face.is_flipped) {
    text.add("  A corner that ends in {names.flipped_mark} is on a flipped tile.\n")
  }

  text
}

pub fn warning_line(catalog: Catalog, warning: Warning) -> Text {
  message: Text = match warning {
    :close_lengths(shorter, longer) => {
      pair = "{names.of_length(catalog, shorter)} and {names.of_length(catalog, longer)}"
      "sides {pair} don't match. If they should, write them alike."
    }
    :wide_miss(name) =>
      "{name} misses closing by more than a tenth of its shortest side. Check its lengths."
    :rounded_angle(name, written, meant) =>
      "{name} has an angle of {written}. If you meant {meant}, write it that way."
  }

  "  Warning: {message}\n"
}

// Passes on a line at a time, since the list can be very long.
pub fn meeting_points<E>(counting: Counting, survey: Survey, add: fn([u8]) fails E) {
  spec shapes = counting.catalog.shapes
  proved require survey.is_true_of(counting)

  // Each way totals one turn, with matching sides, and never has a one-sided tile flipped.
  claim before add_way(way: way) { is_way(shapes, laid(way)) }

  // No way is a rotated copy of an earlier one.
  claim before add_way(way: way) {
    every add_way(way: earlier) returned _ { not are_copies(shapes, laid(earlier), laid(way)) }
  }

  // If the report says that there are too many ways, it has none. Otherwise it has them all.
  claim if too_many_ways called { add_way never called }
  claim if succeeds and too_many_ways never called {
    every way: List<Laid> {
      if is_way(shapes, way) {
        any add_way(way: printed) returned _ { are_copies(shapes, way, laid(printed)) }
      }
    }
  }

  catalog = counting.catalog
  add("\nMEETING POINTS (each sort's share of them all, and then its ways, clockwise)\n")
  var way_count = 0
  for index, meeting in counting.meetings {
    invariant match survey.ways {
      :too_many_ways => add_way never called
      :listed(listed) => has_printed_up_to(catalog, listed, index, 0)
    }

    add("{heading(catalog, meeting)}{outlook(counting, survey.outlooks, index)}\n")
    :listed(listed) = survey.ways else continue
    for order, ring in listed[index].orders {
      invariant has_printed_up_to(catalog, listed, index, order)

      for way in each_way(catalog, ring) {
        invariant every other: List<Corner> {
          is_printed(other)
            == (comes_before(catalog, listed, index, order, other)
              or (is_way_of(catalog.kinds, ring, other) and not _rest.has_left(other)))
        }

        proof ways.way_is_real(catalog, ring, way)
        proof way_is_new(catalog, listed, index, order, way)
        is_exception = survey.is_exception(index, way)
        proof if is_exception {
          sentences.way_needs_its_faces(catalog, survey.useless_faces, ring, way)
        }

        add_way(catalog, way, is_exception, add)
        way_count += 1
      }
    }
  }

  if survey.outlooks is :too_many_sorts {
    add(too_many_sorts(counting.meetings.size, survey.limits.sorts_with_shares))
  }

  match survey.ways {
    :too_many_ways => add(too_many_ways(proof_only(catalog.shapes), survey.limits.listed_ways))
    :listed(listed) => {
      proof list_is_complete(catalog, listed)
      add("  Corners can meet in {way_count.with_noun("way", "ways")}.\n")
    }
  }
}

fn too_many_sorts(count: Size, limit: Size) -> Text {
  proved require count > limit

  "  There are {count.with_commas()} sorts, which is more than {limit.with_commas()}, "
    + "so their shares aren't worked out.\n"
}

fn too_many_ways(shapes: ProofOnly<List<Shape>>, limit: Size) -> Text {
  proved require meet_in_at_least(shapes, limit + 1)

  "  Corners can meet in more than {limit.with_commas()} ways, so the ways aren't listed.\n"
}

fn heading(catalog: Catalog, meeting: Meeting) -> Text {
  angles = names.of_sum(meeting.kinds, " x ", kind => "{catalog.kinds[kind].wedge.angle}")
  "  {names.of_meeting(meeting)} ({angles})"
}

fn outlook(counting: Counting, outlooks: Outlooks, index: Size) -> Text {
  proved require if outlooks is :worked_out(all) {
    index < all.size and all[index].is_true_of(counting, index)
  }

  :worked_out(all) = outlooks else return ""
  match all[index] {
    :never_met => ": {never_repeats}"
    :share(range) => ": share {names.of_range(range)}"
  }
}

fn add_way<E>(catalog: Catalog, way: [Corner], is_exception: Bool, add: fn([u8]) fails E) {
  proved require not is_exception or is_never_laid(catalog.shapes, laid(way))

  add("    {way.map(corner => names.of_corner(catalog, corner)).join(" ")}")
  add(if is_exception { " ({never_repeats})\n" } else { "\n" })
}

const never_repeats = "in no repeating floor"
