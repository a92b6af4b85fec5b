// Finds the likely slips in a file that's valid. Only the report's warnings depend on these.
import ./fraction { Fraction }
import ./outline
import ./roundings
import ./shape_file { Contents }

pub type Warning =
  | close_lengths(shorter: Fraction, longer: Fraction)
  | wide_miss(shape_name: Text)
  | rounded_angle(shape_name: Text, written: Text, meant: Fraction)

// Returns them in the order that they're printed.
pub fn find(contents: Contents) -> List<Warning> {
  close_lengths(contents) + wide_misses(contents) + rounded_angles(contents)
}

// Keeping two measurements of one length apart can rule out a floor that would work.
fn close_lengths(contents: Contents) -> List<Warning> {
  var lengths = contents.shapes.flat_map(shape => shape.sides.map(side => side.value))
  lengths.sort_with((a, b) => a.is_below(b))
  lengths.dedup()

  var found = List<Warning>()
  for i in 1..lengths.size {
    (shorter, longer) = (lengths[i - 1], lengths[i])
    if outline.could_be_one_length(shorter, longer) { found.push(:close_lengths(shorter, longer)) }
  }

  found
}

fn wide_misses(contents: Contents) -> List<Warning> {
  var found = List<Warning>()
  for shape in contents.shapes {
    if outline.has_wide_miss(shape) { found.push(:wide_miss(shape.name)) }
  }

  found
}

// An angle that's written alike at several of a shape's corners gets one warning.
fn rounded_angles(contents: Contents) -> List<Warning> {
  var found = List<Warning>()
  for index, shape in contents.shapes {
    for written in Set.of(contents.written_angles[index]) {
      if roundings.meant_by(written) is some(meant) {
        found.push(:rounded_angle(shape.name, written, meant))
      }
    }
  }

  found
}
