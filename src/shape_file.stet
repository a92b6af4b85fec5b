// Reads the file that describes a set of shapes. README.md has the format.
import ./fraction { Fraction }
import ./shapes { Angle, Length, Shape }

// What's wrong with a file. `line` is none if it's about the file as a whole.
pub data Mistake { line: Int?, message: Text }

pub fn Mistake.located_in(self, file: Str) -> Text {
  if @line is some(number) { "{file}:{number}: {@message}" } else { "{file}: {@message}" }
}

// A line that has words in it, apart from its comment.
pub data Line { number: Int, content: Text, keyword: Text, values: List<Text> }

pub fn Line.mistake(self, take message: Text) -> Mistake { Mistake { line: @number, message } }

// The floor's lines are left for src/floor_block.stet, since they may name later shapes.
pub data Contents {
  shapes: List<Shape>,
  written_angles: List<List<Text>>,  // for each shape, since a warning goes by their spelling
  floor_lines: List<Line>?,
}

pub fn parse(text: Str) -> Contents {
  var shapes = List<Shape>(), written_angles = List<List<Text>>(), floor_lines: List<Line>? = none
  for block in take blocks(text) {
    if block[0].keyword == "floor" {
      if floor_lines is not none { fail block[0].mistake("there's already a `floor` block") }
      floor_lines = block
      continue
    }

    shape = parse_shape(block[0], block[1..])
    if shapes.any(earlier => earlier.name == shape.name) {
      fail block[0].mistake("there's already a shape named {shape.name}")
    }

    if shape.flaw() is some(flaw) { fail block[0].mistake("{shape.name}: {flaw}") }
    shapes.push(shape)
    written_angles.push(
      block.filter(line => line.keyword == "angles").flat_map(line => line.values)
    )
  }

  if shapes.is_empty() { fail Mistake { line: none, message: "there are no shapes" } }
  Contents { shapes, written_angles, floor_lines }
}

// Returns the lines of each block, starting with its `shape` or `floor` line.
fn blocks(text: Str) -> List<List<Line>> {
  var found = List<List<Line>>()
  for index, content in text.trim_prefix("\u{feff}").lines() {
    words: List<Text> = content.cut('#').0.words().map(word => Text(word))
    keyword = words.first() else continue
    line = Line { number: index + 1, content, keyword, values: copy words[1..] }
    if keyword is "shape" | "floor" { found.push([]) }
    edit block = found.last() else fail line.mistake("expected `shape NAME` first")
    block.push(line)
  }

  found
}

fn parse_shape(heading: Line, details: [Line]) -> Shape {
  claim if succeeds { result.is_one_sided == heading.values.has("one-sided") }

  (name, is_one_sided) = parse_heading(heading)
  var angles = List<Angle>(), sides = List<Length>(), repeat: u32 = 1
  for index, line in details {
    if details[..index].any(earlier => earlier.keyword == line.keyword) {
      fail line.mistake("{name} already has its `{line.keyword}` line")
    }

    match line.keyword {
      "angles" => angles = line.values.map(word => parse_angle(line, word))
      "sides" => sides = line.values.map(word => parse_length(line, word))
      "repeat" => repeat = parse_repeat(line)
      else => fail line.mistake("expected shape, angles, sides or repeat, not `{line.keyword}`")
    }
  }

  if angles.is_empty() or angles.size != sides.size {
    counts =
      "{angles.size.with_noun("angle", "angles")} and {sides.size.with_noun("side", "sides")}"
    fail heading.mistake("{name} has {counts}, but each corner needs one of each")
  }

  Shape { name, is_one_sided, angles, sides, repeat }
}

// Returns the shape's name, and whether it's one-sided.
fn parse_heading(line: Line) -> (Text, Bool) {
  is_one_sided = line.values.last() == "one-sided"
  if line.values.size != if is_one_sided { 2 } else { 1 } {
    fail line.mistake("expected `shape NAME` or `shape NAME one-sided`, with a name of one word")
  }

  name = line.values[0]
  if name.chars.any(char => char.is_unsafe_to_print()) {
    fail line.mistake("a name can't have control characters")
  }

  if not is_one_sided and mentions_mark(line.content) {
    fail line.mistake("`one-sided` needs a plain space before it, and a name can't have a #")
  }

  (name, is_one_sided)
}

// Also finds a mark that's stuck to the name, or that's behind a # which may have been meant as
// part of the name, as in `wedge #2`. Only a # by itself is surely a comment.
fn mentions_mark(content: Str) -> Bool {
  for word in content.words() {
    if word == "#" { break }
    if word.lower_ascii().contains("one-sided") { return true }
  }

  false
}

fn parse_angle(line: Line, word: Str) -> Angle {
  if Fraction.parse(word) is some(number) and Angle.of(number) is some(angle) { return angle }
  fail line.mistake("`{word}` isn't an angle: write a part of a turn between 0 and 1, such as 3/8")
}

fn parse_length(line: Line, word: Str) -> Length {
  if Fraction.parse(word) is some(value) and not value.is_zero() {
    return Length { value, spelling: word }
  }

  fail line.mistake("`{word}` isn't a length: write a number above 0, such as 5 or 7.07")
}

fn parse_repeat(line: Line) -> u32 {
  if line.values is [word] and word.to_u64() is some(number) {
    if u32.of(number) is some(repeat) and repeat > 0 { return repeat }
  }

  fail line.mistake("repeat takes one whole number, from 1 to {u32.max_value()}")
}
