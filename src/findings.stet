// Words what the counting test found.
import big { Integer }
import ./catalog { Catalog }
import ./counting { Counting, Proportions, Verdict }
import ./floors { cover_no_floor }
import ./fraction { Fraction }
import ./names
import ./order_form
import ./plans { Plan }
import ./ratios { ForcedRatio }
import ./report { indented_table }
import ./seen_points { are_listed }
import ./sentences { bounds_tiles, is_forced_ratio, is_useless, lies_one_way_up, scores_rule_out }
import ./shares { Range }

pub fn text(counting: Counting, verdict: Verdict, any_plan: Plan?) -> Text {
  proved require verdict.is_true_of(counting)
  proved require if any_plan is some(plan) { are_listed(counting.catalog, plan.seen) }

  // Whatever else is said, the last word is one of these two.
  claim result.ends_with(if verdict is :ruled_out(_) { ruled_out } else { not_ruled_out })
  claim verdict is :ruled_out(_) or result.ends_with("That isn't proof that a tiling exists.\n")

  match verdict {
    :ruled_out(points) => why_ruled_out(counting, points) + ruled_out
    :not_ruled_out(proportions) => {
      order = if any_plan is some(plan) { order_form.text(counting, plan) } else { "" }
      what_is_needed(counting, proportions) + order + not_ruled_out
    }
  }
}

const ruled_out = "\nRULED OUT: these shapes can't cover a floor edge to edge.\n"

const not_ruled_out =
  "\nNOT RULED OUT: the corners can balance. That isn't proof that a tiling exists.\n"

const heading = "\nCOUNTING TEST\n"

fn why_ruled_out(counting: Counting, points: [Integer]) -> Text {
  proved require cover_no_floor(counting.catalog.shapes), scores_rule_out(counting.catalog, points)

  reasons = List
    .filled_by(counting.catalog.shapes.size, shape => stranded(counting, shape))
    .filter_map(reason => reason)
  if reasons.size == counting.catalog.shapes.size {
    return heading + reasons.map(reason => "  {reason}.\n").join("")
  }

  scores = List.filled_by(points.size, kind => "{names.of_kind(kind)} = {points[kind]}")
  heading
    + "  Give each kind of corner a score: {scores.join(", ")}.\n"
    + "  Every tile then totals more than 0, but no meeting point does.\n"
    + "  So the meeting points can never use up the tiles' corners.\n"
}

// Says which of a shape's corners fit nowhere, if any.
fn stranded(counting: Counting, shape: Int) -> Text? {
  name = counting.catalog.shapes[shape].name
  corners = counting.stranded_corners(shape).map(position => "{name}.{position + 1}")
  if corners.is_empty() { none } else { "No meeting point has {corners.join(" or ")}" }
}

fn what_is_needed(counting: Counting, proportions: Proportions) -> Text {
  proved require proportions.are_true_of(counting)

  var rows: List<List<Text>> = [["shape", "share of the tiles"]], useless = ""
  for shape, range in proportions.shapes {
    rows.push(share_row(counting, shape, range))
    if range.high.is_zero() {
      useless.add(useless_shape(counting, shape))
    } else if proportions.useless_faces.first_where(face => face.shape == shape) is some(face) {
      proof sentences.other_face_is_left(counting.catalog, face)
      useless.add(one_way_up(counting.catalog, shape, is_flipped: not face.is_flipped))
    }
  }

  heading
    + indented_table(rows)
    + useless
    + forced_ratios(counting, proportions.ratios)
    + example(counting, proportions.example)
}

fn share_row(counting: Counting, shape: Size, range: Range) -> List<Text> {
  proved require bounds_tiles(counting.catalog.shapes, shape, range)
  proved require range.is_exact(
    counting.equations,
    counting.shape_weights(shape),
    counting.tile_weights(),
  )

  [counting.catalog.shapes[shape].name, names.of_range(range), percentages(range)]
}

fn useless_shape(counting: Counting, shape: Size) -> Text {
  proved require is_useless(counting.catalog.shapes, shape)

  reason = stranded(counting, shape) else "The meeting points can't use up all its corners"
  "  Useless: no repeating floor can use {counting.catalog.shapes[shape].name}. {reason}.\n"
}

fn one_way_up(catalog: Catalog, shape: Size, is_flipped: Bool) -> Text {
  proved require lies_one_way_up(catalog.shapes, shape, is_flipped)

  way_up = if is_flipped { "flipped" } else { "unflipped" }
  "  A repeating floor can only use {catalog.shapes[shape].name} {way_up}.\n"
}

fn forced_ratios(counting: Counting, found: [ForcedRatio]) -> Text {
  proved require ratios.are_all(counting, found)
  proved require every ratio in found {
    is_forced_ratio(counting.catalog.shapes, ratio.shapes, ratio.counts)
  }

  if found.is_empty() and counting.catalog.shapes.size > 1 {
    return "  No two shapes have a forced ratio.\n"
  }

  var lines = ""
  for ratio in found {
    shapes = ratio.shapes.map(shape => counting.catalog.shapes[shape].name).join(" : ")
    lines.add("  Forced ratio: {shapes} = {ratio.counts.map(count => "{count}").join(" : ")}\n")
  }

  lines
}

fn example(counting: Counting, counts: [Integer]) -> Text {
  faces = counting.catalog.faces
  var rows = List<List<Text>>()
  for j, count in counts {
    if count.is_zero() { continue }
    what = if faces.get(j) is some(face) {
      name = counting.catalog.shapes[face.shape].name
      if face.is_flipped { "{name}, flipped" } else { name }
    } else {
      "meeting point {names.of_meeting(counting.meetings[j - faces.size])}"
    }

    rows.push(["", "{count}", what])
  }

  "  For example, these counts balance:\n" + indented_table(rows)
}

fn percentages(range: Range) -> Text {
  if range.low == range.high {
    percentage(range.low)
  } else {
    "{percentage(range.low)} to {percentage(range.high)}"
  }
}

fn percentage(share: Fraction) -> Text { "{(share.to_float() * 100.0).to_fixed(1)}%" }
