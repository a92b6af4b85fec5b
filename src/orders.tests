import random
import ./samples { counting_of, plan_of }

// A real floor: a grid of cells that wraps around both ways. Each cell is one square, or two halves
// of one, and each tile has one of two colors.
const tile_set = """
  shape s0
  angles 1/4
  sides 2
  repeat 4
  shape s1
  angles 1/4 1/4
  sides 2 2
  repeat 2
  shape h0
  angles 1/4 1/8 1/8
  sides 2 2.82842712 2
  shape h1 one-sided
  angles 1/4 1/8 1/8
  sides 2 2.82842712 2

  """

// Returns what the cell puts at each of its four corners, clockwise, and counts its tiles.
fn draw_cell(edit rng: random.Rng, edit counts: List<Int>) -> List<Text> {
  (color, other) = (rng.below(2), rng.below(2))
  if rng.below(2) == 0 {
    counts[color] += 1
    return List.filled(4, "s{color}.1")
  }

  counts[2 + color] += 1
  counts[2 + other] += 1
  corners: List<Text> = [
    "h{color}.1",
    "h{other}.3 h{color}.2",
    "h{other}.1",
    "h{color}.3 h{other}.2",
  ]
  turns = rng.below(2)
  corners[turns..] + corners[..turns]
}

test "a floor that was really laid gets an order that covers it" (seed: u64, is_seen: Bool) {
  var rng = random.new(seed), counts = List.filled(4, 0), cells = List<List<Text>>()
  (width, height) = (1 + rng.below(4), 1 + rng.below(4))
  for _ in 0..width * height { cells.push(draw_cell(edit rng, edit counts)) }

  var text = "{tile_set}floor {4 * width * height * 1000}\n"
  for cell in 0..cells.size {
    // Clockwise around a point, from the cell below it and to its right.
    around = List.filled_by(4, corner => {
      (right, down) = [(1, 1), (0, 1), (0, 0), (1, 0)][corner]
      cells[(cell / width + down) % height * width + (cell + right) % width][corner]
    })

    if is_seen { text.add("seen {around.join(" ")}\n") }
  }

  order = of(counting_of(text), plan_of(text)) else panic("this floor has just the points seen")
  for shape, item in order.items {
    laid = Integer.from_int(counts[shape] * 1000)
    expect item.least.to_lay.compare(laid) <= 0 <= item.greatest.to_lay.compare(laid)
  }
}
