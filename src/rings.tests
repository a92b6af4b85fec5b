import random
import ./ring_count
import ./sorts

fn piece(angle: Units, start: Int = 0, end: Int = 0) -> Piece { Piece { angle, start, end } }

test "a rotation is listed once, and a mirror image separately" {
  expect find([piece(3), piece(4), piece(5)], 12).keys()
    == [[0, 0, 0, 0], [0, 1, 2], [0, 2, 1], [1, 1, 1]]
}

test "the last side has to match the first" {
  expect find([piece(1, 0, 1), piece(1, 1, 0)], 3).is_empty()
  expect find([piece(1, 0, 1), piece(1, 1, 0)], 4).keys() == [[0, 1, 0, 1]]
}

test "thin pieces that never close don't slow the search" {
  expect find([piece(7), piece(14), piece(21)], 360).is_empty()
  expect sorts.find([piece(7), piece(14), piece(21)], 360, limit: 0).is_empty()
  expect ring_count.of([piece(7), piece(14), piece(21)], 360) == 0
}

// Hardly any two sums of these angles are alike, and a turn is only ever two tips with the corners
// that are next to them. So a search that goes through all the sums below a turn fails.
test "angles with no common unit don't slow any search" {
  set_time_limit(120s)
  var rng = random.new(1), pieces = List<Piece>()
  turn = Int(10).pow(each(15, 18))
  for _ in 0..30 {
    tip = rng.between(turn / 30, turn / 5)
    pieces.extend([piece(tip), piece(turn / 2 - tip)])
  }

  pairs = 30 * 29 / 2
  expect sorts.find(pieces, turn, limit: 1000).size == pairs + 30
  expect ring_count.of(pieces, turn) == 6 * pairs + 2 * 30
  expect find(pieces, turn).size == 6 * pairs + 2 * 30
}

// Tries every sequence, and keeps the least rotation of each one that closes.
fn by_brute_force(pieces: [Piece], turn: Int, ring: [Size], edit found: Set<List<Size>>) {
  total = ring.sum(index => Int(pieces[index].angle))
  if total < turn {
    for index in 0..pieces.size { by_brute_force(pieces, turn, ring + [index], edit found) }
  }

  if total != turn { return }
  for i, index in ring {
    if pieces[index].end != pieces[ring[(i + 1) % ring.size]].start { return }
  }

  rotations = List.filled_by(ring.size, shift => ring[shift..] + ring[..shift])
  found.add(rotations.sorted()[0])
}

type Small = Int where 1 <= it <= 6
type FewPieces = List<(Small, Bool, Bool)> where it.size <= 5

test "agrees with trying every sequence" (drawn: FewPieces, turn: Small) {
  pieces = drawn.map(((angle, a, b)) => piece(angle, if a { 1 } else { 0 }, if b { 1 } else { 0 }))
  var expected = Set<List<Size>>()
  by_brute_force(pieces, turn, [], edit expected)
  expect find(pieces, turn) == expected
  expect ring_count.of(pieces, turn) == expected.size

  each_sort = Set.of(expected.map(ring => ring.sorted())).keys().sorted()
  expect sorts.find(pieces, turn, each_sort.size).map(ring => ring.sorted()).sorted() == each_sort
}
