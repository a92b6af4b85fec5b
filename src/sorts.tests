type Small = Int where 1 <= it <= 3
type Turn = Int where 1 <= it <= 7
type FewPieces = List<(Small, Small, Small)> where it.size <= 8

fn expect_sorts_of_every_order(pieces: [Piece], turn: Units) {
  expected = Set.of(rings.find(pieces, turn).map(ring => ring.sorted())).keys().sorted()
  expect find(pieces, turn, limit: expected.size).sorted() == expected
  if expected.is_empty() { return }
  expect find(pieces, turn, limit: expected.size - 1) fails TooManySorts { .. }
}

test "finds each sort once, as trying every order does, or fails if it's past the limit" (
  drawn: FewPieces,
  turn: Turn,
) {
  pieces = drawn.map(((angle, start, end)) => Piece { angle, start, end })
  expect_sorts_of_every_order(pieces, turn)
}

test "a sort is found once where every side leads to every other" {
  step = each(1, 2, 4, 5, 7, 8)
  pieces = List.filled_by(9, i => Piece { angle: 1, start: i * step % 9 / 3, end: i * step % 3 })
  expect_sorts_of_every_order(pieces, 8)
}
