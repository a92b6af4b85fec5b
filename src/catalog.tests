import ./samples { catalog_of, half_triangle, regular, star }

test "corners that a rotation swaps count as one, however the shape is written" {
  square = each(regular([4]), "shape a\nangles 1/4 1/4\nsides 1 1.0\nrepeat 2")
  expect catalog_of(square).faces == [Face { shape: 0, is_flipped: false, period: 1, symmetry: 4 }]
}

test "a shape that's its own mirror image has one face" {
  expect catalog_of(star).faces == [Face { shape: 0, is_flipped: false, period: 2, symmetry: 8 }]
  expect catalog_of("shape kite\nangles 1/4 1/6 1/4 1/3\nsides 1.732 1.732 1 1").faces.size == 1
}

test "any other shape has two faces, unless it's one-sided" {
  expect catalog_of(half_triangle("")).faces.map(face => face.is_flipped) == [false, true]
  expect catalog_of(half_triangle("one-sided")).faces.map(face => face.is_flipped) == [false]
}

test "flipping swaps a corner's sides" {
  kinds = catalog_of(half_triangle("")).kinds
  expect kinds.map(kind => "{kind.wedge.angle}: {kind.wedge.start} {kind.wedge.end}") == [
    "1/4: 1 433/250", "1/6: 2 1", "1/12: 433/250 2",
    "1/4: 433/250 1", "1/6: 1 2", "1/12: 2 433/250",
  ]
}

test "corners with the same angle and sides are of one kind" {
  kinds = catalog_of(star + regular([4])).kinds
  expect kinds.map(kind => kind.corners.map(corner => (corner.face.shape, corner.position)))
    == [[(0, 0), (1, 0)], [(0, 1)]]
}
