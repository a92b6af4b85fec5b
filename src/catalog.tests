import ./names
import ./samples {
  Sample, catalog_of, corner_laid_as, cross, half_triangle, model_tile, regular, star,
}

test "corners that a rotation swaps count as one, however the shape is written" {
  square = each(regular([4]), "shape a\nangles 1/4 1/4\nsides 1 1.0\nrepeat 2")
  expect catalog_of(square).faces == [Face { shape: 0, is_flipped: false, period: 1, symmetry: 4 }]
}

test "a shape that's its own mirror image has one face" {
  expect catalog_of(star).faces == [Face { shape: 0, is_flipped: false, period: 2, symmetry: 8 }]
  expect catalog_of("shape kite\nangles 1/4 1/6 1/4 1/3\nsides 1.732 1.732 1 1").faces.size == 1
}

test "any other shape has two faces, unless it's one-sided" {
  expect catalog_of(half_triangle("")).faces.map(face => face.is_flipped) == [false, true]
  expect catalog_of(half_triangle("one-sided")).faces.map(face => face.is_flipped) == [false]
}

test "flipping swaps a corner's sides" {
  kinds = catalog_of(half_triangle("")).kinds
  expect kinds.map(kind => "{kind.wedge.angle}: {kind.wedge.start} {kind.wedge.end}") == [
    "1/4: 1 433/250", "1/6: 2 1", "1/12: 433/250 2",
    "1/4: 433/250 1", "1/6: 1 2", "1/12: 2 433/250",
  ]
}

test "corners with the same angle and sides are of one kind" {
  kinds = catalog_of(star + regular([4])).kinds
  expect kinds.map(kind => kind.corners.map(corner => (corner.face.shape, corner.position)))
    == [[(0, 0), (1, 0)], [(0, 1)]]
}

// Returns each corner's name, followed by its mirror image's.
fn mirror_pairs(text: Str) -> List<Text> {
  catalog = catalog_of(text)
  catalog.mirror_images().map((corner, image) => {
    "{names.of_corner(catalog, corner)} {names.of_corner(catalog, image)}"
  })
}

test "a mirror swaps the corners of a shape that's its own mirror image, and doesn't flip it" {
  expect mirror_pairs(cross.replace("cross", each("cross", "cross one-sided")))
    == ["cross.1 cross.1", "cross.2 cross.4", "cross.3 cross.3", "cross.4 cross.2"]
}

test "a mirror flips any other shape, so a one-sided one has no mirror images" {
  expect mirror_pairs(Sample.slant.described("a", false))
    == ["a.1 a.1'", "a.2 a.2'", "a.1' a.1", "a.2' a.2"]
  expect mirror_pairs(Sample.slant.described("a", true) + Sample.other_slant.described("b", true))
    == []
}

// Returns the same shape, with its lists written out in full from another corner.
fn written_from(shape: Shape, start: Int) -> Shape {
  count = shape.angles.size
  positions = List.filled_by(count * shape.repeat, at => (start + at) % count)
  Shape {
    ..shape,
    angles: positions.map(at => shape.angles[at]),
    sides: positions.map(at => shape.sides[at]),
    repeat: 1,
  }
}

test "a corner's mirror image is the one that the model lays like its flipped tile" {
  text = each(Sample.all).described("a", each(false, true)) + cross
  start = each(0..6)
  catalog = Catalog(catalog_of(text).shapes.map(shape => written_from(shape, start)))
  images = catalog.mirror_images()
  for corner in catalog.corners() {
    flipped = model_tile(catalog, corner, is_mirrored: true)
    expect images.get(corner) == corner_laid_as(catalog, flipped)
  }
}
