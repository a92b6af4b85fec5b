// A slow, plain way to find how tiles can meet, by laying every tile in every position.
import ./fraction { Fraction }
import ./shapes { Shape }

// The model knows nothing of kinds or symmetry. It describes a laid tile by its shape and the
// angles and sides that follow clockwise from the point, so two that look alike are equal.
pub data Laid { shape: Int, angles: List<Fraction>, sides: List<Fraction> }

pub fn lay(shapes: [Shape], index: Int, position: Int, is_flipped: Bool) -> Laid {
  shape = shapes[index]
  count = shape.angles.size
  angles: List<Fraction> = List.filled_by(count, i => {
    Fraction.of(0)
      .add(shape.angles[(if is_flipped { position - i } else { position + i }).floor_mod(count)])
  })

  sides = List.filled_by(count, i => {
    shape.sides[(if is_flipped { position - i - 1 } else { position + i }).floor_mod(count)].value
  })

  Laid { shape: index, angles, sides }
}

pub fn least_rotation(way: [Int]) -> List<Int> {
  List.filled_by(way.size, shift => way[shift..] + way[..shift]).sorted()[0]
}

fn try_every_tile(tiles: [Laid], way: [Int], filled: Fraction, edit found: Set<List<Int>>) {
  exposed = way.last().map(last => tiles[last].sides[tiles[last].sides.size - 1])
  if filled == Fraction.of(1) and exposed == tiles[way[0]].sides[0] {
    found.add(least_rotation(way))
  }

  if not filled.is_below(Fraction.of(1)) { return }

  for index, tile in tiles {
    if way.is_empty() or exposed == tile.sides[0] {
      try_every_tile(tiles, way + [index], filled.add(tile.angles[0]), edit found)
    }
  }
}

pub fn every_tile(shapes: [Shape]) -> List<Laid> {
  var tiles = List<Laid>()
  for index, shape in shapes {
    for position in 0..shape.angles.size {
      tiles.push_unique(lay(shapes, index, position, false))
      if not shape.is_one_sided { tiles.push_unique(lay(shapes, index, position, true)) }
    }
  }

  tiles
}

// Returns each way as indexes of tiles in their least rotation, sorted.
pub fn every_way(tiles: [Laid]) -> List<List<Int>> {
  var found = Set<List<Int>>()
  try_every_tile(tiles, [], Fraction.of(0), edit found)
  found.keys().sorted()
}
