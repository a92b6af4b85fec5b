// What the claims take a floor to be. Nothing here runs, and nothing knows of the catalog or the
// equations, so that the counting test can be judged by it.
import ./fraction { Fraction }
import ./shapes { Shape }
import ./tiles {
  Laid, Wedge, corners_viewing, corners_with, is_on_offer, is_way, look_alike, view, wedges_of,
}

pub spec data Tile { shape: Int, is_flipped: Bool }

// One repeat of a floor: its tiles, and the corners around each of its meeting points.
pub spec data Floor { tiles: List<Tile>, points: List<List<Laid>> }

pub spec fn Tile.is_allowed(self, shapes: [Shape]) -> Bool {
  is_on_offer(shapes, Laid { shape: @shape, is_flipped: @is_flipped, position: 0 })
}

// The corners that the shape lists. The whole tile has them `repeat` times over.
pub spec fn Tile.corners(self, shapes: [Shape]) -> [Laid] {
  shape = shapes.get(@shape) else return []
  range_list(0, shape.angles.size)
    .map(position => Laid { shape: @shape, is_flipped: @is_flipped, position })
}

pub spec fn Tile.supplies(self, shapes: [Shape], wedge: Wedge) -> Int {
  if shapes.get(@shape) is some(shape) { corners_with(shape, @is_flipped, wedge) } else { 0 }
}

pub spec fn uses(shapes: [Shape], point: [Laid], wedge: Wedge) -> Int {
  if point.all(laid => is_on_offer(shapes, laid)) {
    wedges_of(shapes, point).count(each => each == wedge)
  } else {
    0
  }
}

// This is true of every repeating, edge-to-edge floor, since each corner of a tile is at exactly
// one meeting point. It's also true of some that can't be laid, so it can rule a floor out but
// never in.
pub spec fn Floor.is_made_of(self, shapes: [Shape]) -> Bool {
  opaque
  @tiles.size + @points.size <= 1 << 48
    and every tile in @tiles { tile.is_allowed(shapes) }
    and every point in @points {
      point.size <= 1 << 48 and is_way(shapes, point) and every laid in point {
        @tiles.has(Tile { shape: laid.shape, is_flipped: laid.is_flipped })
      }
    }
    and every wedge: Wedge {
      @tiles.sum(tile => tile.supplies(shapes, wedge))
        == @points.sum(point => uses(shapes, point, wedge))
    }
}

// How many of the whole tile's corners look just like this one.
pub spec fn Tile.supplies_alike(self, shapes: [Shape], corner: Laid) -> Int {
  shape = shapes.get(@shape) else return 0
  if corner.shape != @shape { return 0 }
  corners_viewing(shape, @is_flipped, view(shape, corner.is_flipped, corner.position))
}

// For the same reason, this is true of every such floor too. It tells apart corners that have the
// same wedge, unless their tiles look alike.
pub spec fn Floor.balances_each_corner(self, shapes: [Shape]) -> Bool {
  opaque
  every corner: Laid {
    @tiles.sum(tile => tile.supplies_alike(shapes, corner))
      == @points.sum(point => point.count(laid => look_alike(shapes, laid, corner)))
  }
}

// `areas` has one tile's, for each shape.
pub spec fn Floor.area(self, areas: [Int]) -> Int {
  @tiles.sum(tile => areas.get(tile.shape) else 0)
}

pub spec fn Floor.count(self, shape: Int) -> Int { @tiles.count(tile => tile.shape == shape) }

pub spec fn cover_no_floor(shapes: [Shape]) -> Bool {
  every floor: Floor {
    if floor.is_made_of(shapes) { floor.tiles.is_empty() }
  }
}

// `part / whole` is from `low` to `high`.
pub spec fn is_share_within(part: Int, whole: Int, low: Fraction, high: Fraction) -> Bool {
  low.numerator.value() * whole <= low.denominator.value() * part
    and high.denominator.value() * part <= high.numerator.value() * whole
}

// If nothing were a floor, every claim about floors would be empty.
pub proof fn squares_cover_a_floor(square: Shape) {
  require square.angles.size == 1, square.repeat == 4
  require square.angles[0].numerator.value() == 1, square.angles[0].denominator.value() == 4
  claim not cover_no_floor([square])
  claim any floor: Floor {
    floor.tiles.size == 1 and floor.is_made_of([square]) and floor.balances_each_corner([square])
  }

  corner = Laid { shape: 0, is_flipped: false, position: 0 }
  point = [corner, corner, corner, corner]
  wedge = tiles.wedge_of(square, false, 0)
  prove tiles.total_turns([wedge, wedge, wedge, wedge])
    == tiles.Turns { numerator: 256, denominator: 256 }

  grid = Floor { tiles: [Tile { shape: 0, is_flipped: false }], points: [point] }
  prove grid.is_made_of([square])
  prove grid.balances_each_corner([square])  // Its four corners all look alike.
}
