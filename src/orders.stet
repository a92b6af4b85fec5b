// Works out how many tiles of each shape a floor needs.
import big { Integer }
import ./areas { Areas }
import ./catalog { Catalog }
import ./counting { Counting }
import ./equations { Equations }
import ./fraction { Fraction }
import ./plans { Plan }
import ./seen_points
import ./shares

// The numbers of tiles at one end of a shape's range.
pub data Amounts { to_lay: Integer, with_spares: Integer, to_cut: Integer }

pub data Item { least: Amounts, greatest: Amounts }

// There's an item for each shape.
pub data Order { areas: Areas, items: List<Item> }

// Takes a set that isn't ruled out. Returns none if some seen way is in no solution.
pub fn of(counting: Counting, plan: Plan) -> Order? {
  catalog = counting.catalog
  if plan.seen.is_empty() { return scaled_to_floor(catalog, counting.equations, plan) }

  equations = seen_points.equations_for(catalog, plan.seen)
  if shares.find_unusable(equations, catalog.faces.size) is not none { return none }
  scaled_to_floor(catalog, equations, plan)
}

// The equations' first unknowns count the tiles of each face, and some solution has tiles.
fn scaled_to_floor(catalog: Catalog, equations: Equations, plan: Plan) -> Order {
  measured = areas.of(catalog.shapes)
  point_count = equations.columns.size - catalog.faces.size
  weights = catalog.faces.map(face => measured.units[face.shape])
    + List.filled(point_count, Integer.from_int(0))

  // A shape's share of this whole is its number of tiles for each unit of area.
  var of_area = shares.by_weight(equations, weights), items = List<Item>()
  floor_area = measured.in_units(plan.area)
  for shape in 0..catalog.shapes.size {
    tiles = catalog.faces.map(face => Int(face.shape == shape)) + List.filled(point_count, 0)
    density = of_area.extremes(tiles).range()
    items.push(Item {
      least: Amounts(density.low.mul(floor_area), plan.spare_percent, plan.stock[shape]),
      greatest: Amounts(density.high.mul(floor_area), plan.spare_percent, plan.stock[shape]),
    })
  }

  Order { areas: measured, items }
}

fn Amounts.new(count: Fraction, spare_percent: Fraction, stock: Integer) -> Amounts {
  to_lay = count.rounded(:ceiling)
  spares = Fraction(to_lay, Integer.from_int(100)).mul(spare_percent).rounded(:ceiling)
  with_spares = to_lay.add(spares)
  to_cut = if with_spares.compare(stock) > 0 { with_spares.sub(stock) } else { Integer.from_int(0) }
  Amounts { to_lay, with_spares, to_cut }
}
