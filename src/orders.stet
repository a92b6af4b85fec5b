// Works out how many tiles of each shape a floor needs.
import big { Integer }
import ./areas { Areas }
import ./catalog { Catalog, Corner }
import ./counting {
  Counting, floor_is_a_solution, solution_counts_tiles, tallies, weigh_tallies, weight_at,
}
import ./equations { Equations, dot, value_at, values_of }
import ./floors { Floor, is_share_within }
import ./fraction { Fraction, divide_up, is_rounded_up }
import ./plans { Plan }
import ./seen_points { are_equations_for, are_listed }
import ./sentences { bounds_to_lay, has_only, needs_between, no_floor_has_just }
import ./shares { Range, can_use_all }
import ./tiles { are_copies }
import ./ways { laid }

part proofs/orders

// The numbers of tiles at one end of a shape's range.
pub data Amounts { to_lay: Integer, with_spares: Integer, to_cut: Integer }

// `density` is the shape's number of tiles for each unit of area.
pub data Item { density: Range, least: Amounts, greatest: Amounts }

// There's an item for each shape.
pub data Order { areas: Areas, items: List<Item> }

// All that the report's table relies on.
pub spec fn Order.is_true_of(self, catalog: Catalog, plan: Plan) -> Bool {
  @items.size == catalog.shapes.size and every shape, item in @items {
    bounds_to_lay(catalog.shapes, plan, @areas, shape, item.least.to_lay, item.greatest.to_lay)
  }
}

spec fn are_equations_of(counting: Counting, plan: Plan, equations: Equations) -> Bool {
  if plan.seen.is_empty() { return equations == counting.equations }
  are_equations_for(counting.catalog, plan.seen, equations)
}

// Takes a set that isn't ruled out. Returns none if some seen way is in no solution.
pub fn of(counting: Counting, plan: Plan) -> Order? {
  proved require are_listed(counting.catalog, plan.seen)
  claim if result is none { no_floor_has_just(counting.catalog.shapes, plan.seen) }
  claim if result is some(order) { order.is_true_of(counting.catalog, plan) }

  // No range is wider than the solutions make it, and one of those has every seen way.
  claim if result is some(order) {
    any solved: Equations {
      are_equations_of(counting, plan, solved)
        and (plan.seen.is_empty() or can_use_all(solved, counting.catalog.faces.size))
        and every shape, item in order.items {
          item.is_exact(counting.catalog, plan, solved, order.areas, shape)
        }
    }
  }

  if plan.seen.is_empty() { return scaled_to_floor(counting, plan, counting.equations) }

  equations = seen_points.equations_for(counting.catalog, plan.seen)
  first_way = counting.catalog.faces.size
  if shares.find_unusable(equations, first_way) is some(unknown) {
    proof no_solution_no_floor(counting, plan.seen, equations, unknown - first_way)
    return none
  }

  scaled_to_floor(counting, plan, equations)
}

// The equations' first unknowns count the tiles of each face.
spec fn shape_weights(catalog: Catalog, equations: Equations, shape: Int) -> [Int] {
  range_list(0, equations.columns.size)
    .map(j => Int(catalog.faces.get(j) is some(face) and face.shape == shape))
}

spec fn area_weights(catalog: Catalog, equations: Equations, measured: Areas) -> [Int] {
  range_list(0, equations.columns.size).map(j => if catalog.faces.get(j) is some(face) {
    value_at(measured.units, face.shape)
  } else {
    0
  })
}

spec fn Item.is_exact(
  self,
  catalog: Catalog,
  plan: Plan,
  equations: Equations,
  measured: Areas,
  shape: Int,
) -> Bool {
  opaque
  @density.is_exact(
    equations,
    shape_weights(catalog, equations, shape),
    area_weights(catalog, equations, measured),
  )
    and @least.follow_from(@density.low, plan, measured, shape)
    and @greatest.follow_from(@density.high, plan, measured, shape)
}

// Some solution has to have tiles.
fn scaled_to_floor(counting: Counting, plan: Plan, equations: Equations) -> Order {
  proved require are_equations_of(counting, plan, equations),
    are_listed(counting.catalog, plan.seen)
  claim result.is_true_of(counting.catalog, plan)
  claim every shape, item in result.items {
    item.is_exact(counting.catalog, plan, equations, result.areas, shape)
  }

  catalog = counting.catalog
  measured = areas.of(catalog.shapes)
  point_count = equations.columns.size - catalog.faces.size
  weights = catalog.faces.map(face => measured.units[face.shape])
    + List.filled(point_count, Integer.from_int(0))
  prove values_of(weights) == area_weights(catalog, equations, measured)

  var of_area = shares.by_weight(equations, weights), items = List<Item>()
  for shape in 0..catalog.shapes.size {
    invariant items.size == shape
      and every done, item in items { item.is_exact(catalog, plan, equations, measured, done) }

    of_shape = catalog.faces.map(face => Int(face.shape == shape)) + List.filled(point_count, 0)
    prove of_shape == shape_weights(catalog, equations, shape)
    density = of_area.extremes(of_shape).range()
    items.push(Item {
      least: Amounts(density.low, plan, measured, shape),
      greatest: Amounts(density.high, plan, measured, shape),
      density,
    })
  }

  prove every shape, item in items {
    bounds_to_lay(catalog.shapes, plan, measured, shape, item.least.to_lay, item.greatest.to_lay)
  } by {
    item_bounds_floors(counting, plan, equations, measured, shape, item)
  }

  Order { areas: measured, items }
}

spec fn Amounts.follow_from(
  self,
  density: Fraction,
  plan: Plan,
  measured: Areas,
  shape: Int,
) -> Bool {
  hundred = 100 * plan.spare_percent.denominator.value()
  is_rounded_up(
    @to_lay.value(),
    density.numerator.value() * measured.numerator_in_units(plan.area),
    density.denominator.value() * plan.area.denominator.value(),
  )
    and is_rounded_up(
      @with_spares.value(),
      @to_lay.value() * (hundred + plan.spare_percent.numerator.value()),
      hundred,
    )
    and @to_cut.value() == max(@with_spares.value() - value_at(plan.stock, shape), 0)
}

fn Amounts.new(density: Fraction, plan: Plan, measured: Areas, shape: Size) -> Amounts {
  claim result.follow_from(density, plan, measured, shape)

  to_lay = divide_up(
    density.numerator.mul(measured.in_units(plan.area.numerator)),
    density.denominator.mul(plan.area.denominator),
  )
  percent = plan.spare_percent
  with_spares =
    to_lay.add(divide_up(to_lay.mul(percent.numerator), percent.denominator.mul_int(100)))
  missing = with_spares.sub(plan.stock[shape])
  Amounts {
    to_lay,
    with_spares,
    to_cut: if missing.sign() > 0 { missing } else { Integer.from_int(0) },
  }
}
