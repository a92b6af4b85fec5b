// Words the report's ORDER section.
import big { Integer }
import ./catalog { Catalog }
import ./counting { Counting }
import ./fraction { Fraction }
import ./names
import ./orders { Order }
import ./plans { Plan }
import ./report { indented_table }
import ./seen_points
import ./sentences { no_floor_has_just }
import ./shares { Range }

pub fn text(counting: Counting, plan: Plan) -> Text {
  proved require seen_points.are_listed(counting.catalog, plan.seen)

  "\nORDER\n" + match orders.of(counting, plan) {
    some(order) => item_table(counting.catalog, plan, order)
    none => no_order(counting.catalog, plan)
  }
}

fn no_order(catalog: Catalog, plan: Plan) -> Text {
  proved require no_floor_has_just(catalog.shapes, plan.seen)

  overlooked = seen_points.overlooked(catalog, plan.seen)
  corners = overlooked.map(corner => names.of_corner(catalog, corner))
  hint = if corners.is_empty() { "" } else { "  No seen point has {corners.join(" or ")}.\n" }
  "  No order: no repeating floor has just the points seen.\n{hint}"
}

fn item_table(catalog: Catalog, plan: Plan, order: Order) -> Text {
  proved require order.is_true_of(catalog, plan)

  var rows: List<List<Text>> = [["shape", "area", "to lay", "with spares", "in stock", "to cut"]]
  for shape, item in order.items {
    rows.push([
      catalog.shapes[shape].name,
      order.areas.decimal(shape),
      span(item.least.to_lay, item.greatest.to_lay),
      span(item.least.with_spares, item.greatest.with_spares),
      "{plan.stock[shape]}",
      span(item.least.to_cut, item.greatest.to_cut),
    ])
  }

  indented_table(rows)
}

fn span(least: Integer, greatest: Integer) -> Text {
  names.of_range(Range { low: Fraction.whole(least), high: Fraction.whole(greatest) })
}
