// Why the list of meeting points has every way, and each just once.
part of report

spec fn is_printed(way: [Corner]) -> Bool {
  any add_way(way: printed) returned _ { printed == way }
}

// The way belongs to an earlier meeting, or to an earlier order of this one.
spec fn comes_before(
  catalog: Catalog,
  listed: [Listing],
  index: Int,
  order: Int,
  way: [Corner],
) -> Bool {
  any i, listing in listed {
    any a in 0..listing.orders.size {
      (i < index or (i == index and a < order)) and is_listed_at(catalog.kinds, listed, i, a, way)
    }
  }
}

spec fn has_printed_up_to(catalog: Catalog, listed: [Listing], index: Int, order: Int) -> Bool {
  every way: List<Corner> {
    is_printed(way) == comes_before(catalog, listed, index, order, way)
  }
}

proof fn way_is_new(catalog: Catalog, listed: [Listing], index: Int, order: Int, way: [Corner]) {
  require have_no_copies(listed), is_listed_at(catalog.kinds, listed, index, order, way)
  claim every other: List<Corner> {
    if are_copies(catalog.shapes, laid(other), laid(way)) {
      not comes_before(catalog, listed, index, order, other)
        and (other == way or not is_listed_at(catalog.kinds, listed, index, order, other))
    }
  } by {
    prove every i, listing in listed {
      every a in 0..listing.orders.size {
        if is_listed_at(catalog.kinds, listed, i, a, other) {
          i == index and a == order and other == way
        }
      }
    } by {
      ways.copies_are_the_same_entry(catalog, listed, i, a, other, index, order, way)
    }
  }
}

proof fn list_is_complete(catalog: Catalog, listed: [Listing]) {
  require are_complete(catalog.kinds, listed)
  claim every way: List<Laid> {
    if is_way(catalog.shapes, way) {
      any other: List<Corner> {
        comes_before(catalog, listed, listed.size, 0, other)
          and are_copies(catalog.shapes, way, laid(other))
      }
    }
  } by {
    ways.way_is_listed(catalog, listed, way)
  }
}
