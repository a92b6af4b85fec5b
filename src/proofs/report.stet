// Why the list of meeting points has every way, and each just once.
part of report

spec fn is_printed(way: [Corner]) -> Bool {
  any add_way(way: printed) returned _ { printed == way }
}

// The way belongs to an earlier meeting, or to an earlier order of this one.
spec fn comes_before(counting: Counting, index: Int, order: Int, way: [Corner]) -> Bool {
  any i, meeting in counting.meetings {
    any a in 0..meeting.orders.size {
      (i < index or (i == index and a < order))
        and is_listed_at(counting.catalog.kinds, counting.meetings, i, a, way)
    }
  }
}

spec fn has_printed_up_to(counting: Counting, index: Int, order: Int) -> Bool {
  every way: List<Corner> { is_printed(way) == comes_before(counting, index, order, way) }
}

proof fn way_is_new(counting: Counting, index: Int, order: Int, way: [Corner]) {
  require is_listed_at(counting.catalog.kinds, counting.meetings, index, order, way)
  claim every other: List<Corner> {
    if are_copies(counting.catalog.shapes, laid(other), laid(way)) {
      not comes_before(counting, index, order, other)
        and (other == way
          or not is_listed_at(counting.catalog.kinds, counting.meetings, index, order, other))
    }
  } by {
    prove every i, meeting in counting.meetings {
      every a in 0..meeting.orders.size {
        if is_listed_at(counting.catalog.kinds, counting.meetings, i, a, other) {
          i == index and a == order and other == way
        }
      }
    } by {
      ways.copies_are_the_same_entry(
        counting.catalog, counting.meetings, i, a, other, index, order, way,
      )
    }
  }
}

proof fn list_is_complete(counting: Counting) {
  claim every way: List<Laid> {
    if is_way(counting.catalog.shapes, way) {
      any listed: List<Corner> {
        comes_before(counting, counting.meetings.size, 0, listed)
          and are_copies(counting.catalog.shapes, way, laid(listed))
      }
    }
  } by {
    ways.way_is_listed(counting.catalog, counting.meetings, way)
  }
}
