// Finds the orders that each meeting's kinds of corner can go in. Counting doesn't need them.
import ./catalog { Kind }
import ./meetings { Meeting, Scale, are_different_sorts, every_ring, is_ring }
import ./rotations { rotated }

part proofs/listings

// A meeting's kinds, and each ring that has just those.
pub data Listing { kinds: List<Size>, orders: List<List<Size>> }

// Each order fits around a point, and has just the kinds of its listing.
pub spec fn are_real(kinds: [Kind], listings: [Listing]) -> Bool {
  every listing in listings {
    listing.orders.size > 0 and every ring in listing.orders {
      is_ring(kinds, ring) and is_permutation(ring, listing.kinds)
    }
  }
}

// Every ring is an order of some listing, starting from one of its corners.
pub spec fn are_complete(kinds: [Kind], listings: [Listing]) -> Bool {
  opaque
  every ring: List<Size> {
    if is_ring(kinds, ring) {
      any listing in listings {
        any shift in 0..ring.size { listing.orders.has(rotated(ring, shift)) }
      }
    }
  }
}

// No order is there twice, even rotated or under another listing.
pub spec fn have_no_copies(listings: [Listing]) -> Bool {
  opaque
  every i, listing in listings {
    every j, other_listing in listings {
      every a, ring in listing.orders {
        every b, other in other_listing.orders {
          every shift in 0..ring.size {
            if rotated(ring, shift) == other { i == j and a == b }
          }
        }
      }
    }
  }
}

// Returns a listing for each of the scale's meetings, in the same order.
pub fn find(scale: Scale, sorts: [Meeting]) -> List<Listing> {
  spec kinds = scale.kinds
  proved require meetings.are_real(kinds, sorts),
    meetings.are_complete(kinds, sorts),
    are_different_sorts(sorts)
  claim result.size == sorts.size
    and every index, listing in result { listing.kinds == sorts[index].kinds }

  claim are_real(kinds, result) and are_complete(kinds, result) and have_no_copies(result)

  found = every_ring(scale).keys()
  proof searches_agree(kinds, found, sorts)
  listings = group(found, sorts)
  proof grouping_makes_no_copies(found, listings)
  listings
}

fn group(found: [List<Size>], sorts: [Meeting]) -> List<Listing> {
  proved require found.all_distinct(ring => ring),
    are_different_sorts(sorts),
    are_sorts_of(found, sorts)
  claim result.size == sorts.size
    and every index, listing in result { listing.kinds == sorts[index].kinds }

  // No ring is added, lost or repeated.
  claim every listing in result {
    every ring in listing.orders { found.has(ring) and is_permutation(ring, listing.kinds) }
  }

  claim every ring in found {
    any listing in result { listing.orders.has(ring) }
  }

  claim every listing in result {
    listing.orders.size > 0 and listing.orders.all_distinct(ring => ring)
  }

  claim every listing in result {
    every ring in listing.orders { listing.kinds == ring.sorted() }
  }

  claim result.all_distinct(listing => listing.kinds)

  by_sort = found.group_by(ring => ring.sorted())
  prove every _, orders in by_sort { orders.all_distinct(ring => ring) }
  sorts.map(sort => Listing { kinds: sort.kinds, orders: by_sort[sort.kinds] })
}
