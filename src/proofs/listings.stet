// Why the search for rings and the search for sorts agree, and no ring is listed twice.
part of listings

spec fn are_sorts_of(found: [List<Size>], sorts: [Meeting]) -> Bool {
  every sort in sorts {
    any ring in found { ring.sorted() == sort.kinds }
  }
    and every ring in found {
      any sort in sorts { ring.sorted() == sort.kinds }
    }
}

proof fn sorting_gives_the_sort(ring: [Size], sort: [Size]) {
  require ring.size <= 1 << 48, sort.is_sorted()
  claim if is_permutation(ring, sort) { ring.sorted() == sort }
}

proof fn rotation_keeps_the_sort(ring: [Size], shift: Int, sort: [Size]) {
  require is_permutation(ring, sort)
  claim is_permutation(rotated(ring, shift), sort)
}

proof fn searches_agree(kinds: [Kind], found: [List<Size>], sorts: [Meeting]) {
  require meetings.are_real(kinds, sorts),
    meetings.are_complete(kinds, sorts),
    are_different_sorts(sorts)
  require every ring in found { ring.size <= 1 << 48 and is_ring(kinds, ring) }
  require meetings.has_every_ring(kinds, found)
  claim are_sorts_of(found, sorts)

  prove every sort in sorts {
    any ring in found { is_permutation(ring, sort.kinds) }
  } by {
    prove every ring: List<Size> {
      every shift in 0..ring.size {
        if is_permutation(ring, sort.kinds) { is_permutation(rotated(ring, shift), sort.kinds) }
      }
    } by {
      rotation_keeps_the_sort(ring, shift, sort.kinds)
    }
  }

  prove every sort in sorts {
    every ring in found {
      if is_permutation(ring, sort.kinds) { ring.sorted() == sort.kinds }
    }
  } by {
    sorting_gives_the_sort(ring, sort.kinds)
  }
}

proof fn grouping_makes_no_copies(found: [List<Size>], listings: [Listing]) {
  require every ring in found {
    every shift in 0..ring.size {
      if found.has(rotated(ring, shift)) { rotated(ring, shift) == ring }
    }
  }

  require listings.all_distinct(listing => listing.kinds)
  require every listing in listings {
    listing.orders.all_distinct(ring => ring)
      and every ring in listing.orders { found.has(ring) and listing.kinds == ring.sorted() }
  }

  claim have_no_copies(listings)
}
