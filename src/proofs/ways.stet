// Why the ways of all the rings are every way for tiles to meet, and each just once.
part of ways

spec fn are_picked(kinds: [Kind], ring: [Size], picks: [Size], way: [Corner]) -> Bool {
  are_picks(kinds, ring, picks)
    and way.size == ring.size
    and every place in 0..ring.size { way[place] == kinds[ring[place]].corners[picks[place]] }
}

proof fn picks_are_found_again(kinds: [Kind], ring: [Size], picks: [Size], way: [Corner]) {
  require are_picked(kinds, ring, picks, way),
    every kind in kinds { kind.corners.all_distinct(corner => corner) }
  claim fills(kinds, ring, way) and picks_of(kinds, ring, way) == picks
}

pub proof fn way_is_real(catalog: Catalog, ring: [Size], way: [Corner]) {
  require is_ring(catalog.kinds, ring), is_way_of(catalog.kinds, ring, way)
  claim is_way(catalog.shapes, laid(way))

  prove wedges_of(catalog.shapes, laid(way)) == ring.map(kind => catalog.kinds[kind].wedge)
}

// The picked corners look like these tiles.
spec fn picks_show(catalog: Catalog, ring: [Size], picks: [Size], way: [Laid]) -> Bool {
  are_picks(catalog.kinds, ring, picks) and way.size == ring.size and every place in 0..ring.size {
    look_alike(catalog.shapes, catalog.kinds[ring[place]].corners[picks[place]].laid(), way[place])
  }
}

proof fn rotation_still_shows(
  catalog: Catalog,
  ring: [Size],
  picks: [Size],
  way: [Laid],
  shift: Int,
) {
  require picks_show(catalog, ring, picks, way), 0 <= shift < ring.size
  claim picks_show(catalog, rotated(ring, shift), rotated(picks, shift), rotated(way, shift))
}

proof fn own_picks_show(catalog: Catalog, ring: [Size], way: [Corner]) {
  require fills(catalog.kinds, ring, way)
  claim picks_show(catalog, ring, picks_of(catalog.kinds, ring, way), laid(way))
}

proof fn alike_tiles_have_same_picks(
  catalog: Catalog,
  ring: [Size],
  picks: [Size],
  way: [Laid],
  other_ring: [Size],
  other_picks: [Size],
  other: [Laid],
) {
  require picks_show(catalog, ring, picks, way),
    picks_show(catalog, other_ring, other_picks, other),
    all_look_alike(catalog.shapes, way, other)
  claim ring == other_ring and picks == other_picks
}

proof fn one_copy_sorts_first(ring: [Size], picks: [Size], shift: Int) {
  require picks.size == ring.size, 0 <= shift < ring.size, rotated(ring, shift) == ring
  require sorts_first(ring, picks), sorts_first(ring, rotated(picks, shift))
  claim rotated(picks, shift) == picks

  if shift > 0 { rotations_add(ring, shift, ring.size - shift) }
}

// The way is listed for this order of this listing.
pub spec fn is_listed_at(
  kinds: [Kind],
  listings: [Listing],
  index: Int,
  order: Int,
  way: [Corner],
) -> Bool {
  0 <= index < listings.size
    and 0 <= order < listings[index].orders.size
    and is_way_of(kinds, listings[index].orders[order], way)
}

pub proof fn copies_are_the_same_entry(
  catalog: Catalog,
  listings: [Listing],
  i: Int,
  a: Int,
  way: [Corner],
  j: Int,
  b: Int,
  other: [Corner],
) {
  require have_no_copies(listings), are_copies(catalog.shapes, laid(way), laid(other))
  require is_listed_at(catalog.kinds, listings, i, a, way),
    is_listed_at(catalog.kinds, listings, j, b, other)
  claim i == j and a == b and way == other

  (ring, other_ring) = (listings[i].orders[a], listings[j].orders[b])
  picks = picks_of(catalog.kinds, ring, way)
  other_picks = picks_of(catalog.kinds, other_ring, other)
  own_picks_show(catalog, ring, way)
  own_picks_show(catalog, other_ring, other)  // So the two can be compared by their picks.
  prove every shift in 0..way.size {
    if all_look_alike(catalog.shapes, rotated(laid(way), shift), laid(other)) {
      i == j and a == b and picks == other_picks
    }
  } by {
    alike_tiles_have_same_picks(
      catalog,
      rotated(ring, shift),
      rotated(picks, shift),
      rotated(laid(way), shift),
      other_ring,
      other_picks,
      laid(other),
    )
    prove i == j and a == b
    one_copy_sorts_first(ring, picks, shift)
  }
}

// Where the catalog has the corner that looks like this one: its kind, and its index there.
spec fn filed_under(catalog: Catalog, tile: Laid) -> (Size, Size) {
  opaque

  claim if is_on_offer(catalog.shapes, tile) {
    0 <= result.0 < catalog.kinds.size
      and 0 <= result.1 < catalog.kinds[result.0].corners.size
      and look_alike(catalog.shapes, catalog.kinds[result.0].corners[result.1].laid(), tile)
  }

  index = catalog.kinds.find_where(
    kind => kind.corners.any(corner => look_alike(catalog.shapes, corner.laid(), tile))
  ) else return (0, 0)
  (
    index,
    catalog.kinds[index].corners.find_where(
      corner => look_alike(catalog.shapes, corner.laid(), tile)
    ) else 0,
  )
}

// The kinds of a way's corners.
pub spec fn ring_of(catalog: Catalog, way: [Laid]) -> [Size] {
  way.map(tile => filed_under(catalog, tile).0)
}

pub proof fn way_has_ring(catalog: Catalog, way: [Laid]) {
  require is_way(catalog.shapes, way)
  claim is_ring(catalog.kinds, ring_of(catalog, way))

  kinds_have_same_wedges(catalog, way)
}

pub proof fn kinds_have_same_wedges(catalog: Catalog, way: [Laid]) {
  require every tile in way { is_on_offer(catalog.shapes, tile) }
  claim every kind in ring_of(catalog, way) { 0 <= kind < catalog.kinds.size }
  claim wedges_of(catalog.shapes, way)
    == ring_of(catalog, way).map(kind => catalog.kinds[kind].wedge)

  prove every place in 0..way.size {
    wedges_of(catalog.shapes, way)[place] == catalog.kinds[filed_under(catalog, way[place]).0].wedge
  } by {
    tile = way[place]
    (kind, pick) = filed_under(catalog, tile)
    corner = catalog.kinds[kind].corners[pick]
    prove view(catalog.shapes[tile.shape], tile.is_flipped, tile.position)[0]
      == view(catalog.shapes[tile.shape], corner.face.is_flipped, corner.position)[0]
  }
}

// Of the shifts below `count` that leave the ring in place, the one whose picks sort first.
spec fn best_shift(ring: [Size], picks: [Size], count: Int) -> Int {
  decreases count
  claim 0 <= result < max(count, 1) and rotated(ring, result) == ring
  claim every shift in 0..count {
    if rotated(ring, shift) == ring { rotated(picks, result) <= rotated(picks, shift) }
  }

  if count <= 1 { return 0 }
  earlier = best_shift(ring, picks, count - 1)
  is_better =
    rotated(ring, count - 1) == ring and rotated(picks, count - 1) < rotated(picks, earlier)
  if is_better { count - 1 } else { earlier }
}

proof fn best_shift_sorts_first(ring: [Size], picks: [Size]) {
  require picks.size == ring.size
  claim sorts_first(ring, rotated(picks, best_shift(ring, picks, ring.size)))

  best = best_shift(ring, picks, ring.size)
  prove every shift in 1..ring.size {
    if rotated(ring, shift) == ring { rotated(picks, best) <= rotated(rotated(picks, best), shift) }
  } by {
    rotations_add(ring, best, shift)
  }
}

proof fn ring_has_copy(catalog: Catalog, ring: [Size], picks: [Size], way: [Laid], shift: Int) {
  require picks_show(catalog, ring, picks, rotated(way, shift)), 0 <= shift < way.size <= 1 << 48
  claim any listed: List<Corner> {
    is_way_of(catalog.kinds, ring, listed) and are_copies(catalog.shapes, way, laid(listed))
  }

  best = best_shift(ring, picks, ring.size)
  best_shift_sorts_first(ring, picks)
  rotation_still_shows(catalog, ring, picks, rotated(way, shift), best)
  rotations_add(way, shift, best)
  first = rotated(picks, best)
  listed = range_list(0, ring.size).map(place => catalog.kinds[ring[place]].corners[first[place]])
  picks_are_found_again(catalog.kinds, ring, first, listed)
  prove all_look_alike(catalog.shapes, rotated(way, combined(way.size, shift, best)), laid(listed))
}

pub proof fn way_is_listed(catalog: Catalog, listings: [Listing], way: [Laid]) {
  require are_complete(catalog.kinds, listings), is_way(catalog.shapes, way), way.size <= 1 << 48
  claim any listing in listings {
    any ring in listing.orders {
      any listed: List<Corner> {
        is_way_of(catalog.kinds, ring, listed) and are_copies(catalog.shapes, way, laid(listed))
      }
    }
  }

  way_has_ring(catalog, way)
  ring = ring_of(catalog, way)
  picks = way.map(tile => filed_under(catalog, tile).1)

  prove every shift in 0..ring.size {
    any listed: List<Corner> {
      is_way_of(catalog.kinds, rotated(ring, shift), listed)
        and are_copies(catalog.shapes, way, laid(listed))
    }
  } by {
    ring_has_copy(catalog, rotated(ring, shift), rotated(picks, shift), way, shift)
  }
}

// Each kind has one real corner, and no two of those look alike.
spec fn are_singles(shapes: [Shape], kinds: [Kind]) -> Bool {
  every kind in kinds {
    kind.corners.size == 1 and has_wedge(shapes, kind.corners[0], kind.wedge)
  }
    and every i, kind in kinds {
      every j, other in kinds {
        if look_alike(shapes, kind.corners[0].laid(), other.corners[0].laid()) { i == j }
      }
    }
}

// For each tile, the single kind that looks like it.
spec fn singles_in(shapes: [Shape], singles: [Kind], way: [Laid]) -> [Size] {
  way.map(tile => single_for(shapes, singles, tile))
}

spec fn single_for(shapes: [Shape], singles: [Kind], tile: Laid) -> Size {
  opaque

  if singles.size > 1 << 48 { return 0 }

  singles.find_where(
    kind => kind.corners.first() is some(corner) and look_alike(shapes, corner.laid(), tile)
  ) else 0
}

proof fn single_is_found(shapes: [Shape], singles: [Kind], index: Int, tile: Laid) {
  require are_singles(shapes, singles), 0 <= index < singles.size
  require look_alike(shapes, singles[index].corners[0].laid(), tile)
  claim single_for(shapes, singles, tile) == index
}

proof fn ring_is_listed(shapes: [Shape], singles: [Kind], listed: [List<Laid>], ring: [Size]) {
  require are_singles(shapes, singles), has_every_way(shapes, listed)
  require is_ring(singles, ring), ring.size <= 1 << 48
  claim any entry in listed {
    any shift in 0..ring.size { singles_in(shapes, singles, entry) == rotated(ring, shift) }
  }

  way = ring.map(kind => singles[kind].corners[0].laid())
  prove wedges_of(shapes, way) == ring.map(kind => singles[kind].wedge)
  entry = listed.first_where(each => are_copies(shapes, way, each)) else return
  prove every shift in 0..ring.size {
    if all_look_alike(shapes, rotated(way, shift), entry) {
      singles_in(shapes, singles, entry) == rotated(ring, shift)
    }
  } by {
    prove every place in 0..ring.size {
      single_for(shapes, singles, entry[place]) == rotated(ring, shift)[place]
    } by {
      single_is_found(shapes, singles, rotated(ring, shift)[place], entry[place])
    }
  }
}

proof fn ways_are_rings(shapes: [Shape], singles: [Kind], listed: [List<Laid>]) {
  require are_singles(shapes, singles), has_every_way(shapes, listed)
  require singles.size <= 1 << 48,
    listed.size <= 1 << 48,
    every way in listed { way.size <= 1 << 48 }
  claim any rings: List<List<Size>> { has_every_ring(singles, rings) and rings.size == listed.size }

  found = listed.map(way => singles_in(shapes, singles, way))
  prove every ring: List<Size> {
    if is_ring(singles, ring) {
      any shift in 0..ring.size { found.has(rotated(ring, shift)) }
    }
  } by {
    ring_is_listed(shapes, singles, listed, ring)
  }
}
