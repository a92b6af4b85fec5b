// Fills a ring of kinds with named corners, once for each way.
import ./catalog { Catalog, Corner, Kind, has_wedge }
import ./listings { Listing, are_complete, have_no_copies }
import ./meetings { Scale, count_rings, has_every_ring, have_wedges_of, is_ring }
import ./rotations { combined, rotate, rotated, rotations_add }
import ./shapes { Shape }
import ./tiles {
  Laid, all_look_alike, are_copies, has_every_way, is_on_offer, is_way, look_alike,
  meet_in_at_least, view, wedges_of,
}

part proofs/ways

// Each pick is an index into the corners of the kind that's at its place in the ring.
spec fn are_picks(kinds: [Kind], ring: [Size], picks: [Size]) -> Bool {
  picks.size == ring.size and every place in 0..ring.size {
    0 <= ring[place] < kinds.size and 0 <= picks[place] < kinds[ring[place]].corners.size
  }
}

// Only a shift that leaves the kinds in place can turn one of a ring's ways into another. Of those
// copies, the one whose picks sort first stands for them all.
spec fn sorts_first(ring: [Size], picks: [Size]) -> Bool {
  every shift in 1..ring.size {
    if rotated(ring, shift) == ring { picks <= rotated(picks, shift) }
  }
}

spec fn fills(kinds: [Kind], ring: [Size], way: [Corner]) -> Bool {
  way.size == ring.size and every place in 0..ring.size {
    0 <= ring[place] < kinds.size and kinds[ring[place]].corners.has(way[place])
  }
}

spec fn picks_of(kinds: [Kind], ring: [Size], way: [Corner]) -> [Size] {
  opaque

  require fills(kinds, ring, way)
  claim are_picks(kinds, ring, result)
  claim every place in 0..ring.size { kinds[ring[place]].corners.find(way[place]) == result[place] }

  range_list(0, ring.size).map(place => kinds[ring[place]].corners.find(way[place]) else 0)
}

// It's one of the ways that are listed for this ring.
pub spec fn is_way_of(kinds: [Kind], ring: [Size], way: [Corner]) -> Bool {
  fills(kinds, ring, way) and sorts_first(ring, picks_of(kinds, ring, way))
}

pub spec fn laid(way: [Corner]) -> [Laid] { way.map(corner => corner.laid()) }

// Returns how many ways a list would have, or fewer if that nears the largest Int.
pub fn count(catalog: Catalog, scale: Scale) -> Int {
  proved require scale.kinds == catalog.kinds
  claim meet_in_at_least(catalog.shapes, result)

  singles = scale_of_singles(catalog, scale)
  prove every listed: List<List<Laid>> {
    if has_every_way(catalog.shapes, listed) {
      any rings: List<List<Size>> {
        has_every_ring(singles.kinds, rings) and rings.size == listed.size
      }
    }
  } by {
    ways_are_rings(catalog.shapes, singles.kinds, listed)
  }

  count_rings(singles)
}

// Makes each corner a kind of its own, so that each ring is just one way.
fn scale_of_singles(catalog: Catalog, scale: Scale) -> Scale {
  proved require scale.kinds == catalog.kinds
  claim are_singles(catalog.shapes, result.kinds)

  var singles = List<Kind>(), sources = List<Size>()
  for i, kind in catalog.kinds {
    invariant are_singles(catalog.shapes, singles)
    invariant have_wedges_of(singles, catalog.kinds, sources)  // So the scale fits them.
    invariant every single in singles {
      any earlier in 0..i { catalog.kinds[earlier].corners.has(single.corners[0]) }
    }

    singles.append(kind.corners.map(corner => Kind { wedge: kind.wedge, corners: [corner] }))
    sources.grow_by(kind.corners.size, i)
  }

  scale.reused_for(singles, sources)
}

// Gives one way at a time, since there can be too many to keep.
pub type Ways {
  pub readonly kinds: [Kind],
  pub readonly ring: [Size],
  symmetries: List<Size>,
  picks: List<Size>,
  is_done: Bool,
}
  claim are_picks(@kinds, @ring, @picks)
  claim every kind in @kinds { kind.corners.all_distinct(corner => corner) }
  claim every shift: Size {
    @symmetries.has(shift) == (0 < shift < @ring.size and rotated(@ring, shift) == @ring)
  }

pub spec fn Ways.has_left(self, way: [Corner]) -> Bool {
  not @is_done and is_way_of(@kinds, @ring, way) and @picks <= picks_of(@kinds, @ring, way)
}

pub fn each_way(catalog: Catalog, ring: [Size]) -> Ways {
  proved require every kind in ring { kind < catalog.kinds.size }
  claim result.kinds == catalog.kinds and result.ring == ring
  claim every way: List<Corner> { result.has_left(way) == is_way_of(catalog.kinds, ring, way) }

  var symmetries = List<Size>()
  for shift in 1..ring.size {
    invariant every tried: Size {
      symmetries.has(tried) == (0 < tried < shift and rotated(ring, tried) == ring)
    }

    if rotate(ring, shift) == ring { symmetries.push(shift) }
  }

  Ways { kinds: catalog.kinds, ring, symmetries, picks: List.filled(ring.size, 0), is_done: false }
}

pub Ways is Iterator {
  fn next(edit self) -> List<Corner>? {
    claim @kinds == old @kinds and @ring == old @ring
    claim if result is some(way) { (old self).has_left(way) }
    claim if result is none {
      every way: List<Corner> { not (old self).has_left(way) }
    }

    claim every way: List<Corner> {
      @has_left(way) == ((old self).has_left(way) and result != way)
    }

    while not @is_done {
      invariant every way: List<Corner> { @has_left(way) == (old self).has_left(way) }

      way = @current()
      @advance()
      if way is not none { return way }
    }

    none
  }
}

// Returns the corners that are picked, or none if they're a rotated copy of an earlier way.
fn Ways.current(self) -> List<Corner>? {
  claim every way: List<Corner> {
    (result == way) == (is_way_of(@kinds, @ring, way) and picks_of(@kinds, @ring, way) == @picks)
  }

  is_copy = @symmetries.any(shift => rotate(@picks, shift) < @picks)
  prove is_copy == not sorts_first(@ring, @picks)
  if is_copy { return none }

  way = List.filled_by(@ring.size, place => @kinds[@ring[place]].corners[@picks[place]])
  proof picks_are_found_again(@kinds, @ring, @picks, way)
  way
}

// Counts up as an odometer does.
fn Ways.advance(edit self) {
  require not @is_done
  claim @kinds == old @kinds and @ring == old @ring
  claim every picks: List<Size> {
    if are_picks(@kinds, @ring, picks) {
      (not @is_done and @picks <= picks) == (old @picks < picks)
    }
  }

  var place = @ring.size
  while place > 0 and @picks[place - 1] + 1 == @kinds[@ring[place - 1]].corners.size {
    place -= 1
    @picks[place] = 0
  }

  if place == 0 { @is_done = true } else { @picks[place - 1] += 1 }
}
