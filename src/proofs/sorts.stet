// Why following only the least orders misses no sort.
part of sorts

spec fn is_least_order(pieces: [Piece], turn: Int, ring: [Size]) -> Bool {
  ring.size > 0
    and is_wanted(pieces, turn, ring[0], ring)
    and has_no_lower_order(pieces, turn, ring)
}

spec fn has_no_lower_order(pieces: [Piece], turn: Int, ring: [Size]) -> Bool {
  opaque
  every other: List<Size> {
    if is_ring(pieces, turn, other) and is_permutation(ring, other) { ring <= other }
  }
}

// The chain fits between two sides. An empty one does if they're alike.
spec fn joins(pieces: [Piece], from: Int, chain: [Size], to: Int) -> Bool {
  opaque
  if chain.is_empty() { return from == to }
  is_chain(pieces, chain)
    and pieces[chain[0]].start == from
    and pieces[chain[chain.size - 1]].end == to
}

proof fn chains_join(pieces: [Piece], from: Int, a: [Size], middle: Int, b: [Size], to: Int) {
  require joins(pieces, from, a, middle), joins(pieces, middle, b, to)
  claim joins(pieces, from, a + b, to)
}

// The side that comes before a place in the ring.
spec fn side_at(pieces: [Piece], ring: [Size], at: Int) -> Int {
  index = ring.get(if at == ring.size { 0 } else { at }) else return 0
  pieces.get(index)?.start else 0
}

// The ring with its stretches `a..b` and `c..d` swapped.
spec fn swapped(ring: [Size], a: Int, b: Int, c: Int, d: Int) -> [Size] {
  if not (0 <= a <= b <= c <= d <= ring.size) { return ring }
  ring[0..a] + ring[c..d] + ring[b..c] + ring[a..b] + ring[d..ring.size]
}

proof fn swap_keeps_pieces(ring: [Size], a: Int, b: Int, c: Int, d: Int) {
  require 0 <= a < b <= c < d <= ring.size
  claim is_permutation(ring, swapped(ring, a, b, c, d))
  claim if ring[c] < ring[a] { swapped(ring, a, b, c, d) < ring }
}

proof fn swap_leaves_a_ring(
  pieces: [Piece],
  turn: Int,
  ring: [Size],
  a: Int,
  b: Int,
  c: Int,
  d: Int,
) {
  require is_ring(pieces, turn, ring), 0 <= a < b <= c < d <= ring.size
  require side_at(pieces, ring, a) == side_at(pieces, ring, c)
  require side_at(pieces, ring, b) == side_at(pieces, ring, d)
  claim is_ring(pieces, turn, swapped(ring, a, b, c, d))

  (base, start, end) =
    (side_at(pieces, ring, 0), side_at(pieces, ring, a), side_at(pieces, ring, b))

  // Each stretch starts at the side that the one now before it ends at.
  chains_join(pieces, base, ring[0..a], start, ring[c..d], end)
  two = ring[0..a] + ring[c..d]
  chains_join(pieces, base, two, end, ring[b..c], start)
  chains_join(pieces, base, two + ring[b..c], start, ring[a..b], end)

  // The last one ends where the first began.
  chains_join(pieces, base, two + ring[b..c] + ring[a..b], end, ring[d..ring.size], base)
  closed_order_is_a_ring(pieces, turn, ring, swapped(ring, a, b, c, d), base)
}

proof fn closed_order_is_a_ring(
  pieces: [Piece],
  turn: Int,
  ring: [Size],
  other: [Size],
  side: Int,
) {
  require is_ring(pieces, turn, ring), is_permutation(ring, other), joins(pieces, side, other, side)
  claim is_ring(pieces, turn, other)
}

proof fn lower_order_rules_out(pieces: [Piece], turn: Int, ring: [Size], other: List<Size>) {
  require is_ring(pieces, turn, other), is_permutation(ring, other), other < ring
  require ring.size <= 1 << 48
  claim not has_no_lower_order(pieces, turn, ring)
}

proof fn swap_rules_out(pieces: [Piece], turn: Int, chain: [Size], swap: Swap) {
  require swap.lowers(pieces, chain)
  claim every ring: List<Size> {
    if is_ring(pieces, turn, ring) and chain.is_prefix_of(ring) {
      not has_no_lower_order(pieces, turn, ring)
    }
  } by {
    (a, b, c, d) = (swap.early, swap.early_end, swap.late, chain.size)
    swap_keeps_pieces(ring, a, b, c, d)
    swap_leaves_a_ring(pieces, turn, ring, a, b, c, d)
    lower_order_rules_out(pieces, turn, ring, swapped(ring, a, b, c, d))
  }
}

// Reads a ring as a number's digits. A lower order has a lower rank, so lowering has to end.
spec fn rank(ring: [Size], base: Size) -> Int {
  claim result >= 0

  last = ring.last() else return 0
  rank(ring[..ring.size - 1], base) * base + last
}

proof fn lower_order_has_lower_rank(low: [Size], high: [Size], base: Size) {
  require low.size == high.size, low < high, every index in low { index < base }
  decreases low.size
  claim rank(low, base) < rank(high, base)

  last = low.size - 1
  if low[..last] != high[..last] { lower_order_has_lower_rank(low[..last], high[..last], base) }
}

proof fn no_rotation_is_lower(pieces: [Piece], turn: Int, ring: [Size]) {
  require is_ring(pieces, turn, ring), has_no_lower_order(pieces, turn, ring), ring.size <= 1 << 48
  claim is_least_order(pieces, turn, ring)

  prove every shift in 0..ring.size { ring <= rotated(ring, shift) } by {
    if rotated(ring, shift) < ring {
      lower_order_rules_out(pieces, turn, ring, rotated(ring, shift))
    }
  }
}

proof fn some_order_is_least(pieces: [Piece], turn: Int, ring: List<Size>) {
  require is_ring(pieces, turn, ring), ring.size <= 1 << 48, pieces.size <= 1 << 48
  decreases rank(ring, pieces.size)
  claim any least: List<Size> {
    is_least_order(pieces, turn, least) and is_permutation(ring, least)
  }

  if has_no_lower_order(pieces, turn, ring) {
    no_rotation_is_lower(pieces, turn, ring)
  } else {
    prove every other: List<Size> {
      if is_ring(pieces, turn, other) and is_permutation(ring, other) and other < ring {
        any least: List<Size> {
          is_least_order(pieces, turn, least) and is_permutation(ring, least)
        }
      }
    } by {
      lower_order_has_lower_rank(other, ring, pieces.size)
      some_order_is_least(pieces, turn, other)
    }
  }
}

proof fn least_orders_are_enough(pieces: [Piece], turn: Int, listed: [List<Size>]) {
  require pieces.size <= 1 << 48
  require every ring: List<Size> {
    if is_least_order(pieces, turn, ring) {
      any other in listed { is_permutation(ring, other) }
    }
  }

  claim has_every_sort(pieces, turn, listed)

  prove every ring: List<Size> {
    if is_ring(pieces, turn, ring) {
      any other in listed { is_permutation(ring, other) }
    }
  } by {
    some_order_is_least(pieces, turn, ring)
  }
}

spec fn repeated(index: Size, count: Int) -> [Size] { range_list(0, count).map(_ => index) }

spec fn spelled_out(runs: [Run]) -> [Size] { runs.flat_map(run => repeated(run.index, run.count)) }

spec fn has_sort_of(found: Set<List<Run>>, ring: List<Size>) -> Bool {
  ring.size <= 1 << 48 and found.has(packed(ring.sorted()))
}

spec fn are_real(pieces: [Piece], turn: Int, found: Set<List<Run>>) -> Bool {
  every runs in found {
    any ring: List<Size> {
      is_ring(pieces, turn, ring) and runs == packed(ring.sorted())
    }
  }
}

proof fn each_is_listed(pieces: [Piece], turn: Int, found: Set<List<Run>>, limit: Int) {
  require are_real(pieces, turn, found), found.size > limit
  claim are_more_than(pieces, turn, limit)

  prove every listed: List<List<Size>> {
    if has_every_sort(pieces, turn, listed) { listed.size > limit }
  } by {
    all = listed.map(sort => packed(sort.sorted()))
    prove every ring: List<Size> {
      every sort in listed {
        if is_permutation(ring, sort) { ring.sorted() == sort.sorted() }
      }
    } by {
      permutation_sorted(ring.sorted(), sort.sorted(), (a, b) => a < b)
    }

    pigeonhole(found.keys(), runs => runs, all)
  }
}
