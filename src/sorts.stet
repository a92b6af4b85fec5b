// Finds the sorts of ring, where rings are of one sort if they have the same pieces. Thin pieces
// can go in a great many orders, so the search follows only the least order of each sort.
import ./rings {
  Partial, Piece, Units, is_chain, is_consistent, is_ring, is_wanted, leads_to, total_angle,
}
import ./rotations { rotated }

part proofs/sorts

// Some ring has just these pieces.
pub spec fn is_sort(pieces: [Piece], turn: Int, sort: [Size]) -> Bool {
  any ring: List<Size> { is_ring(pieces, turn, ring) and is_permutation(ring, sort) }
}

// Every ring has just the pieces of some list.
pub spec fn has_every_sort(pieces: [Piece], turn: Int, listed: [List<Size>]) -> Bool {
  every ring: List<Size> {
    if is_ring(pieces, turn, ring) {
      any other in listed { is_permutation(ring, other) }
    }
  }
}

// No list of all the sorts is as short as `limit`.
pub spec fn are_more_than(pieces: [Piece], turn: Int, limit: Int) -> Bool {
  opaque
  every listed: List<List<Size>> {
    if has_every_sort(pieces, turn, listed) { listed.size > limit }
  }
}

// There are more sorts than `limit`.
pub data TooManySorts { limit: Size }

// A piece, and how often a ring has it. A sort can have hundreds of thin pieces, so it's kept as a
// list of these until the search is known to be within its limit.
data Run { index: Size, count: Size }

// Returns each sort once. Its pieces are sorted, so they needn't be in an order that fits.
pub fn find(pieces: [Piece], turn: Units, limit: Size) -> List<List<Size>> {
  claim if fails { are_more_than(pieces, turn, limit) }
  claim if succeeds {
    result.size <= limit and every sort in result { is_sort(pieces, turn, sort) }
  }

  claim if succeeds {
    result.all_distinct(sort => sort) and every sort in result { sort.is_sorted() }
  }

  claim if succeeds { has_every_sort(pieces, turn, result) } by {
    least_orders_are_enough(pieces, turn, result)
  }

  var found = Set<List<Run>>()
  for first in 0..pieces.size {
    invariant found.size <= limit and are_real(pieces, turn, found)
    invariant every ring: List<Size> {
      if is_least_order(pieces, turn, ring) and ring[0] < first { has_sort_of(found, ring) }
    }

    find_from(pieces, turn, first, limit, edit found)
  }

  found.keys().map(runs => unpacked(runs))
}

fn packed(sorted: [Size]) -> List<Run> {
  claim never panics
  claim spelled_out(result) == sorted

  var runs = List<Run>()
  for done, index in sorted {
    invariant runs.size <= done and every run in runs { run.count <= done }
    invariant spelled_out(runs) == sorted[..done]

    count = if runs.last()?.index == index { runs.remove(runs.size - 1).count } else { 0 }
    prove spelled_out(runs) + repeated(index, count) == sorted[..done]
    prove repeated(index, count + 1) == repeated(index, count) + [index]
    runs.push(Run { index, count: count + 1 })
  }

  runs
}

fn unpacked(runs: [Run]) -> List<Size> {
  claim result == spelled_out(runs)

  var sorted = List<Size>()
  for run in runs { sorted.grow_by(run.count, run.index) }

  sorted
}

// Adds the sorts whose lowest index is `first`.
fn find_from(pieces: [Piece], turn: Units, first: Size, limit: Size, edit found: Set<List<Run>>) {
  require first < pieces.size
  proved require found.size <= limit, are_real(pieces, turn, found)
  claim if fails { are_more_than(pieces, turn, limit) }
  claim if succeeds { found.size <= limit and are_real(pieces, turn, found) }
  claim if succeeds {
    every ring: List<Size> {
      if has_sort_of(old found, ring) or (is_least_order(pieces, turn, ring) and ring[0] == first) {
        has_sort_of(found, ring)
      }
    }
  }

  search = rings.search_from(pieces, turn, first) else return
  var pending: List<Partial> = [search.opening]
  while not pending.is_empty() {
    invariant found.size <= limit and are_real(pieces, turn, found)
    invariant every runs in old found { found.has(runs) }
    invariant every partial in pending { is_consistent(pieces, turn, first, partial) }
    invariant every ring: List<Size> {
      if is_least_order(pieces, turn, ring) and ring[0] == first {
        has_sort_of(found, ring) or leads_to(pending, ring)
      }
    }

    partial = pending.remove(pending.size - 1)
    if lowering_swap(pieces, partial.ring) is some(swap) {
      proof swap_rules_out(pieces, turn, partial.ring, swap)
      continue
    }

    if partial.gap == search.closed {
      found.add(packed(partial.ring.sorted()))
      if found.size > limit {
        proof each_is_listed(pieces, turn, found, limit)
        fail TooManySorts { limit }
      }
    }

    pending.append(search.extensions(partial))
  }
}

// Two stretches of a chain, `early..early_end` and `late..`, that could change places.
data Swap { early: Size, early_end: Size, late: Size }

// The stretches start at the same side and end at the same side, and the later has a lower start.
spec fn Swap.lowers(self, pieces: [Piece], chain: [Size]) -> Bool {
  is_chain(pieces, chain)
    and @early < @early_end <= @late < chain.size
    and pieces[chain[@early]].start == pieces[chain[@late]].start
    and pieces[chain[@early_end]].start == pieces[chain[chain.size - 1]].end
    and chain[@late] < chain[@early]
}

// Looks for a swap that moves the last piece, and puts the chain in a lower order. Any order but
// the least has one at some point as it grows, so no sort is found twice. With a single length of
// side, this just keeps the pieces in order.
fn lowering_swap(pieces: [Piece], chain: [Size]) -> Swap? {
  proved require is_chain(pieces, chain)
  claim if result is some(swap) { swap.lowers(pieces, chain) }

  // The shorter chains had no swap, so only the latest piece to start at a side needs trying.
  last_side = pieces[chain[chain.size - 1]].end
  early_end = try chain.find_last_where(index => pieces[index].start == last_side)
  for late in early_end..chain.size {
    side = pieces[chain[late]].start
    early = chain[..early_end].find_last_where(index => pieces[index].start == side) else continue
    if chain[late] < chain[early] { return Swap { early, early_end, late } }
  }

  none
}
