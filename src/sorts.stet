// Finds the sorts of ring, where rings are of one sort if they have the same pieces. Thin pieces
// can go in a great many orders, so the search follows only the least order of each sort.
import ./rings {
  Gap, Partial, Piece, Units, extensions, fillable_gaps, is_chain, is_consistent, is_meeting,
  is_wanted, leads_to, total_angle,
}
import ./rotations { rotated }

part proofs/sorts

// Every ring has just the pieces of some list.
pub spec fn has_every_sort(pieces: [Piece], turn: Int, listed: [List<Size>]) -> Bool {
  every ring: List<Size> {
    if is_meeting(pieces, turn, ring) {
      any other in listed { is_permutation(ring, other) }
    }
  }
}

// Returns a ring of each sort.
pub fn find(pieces: [Piece], turn: Units) -> List<List<Size>> {
  claim every ring in result { is_meeting(pieces, turn, ring) }
  claim has_every_sort(pieces, turn, result) by { least_orders_are_enough(pieces, turn, result) }

  var found = List<List<Size>>()
  for first in 0..pieces.size {
    invariant every ring: List<Size> {
      if is_least_order(pieces, turn, ring) and ring[0] < first { found.has(ring) }
    }

    found.append(find_from(pieces, turn, first))
  }

  found
}

// Finds the sorts whose lowest index is `first`.
fn find_from(pieces: [Piece], turn: Units, first: Size) -> List<List<Size>> {
  require first < pieces.size
  claim every ring in result { is_meeting(pieces, turn, ring) }
  claim every ring: List<Size> {
    if is_least_order(pieces, turn, ring) and ring[0] == first { result.has(ring) }
  }

  var found = List<List<Size>>()
  if pieces[first].angle > turn { return found }

  closed = Gap { angle: 0, side: pieces[first].start }
  fillable = fillable_gaps(pieces, turn, first, closed)
  opening = Gap { angle: turn - pieces[first].angle, side: pieces[first].end }
  var pending: List<Partial> = [Partial { ring: [first], gap: opening }]

  while not pending.is_empty() {
    invariant every partial in pending { is_consistent(pieces, turn, first, partial) }
    invariant every ring: List<Size> {
      if is_least_order(pieces, turn, ring) and ring[0] == first {
        found.has(ring) or leads_to(pending, ring)
      }
    }

    partial = pending.remove(pending.size - 1)
    if lowering_swap(pieces, partial.ring) is some(swap) {
      proof swap_rules_out(pieces, turn, partial.ring, swap)
      continue
    }

    if partial.gap == closed { found.push(partial.ring) }
    pending.append(extensions(pieces, turn, first, fillable, partial))
  }

  found
}

// Two stretches of a chain, `early..early_end` and `late..`, that could change places.
data Swap { early: Size, early_end: Size, late: Size }

// The stretches start at the same side and end at the same side, and the later has a lower start.
spec fn Swap.lowers(self, pieces: [Piece], chain: [Size]) -> Bool {
  is_chain(pieces, chain)
    and @early < @early_end <= @late < chain.size
    and pieces[chain[@early]].start == pieces[chain[@late]].start
    and pieces[chain[@early_end]].start == pieces[chain[chain.size - 1]].end
    and chain[@late] < chain[@early]
}

// Looks for a swap that moves the last piece, and puts the chain in a lower order. Any order but
// the least has one at some point as it grows, so no sort is found twice. With a single length of
// side, this just keeps the pieces in order.
fn lowering_swap(pieces: [Piece], chain: [Size]) -> Swap? {
  proved require is_chain(pieces, chain)
  claim if result is some(swap) { swap.lowers(pieces, chain) }

  // The shorter chains had no swap, so only the latest piece to start at a side needs trying.
  last_side = pieces[chain[chain.size - 1]].end
  early_end = try chain.find_last_where(index => pieces[index].start == last_side)
  for late in early_end..chain.size {
    side = pieces[chain[late]].start
    early = chain[..early_end].find_last_where(index => pieces[index].start == side) else continue
    if chain[late] < chain[early] { return Swap { early, early_end, late } }
  }

  none
}
