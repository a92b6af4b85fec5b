// Why the search misses no ring.
part of rings

pub spec fn is_wanted(pieces: [Piece], turn: Int, first: Int, ring: [Size]) -> Bool {
  is_ring(pieces, turn, ring) and sorts_first(ring) and ring[0] == first
}

pub spec fn is_consistent(pieces: [Piece], turn: Int, first: Int, partial: Partial) -> Bool {
  is_chain(pieces, partial.ring)
    and partial.ring[0] == first
    and partial.gap.angle == turn - total_angle(pieces, partial.ring)
    and partial.gap.side == pieces[partial.ring[partial.ring.size - 1]].end
}

pub spec fn leads_to(partials: [Partial], ring: [Size]) -> Bool {
  any partial in partials { partial.ring.is_prefix_of(ring) }
}

spec fn has_gap(gaps: Set<Gap>, angle: Int, side: Int) -> Bool {
  0 <= angle < 1 << 62
    and Int.min_value() <= side <= Int.max_value()
    and gaps.has(Gap { angle, side })
}

// The set has each gap of over half a turn that one of the pieces in `from..to` leaves of `gap`.
spec fn has_narrower_gaps(
  pieces: [Piece],
  turn: Int,
  from: Int,
  to: Int,
  gaps: Set<Gap>,
  gap: Gap,
) -> Bool {
  every index in 0..pieces.size {
    if from <= index < to
        and pieces[index].start == gap.side
        and gap.angle - pieces[index].angle > turn / 2 {
      has_gap(gaps, gap.angle - pieces[index].angle, pieces[index].end)
    }
  }
}

spec fn is_closed_forward(
  pieces: [Piece],
  turn: Int,
  first: Int,
  gaps: Set<Gap>,
  side: Int,
) -> Bool {
  has_gap(gaps, turn, side) and every gap in gaps {
    has_narrower_gaps(pieces, turn, first, pieces.size, gaps, gap)
  }
}

// The set has each narrow or reachable gap that one of the pieces in `from..to` would narrow to
// `gap`.
spec fn has_wider_gaps(
  pieces: [Piece],
  turn: Int,
  from: Int,
  to: Int,
  reachable: Set<Gap>,
  gaps: Set<Gap>,
  gap: Gap,
) -> Bool {
  every index in 0..pieces.size {
    if from <= index < to
        and pieces[index].end == gap.side
        and gap.angle + pieces[index].angle <= turn
        and (gap.angle + pieces[index].angle <= turn / 2
          or has_gap(reachable, gap.angle + pieces[index].angle, pieces[index].start)) {
      has_gap(gaps, gap.angle + pieces[index].angle, pieces[index].start)
    }
  }
}

spec fn is_closed_backward(
  pieces: [Piece],
  turn: Int,
  first: Int,
  reachable: Set<Gap>,
  gaps: Set<Gap>,
  side: Int,
) -> Bool {
  has_gap(gaps, 0, side) and every gap in gaps {
    has_wider_gaps(pieces, turn, first, pieces.size, reachable, gaps, gap)
  }
}

// The set has each gap that's left as a wanted ring is laid.
pub spec fn has_all_gaps(
  pieces: [Piece],
  turn: Int,
  first: Int,
  gaps: Set<Gap>,
  side: Int,
) -> Bool {
  opaque
  every ring: List<Size> {
    if is_wanted(pieces, turn, first, ring) and pieces[first].start == side {
      every at in 1..=ring.size { has_rest(pieces, gaps, ring, at) }
    }
  }
}

// The set has the gap that the ring's first `at` pieces leave.
spec fn has_rest(pieces: [Piece], gaps: Set<Gap>, ring: [Size], at: Int) -> Bool {
  1 <= at <= ring.size
    and pieces.get(ring[at - 1]) is some(last)
    and has_gap(gaps, total_angle(pieces, ring[at..]), last.end)
}

// This is why the search needn't try a piece whose index is below the first one's.
proof fn starts_with_least(ring: [Size], at: Int) {
  require sorts_first(ring), 0 <= at < ring.size
  claim ring[0] <= ring[at]
}

proof fn wide_rest_is_reachable(
  pieces: [Piece],
  turn: Int,
  first: Int,
  reachable: Set<Gap>,
  ring: [Size],
  at: Int,
) {
  require is_wanted(pieces, turn, first, ring), 0 <= at < ring.size
  require is_closed_forward(pieces, turn, first, reachable, pieces[first].start)
  require total_angle(pieces, ring[at..]) > turn / 2
  decreases at
  claim has_gap(reachable, total_angle(pieces, ring[at..]), pieces[ring[at]].start)

  if at > 0 {
    wide_rest_is_reachable(pieces, turn, first, reachable, ring, at - 1)
  }
}

proof fn rest_is_fillable(
  pieces: [Piece],
  turn: Int,
  first: Int,
  reachable: Set<Gap>,
  gaps: Set<Gap>,
  ring: [Size],
  at: Int,
) {
  require is_wanted(pieces, turn, first, ring), 1 <= at <= ring.size
  require is_closed_forward(pieces, turn, first, reachable, pieces[first].start)
  require is_closed_backward(pieces, turn, first, reachable, gaps, pieces[first].start)
  decreases ring.size - at
  claim has_rest(pieces, gaps, ring, at)

  if at < ring.size {
    rest_is_fillable(pieces, turn, first, reachable, gaps, ring, at + 1)
    if total_angle(pieces, ring[at..]) > turn / 2 {
      wide_rest_is_reachable(pieces, turn, first, reachable, ring, at)
    }
  }
}

proof fn halves_have_all_gaps(
  pieces: [Piece],
  turn: Int,
  first: Int,
  reachable: Set<Gap>,
  gaps: Set<Gap>,
  side: Int,
) {
  require is_closed_forward(pieces, turn, first, reachable, side)
  require is_closed_backward(pieces, turn, first, reachable, gaps, side)
  claim has_all_gaps(pieces, turn, first, gaps, side)

  prove every ring: List<Size> {
    if is_wanted(pieces, turn, first, ring) and pieces[first].start == side {
      every at in 1..=ring.size { has_rest(pieces, gaps, ring, at) }
    }
  } by {
    prove every place in 1..=ring.size { has_rest(pieces, gaps, ring, place) } by {
      rest_is_fillable(pieces, turn, first, reachable, gaps, ring, place)
    }
  }
}

proof fn next_piece_fits(
  pieces: [Piece],
  turn: Int,
  first: Int,
  gaps: Set<Gap>,
  partial: Partial,
  ring: List<Size>,
) {
  require is_wanted(pieces, turn, first, ring), is_consistent(pieces, turn, first, partial)
  require has_all_gaps(pieces, turn, first, gaps, pieces[first].start)
  require partial.ring.is_prefix_of(ring), ring != partial.ring, ring.size <= 1 << 48
  claim partial.ring.size < ring.size and first <= ring[partial.ring.size] < pieces.size
  claim partial.gap.after(pieces[ring[partial.ring.size]]) is some(gap) and gaps.has(gap)
  claim (partial.ring + [ring[partial.ring.size]]).is_prefix_of(ring)

  at = partial.ring.size
  starts_with_least(ring, at)  // So the search tries this piece.
  prove has_rest(pieces, gaps, ring, at + 1)
}

proof fn one_rotation_sorts_first(ring: [Size]) {
  require sorts_first(ring)
  claim every shift in 0..ring.size {
    if sorts_first(rotated(ring, shift)) { rotated(ring, shift) == ring }
  } by {
    if shift > 0 { rotations_add(ring, shift, ring.size - shift) }
  }
}

// Of the shifts below `count`, the one whose rotation sorts first.
spec fn best_shift(ring: [Size], count: Int) -> Int {
  decreases count
  claim 0 <= result < max(count, 1)
  claim every shift in 0..count { rotated(ring, result) <= rotated(ring, shift) }

  if count <= 1 { return 0 }
  earlier = best_shift(ring, count - 1)
  if rotated(ring, earlier) <= rotated(ring, count - 1) { earlier } else { count - 1 }
}

proof fn best_shift_sorts_first(ring: [Size]) {
  claim sorts_first(rotated(ring, best_shift(ring, ring.size)))

  best = best_shift(ring, ring.size)
  prove every shift in 0..ring.size {
    rotated(ring, best) <= rotated(rotated(ring, best), shift)
  } by {
    rotations_add(ring, best, shift)
  }
}

proof fn rotation_is_a_ring(pieces: [Piece], turn: Int, ring: [Size], shift: Int) {
  require is_ring(pieces, turn, ring), 0 <= shift < ring.size
  claim is_ring(pieces, turn, rotated(ring, shift))
}

proof fn some_rotation_is_listed(
  pieces: [Piece],
  turn: Int,
  listed: Set<List<Size>>,
  ring: List<Size>,
) {
  require is_ring(pieces, turn, ring), ring.size <= 1 << 48
  require every other: List<Size> {
    if is_ring(pieces, turn, other) and sorts_first(other) { listed.has(other) }
  }

  claim any shift in 0..ring.size { listed.has(rotated(ring, shift)) }

  best = best_shift(ring, ring.size)
  rotation_is_a_ring(pieces, turn, ring, best)
  best_shift_sorts_first(ring)
}
