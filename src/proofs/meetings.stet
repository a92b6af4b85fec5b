// Why working in whole units finds the same rings as working in fractions would.
part of meetings

proof fn scale_keeps_totals(pieces: [Piece], turn: Int, kinds: [Kind], ring: [Size]) {
  require is_faithful(pieces, turn, kinds), every kind in ring { 0 <= kind < kinds.size }
  decreases ring.size
  claim total_angle(pieces, ring) * total_turns(ring.map(kind => kinds[kind].wedge)).denominator
    == turn * total_turns(ring.map(kind => kinds[kind].wedge)).numerator

  if ring.last() is some(last) {
    rest = ring[..ring.size - 1]
    scale_keeps_totals(pieces, turn, kinds, rest)
  }
}

proof fn scale_keeps_rings(scale: Scale) {
  claim every ring: List<Size> {
    is_ring(scale.kinds, ring) == rings.is_ring(scale.pieces, scale.turn, ring)
  } by {
    if every kind in ring { 0 <= kind < scale.kinds.size } {
      scale_keeps_totals(scale.pieces, scale.turn, scale.kinds, ring)
    }
  }
}

proof fn scale_keeps_sort_count(scale: Scale, limit: Int) {
  claim if sorts.are_more_than(scale.pieces, scale.turn, limit) {
    are_more_than(scale.kinds, limit)
  }

  scale_keeps_rings(scale)
  prove every listed: List<Meeting> {
    if are_complete(scale.kinds, listed) {
      sorts.has_every_sort(scale.pieces, scale.turn, listed.map(meeting => meeting.kinds))
    }
  }
}
