// Why working in whole units finds the same rings as working in fractions would.
part of meetings

proof fn scale_keeps_totals(scale: Scale, kinds: [Kind], ring: [Size]) {
  require is_faithful(scale, kinds), every kind in ring { 0 <= kind < kinds.size }
  decreases ring.size
  claim total_angle(scale.pieces, ring)
      * total_turns(ring.map(kind => kinds[kind].wedge)).denominator
    == scale.turn * total_turns(ring.map(kind => kinds[kind].wedge)).numerator

  if ring.last() is some(last) {
    rest = ring[..ring.size - 1]
    scale_keeps_totals(scale, kinds, rest)
  }
}

proof fn scale_keeps_rings(scale: Scale, kinds: [Kind], ring: [Size]) {
  require is_faithful(scale, kinds)
  claim is_ring(kinds, ring) == rings.is_ring(scale.pieces, scale.turn, ring)

  if every kind in ring { 0 <= kind < kinds.size } { scale_keeps_totals(scale, kinds, ring) }
}

proof fn scale_keeps_sort_count(scale: Scale, kinds: [Kind], limit: Int) {
  require is_faithful(scale, kinds)
  claim if sorts.are_more_than(scale.pieces, scale.turn, limit) { are_more_than(kinds, limit) }

  prove every ring: List<Size> {
    is_ring(kinds, ring) == rings.is_ring(scale.pieces, scale.turn, ring)
  } by {
    scale_keeps_rings(scale, kinds, ring)
  }

  prove every listed: List<Meeting> {
    if are_complete(kinds, listed) {
      sorts.has_every_sort(scale.pieces, scale.turn, listed.map(meeting => meeting.kinds))
    }
  }
}
