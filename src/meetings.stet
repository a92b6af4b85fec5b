// Finds the meeting points that a catalog's corners can make.
import ./catalog { Kind }
import ./fraction
import ./ring_count
import ./rings { Piece, Units, total_angle }
import ./rotations { rotated }
import ./shapes { Angle }
import ./sorts { TooManySorts }
import ./tiles { fit_around, total_turns }

part proofs/meetings

// The angles' common denominator is 2^62 or more.
pub type AnglesTooFine {}

// The kinds of corner in whole numbers, with a piece for each. All the searches work on these.
pub type Scale { pub readonly kinds: ProofOnly<List<Kind>>, turn: Units, pieces: List<Piece> }
  claim is_faithful(@pieces, @turn, @kinds)

// Each angle is exactly the same part of a turn as before, and the same sides match.
spec fn is_faithful(pieces: [Piece], turn: Int, kinds: [Kind]) -> Bool {
  opaque
  turn > 0
    and pieces.size == kinds.size
    and every i, kind in kinds {
      pieces[i].angle * kind.wedge.angle.denominator.value()
        == turn * kind.wedge.angle.numerator.value()
    }
    and every i in 0..kinds.size {
      every j in 0..kinds.size {
        (pieces[i].end == pieces[j].start) == (kinds[i].wedge.end == kinds[j].wedge.start)
      }
    }
}

pub fn Scale.new(kinds: [Kind]) -> Scale {
  claim if succeeds { result.kinds == kinds }

  turn = common_denominator(kinds)
  lengths = kinds.map(kind => kind.wedge.start) + kinds.map(kind => kind.wedge.end)
  pieces = kinds.map(kind => Piece {
    angle: in_units(kind.wedge.angle, turn),
    start: lengths.find(kind.wedge.start) else panic("every length is listed"),
    end: lengths.find(kind.wedge.end) else panic("every length is listed"),
  })

  Scale { kinds: proof_only(kinds), turn, pieces }
}

// Returns a scale for other kinds. Each has the wedge of one of these, and `sources` says which.
pub fn Scale.reused_for(self, kinds: [Kind], sources: [Size]) -> Scale {
  proved require have_wedges_of(kinds, @kinds, sources)
  claim result.kinds == kinds

  Scale { kinds: proof_only(kinds), turn: @turn, pieces: sources.map(source => @pieces[source]) }
}

pub spec fn have_wedges_of(kinds: [Kind], originals: [Kind], sources: [Size]) -> Bool {
  sources.size == kinds.size and every i, source in sources {
    0 <= source < originals.size and kinds[i].wedge == originals[source].wedge
  }
}

fn common_denominator(kinds: [Kind]) -> Units {
  claim if succeeds { result > 0 }

  var common: Units = 1
  for kind in kinds {
    denominator = kind.wedge.angle.denominator.to_int() else fail AnglesTooFine {}
    multiple = common.checked_mul(denominator / denominator.gcd(common)) else fail AnglesTooFine {}
    common = Units.of(multiple) else fail AnglesTooFine {}
  }

  common
}

fn in_units(angle: Angle, turn: Units) -> Units {
  claim result * angle.denominator.value() == turn * angle.numerator.value()

  units = fraction.divide_exactly(angle.numerator.mul_int(turn), angle.denominator)
  units.to_int() else panic("an angle is less than a turn")
}

// A sort of meeting point. It stands for all the rings that have these kinds of corner, in any
// order, since counting can't tell those apart. `kinds` is sorted.
pub data Meeting { kinds: List<Size> }

// Corners of these kinds fit around a point, in this order.
pub spec fn is_ring(kinds: [Kind], ring: [Size]) -> Bool {
  opaque
  every kind in ring { 0 <= kind < kinds.size } and fit_around(ring.map(kind => kinds[kind].wedge))
}

// Each meeting's kinds fit around a point, in some order.
pub spec fn are_real(kinds: [Kind], meetings: [Meeting]) -> Bool {
  opaque
  every meeting in meetings {
    any ring: List<Size> { is_ring(kinds, ring) and is_permutation(ring, meeting.kinds) }
  }
}

// Every ring has just the kinds of some meeting.
pub spec fn are_complete(kinds: [Kind], meetings: [Meeting]) -> Bool {
  opaque
  every ring: List<Size> {
    if is_ring(kinds, ring) {
      any meeting in meetings { is_permutation(ring, meeting.kinds) }
    }
  }
}

pub spec fn are_different_sorts(meetings: [Meeting]) -> Bool {
  meetings.all_distinct(meeting => meeting.kinds)
    and every meeting in meetings { meeting.kinds.is_sorted() }
}

// No complete list of the meetings is as short as `limit`.
pub spec fn are_more_than(kinds: [Kind], limit: Int) -> Bool {
  opaque
  every listed: List<Meeting> {
    if are_complete(kinds, listed) { listed.size > limit }
  }
}

// A set with more sorts is refused, and gets no report.
const max_sorts_accepted = 1_000_000

// Those with the fewest corners come first.
pub fn find(scale: Scale) -> List<Meeting> {
  spec kinds = scale.kinds
  claim if fails TooManySorts(_) { are_more_than(kinds, 1_000_000) }
  claim if succeeds { result.size <= 1_000_000 }
  claim if succeeds {
    are_real(kinds, result) and are_complete(kinds, result) and are_different_sorts(result)
  }

  proof scale_keeps_sort_count(scale, max_sorts_accepted)
  found = sorts.find(scale.pieces, scale.turn, max_sorts_accepted)
  proof scale_keeps_rings(scale)
  found
    .map(sort => Meeting { kinds: sort })
    .sorted_by(meeting => (meeting.kinds.size, meeting.kinds[..]))
}

// Returns each ring just once, starting from one of its corners. There can be far more of these
// than there are meetings.
pub fn every_ring(scale: Scale) -> Set<List<Size>> {
  spec kinds = scale.kinds
  claim if succeeds {
    every ring in result { is_ring(kinds, ring) }
  }

  claim if succeeds {
    every ring: List<Size> {
      if is_ring(kinds, ring) {
        any shift in 0..ring.size { result.has(rotated(ring, shift)) }
      }
    }
  }

  claim if succeeds {
    every ring in result {
      every shift in 0..ring.size {
        if result.has(rotated(ring, shift)) { rotated(ring, shift) == ring }
      }
    }
  }

  proof scale_keeps_rings(scale)
  rings.find(scale.pieces, scale.turn)
}

// Every ring is listed, starting from one of its corners.
pub spec fn has_every_ring(kinds: [Kind], listed: [List<Size>]) -> Bool {
  opaque
  every ring: List<Size> {
    if is_ring(kinds, ring) {
      any shift in 0..ring.size { listed.has(rotated(ring, shift)) }
    }
  }
}

// Returns how many rings `every_ring` would find, or fewer if that nears the largest Int.
pub fn count_rings(scale: Scale) -> Int {
  spec kinds = scale.kinds
  claim if succeeds {
    every listed: List<List<Size>> {
      if has_every_ring(kinds, listed) { result <= listed.size }
    }
  }

  proof scale_keeps_rings(scale)
  ring_count.of(scale.pieces, scale.turn)
}
