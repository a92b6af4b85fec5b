// Finds the meeting points that a catalog's corners can make.
import ./catalog { Corner, Kind }
import ./fraction
import ./rings { Piece, Units }
import ./shapes { Angle }

// The angles' common denominator is 2^62 or more.
pub type AnglesTooFine {}

// The kinds of corner in whole numbers, with a piece for each.
pub data Scale { turn: Units, pieces: List<Piece> }

// Each angle is exactly the same part of a turn as before, and the same sides match.
pub spec fn is_faithful(scale: Scale, kinds: [Kind]) -> Bool {
  scale.turn > 0
    and scale.pieces.size == kinds.size
    and every i, kind in kinds {
      scale.pieces[i].angle * kind.wedge.angle.denominator.value()
        == scale.turn * kind.wedge.angle.numerator.value()
    }
    and every i in 0..kinds.size {
      every j in 0..kinds.size {
        (scale.pieces[i].end == scale.pieces[j].start)
          == (kinds[i].wedge.end == kinds[j].wedge.start)
      }
    }
}

pub fn Scale.new(kinds: [Kind]) -> Scale {
  claim if succeeds { is_faithful(result, kinds) }

  turn = common_denominator(kinds)
  lengths = kinds.map(kind => kind.wedge.start) + kinds.map(kind => kind.wedge.end)
  pieces = kinds.map(kind => Piece {
    angle: in_units(kind.wedge.angle, turn),
    start: lengths.find(kind.wedge.start) else panic("every length is listed"),
    end: lengths.find(kind.wedge.end) else panic("every length is listed"),
  })

  Scale { turn, pieces }
}

fn common_denominator(kinds: [Kind]) -> Units {
  claim if succeeds { result > 0 }

  var common: Units = 1
  for kind in kinds {
    denominator = kind.wedge.angle.denominator.to_int() else fail AnglesTooFine {}
    multiple = common.checked_mul(denominator / denominator.gcd(common)) else fail AnglesTooFine {}
    common = Units.of(multiple) else fail AnglesTooFine {}
  }

  common
}

fn in_units(angle: Angle, turn: Units) -> Units {
  claim result * angle.denominator.value() == turn * angle.numerator.value()

  units = fraction.divide_exactly(angle.numerator.mul_int(turn), angle.denominator)
  units.to_int() else panic("an angle is less than a turn")
}

// The meeting points that use the same kinds of corner, which counting can't tell apart. `kinds` is
// sorted, and each ring is an order that they can go in.
pub data Meeting { kinds: List<Size>, orders: List<List<Size>> }

// Those with the fewest corners come first.
pub fn find(scale: Scale) -> List<Meeting> { group(rings.find(scale.pieces, scale.turn).keys()) }

fn group(found: [List<Size>]) -> List<Meeting> {
  // No ring is added or lost.
  claim every meeting in result {
    every ring in meeting.orders { found.has(ring) and is_permutation(ring, meeting.kinds) }
  }

  claim every ring in found {
    any meeting in result { meeting.orders.has(ring) }
  }

  groups = found.group_by(ring => ring.sorted())
  unsorted = groups.entry_list().map(entry => Meeting { kinds: entry.key, orders: entry.value })
  unsorted.sorted_by(meeting => (meeting.kinds.size, meeting.kinds[..]))
}

// Visits each way to give every place in a ring a corner of its kind. There can be too many to
// keep.
pub fn each_way<E>(kinds: [Kind], ring: [Size], visit: fn([Corner]) fails E) {
  // Only a shift that leaves the kinds in place can turn one of this ring's ways into another.
  symmetries = List
    .filled_by(ring.size, shift => shift)
    .filter(shift => shift > 0 and rings.rotate(ring, shift) == ring)
  var picks = List<Size>.filled(ring.size, 0)
  loop {
    if symmetries.all(shift => picks <= rings.rotate(picks, shift)) {
      visit(List.filled_by(ring.size, place => kinds[ring[place]].corners[picks[place]]))
    }

    // Count up as an odometer does.
    var place = ring.size
    while place > 0 and picks[place - 1] + 1 == kinds[ring[place - 1]].corners.size {
      place -= 1
      picks[place] = 0
    }

    if place == 0 { return }
    picks[place - 1] += 1
  }
}
