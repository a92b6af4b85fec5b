// The half of Burnside's lemma that keeps a count of rings from being too high. Nothing here runs.
import ./rotations { combined, rotated, rotations_add }

pub spec data Turning { ring: List<Size>, shift: Int }

// Take different turnings that leave their rings as they were. A list that has some rotation of
// each of those rings needs an entry for every `size` of them.
pub proof fn bound(turnings: [Turning], listed: [List<Size>], size: Int) {
  require size > 0, turnings.all_distinct(turning => turning)
  require every turning in turnings { is_covered(listed, size, turning) }
  claim turnings.size <= listed.size * size

  prove every a in turnings {
    every b in turnings {
      if filed(listed, a) == filed(listed, b) { a == b }
    }
  } by {
    filed_apart(listed, size, a, b)
  }

  pigeonhole(turnings, turning => filed(listed, turning), every_turning(listed, size))
}

pub spec fn is_covered(listed: [List<Size>], size: Int, turning: Turning) -> Bool {
  turning.ring.size == size
    and 0 <= turning.shift < size
    and rotated(turning.ring, turning.shift) == turning.ring
    and any shift in 0..size { listed.has(rotated(turning.ring, shift)) }
}

// Each listed ring, with each shift below `count`.
spec fn every_turning(listed: [List<Size>], count: Int) -> [Turning] {
  decreases count
  claim result.size == listed.size * max(count, 0)
  claim every ring in listed {
    every shift in 0..count { result.has(Turning { ring, shift }) }
  }

  if count <= 0 { return [] }
  every_turning(listed, count - 1) + listed.map(ring => Turning { ring, shift: count - 1 })
}

// A shift below `count` that takes the ring to a listed one, if any does.
spec fn listed_shift(listed: [List<Size>], ring: [Size], count: Int) -> Int {
  decreases count
  claim 0 <= result < max(count, 1)
  claim if any shift in 0..count { listed.has(rotated(ring, shift)) } {
    listed.has(rotated(ring, result))
  }

  if count <= 1 { return 0 }
  if listed.has(rotated(ring, count - 1)) {
    count - 1
  } else {
    listed_shift(listed, ring, count - 1)
  }
}

// The ring's entry in the list, with the whole shift that gets there by way of this turning.
spec fn filed(listed: [List<Size>], turning: Turning) -> Turning {
  size = turning.ring.size
  further = listed_shift(listed, turning.ring, size)
  Turning { ring: rotated(turning.ring, further), shift: combined(size, turning.shift, further) }
}

proof fn filed_apart(listed: [List<Size>], size: Int, a: Turning, b: Turning) {
  require is_covered(listed, size, a), is_covered(listed, size, b)
  require filed(listed, a) == filed(listed, b)
  claim a == b

  rotations_add(a.ring, a.shift, listed_shift(listed, a.ring, size))
  rotations_add(b.ring, b.shift, listed_shift(listed, b.ring, size))
}
