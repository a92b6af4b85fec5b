// Counts rings without going through them, so the work doesn't grow with their number.
//
// A sum that would overflow stops at the largest Int instead. So the count is never too high, and
// it's exact up to 2^63 divided by the longest ring's size, which is far more than can be listed.
import ./burnside { Turning }
import ./rings { Gap, Piece, Units, fillable_gaps, is_chain, is_ring, total_angle }
import ./rotations { rotated }

part proofs/ring_count

type Count = Int where it >= 0

// No list can be longer than this.
type ChainSize = Int where 0 < it <= 1 << 48

// A chain of `size` pieces that makes a ring when it's laid `repeats` times over.
data Motif { size: ChainSize, repeats: Int }

// Every ring is listed, starting from one of its pieces.
pub spec fn has_every_ring(pieces: [Piece], turn: Int, listed: [List<Size>]) -> Bool {
  opaque
  every ring: List<Size> {
    if is_ring(pieces, turn, ring) {
      any shift in 0..ring.size { listed.has(rotated(ring, shift)) }
    }
  }
}

// Rotated copies count once.
pub fn of(pieces: [Piece], turn: Units) -> Int {
  claim every listed: List<List<Size>> {
    if has_every_ring(pieces, turn, listed) { result <= listed.size }
  }

  sides = Set.of(pieces.map(piece => piece.start)).keys()
  by_side = sides.map(side => motifs_from(pieces, turn, side))
  prove counts_sides(pieces, turn, sides, by_side)
  whole = by_side.flat_map(motifs => motifs.keys()).filter(motif => motif.repeats == 1)
  sizes = Set.of(whole.map(motif => motif.size)).keys()

  var total: Count = 0
  for done, size in sizes {
    invariant every listed: List<List<Size>> {
      if has_every_ring(pieces, turn, listed) { total <= count_with_sizes(listed, sizes[..done]) }
    }

    count = rings_of_size(by_side, size)
    prove every listed: List<List<Size>> {
      if has_every_ring(pieces, turn, listed) {
        total + count <= count_with_sizes(listed, sizes[..done + 1])
      }
    } by {
      average_is_listed(pieces, turn, sides, by_side, size, count, listed)
      sizes_add_up(listed, sizes[..done], size)
    }

    total = total.saturating_add(count)
  }

  total
}

// By Burnside's lemma, that's the average number of rings that a shift leaves as they were, where
// rotated copies count apart. Those are the rings that repeat a motif whose size divides the shift.
fn rings_of_size(by_side: [Map<Motif, Count>], size: ChainSize) -> Count {
  claim is_within_average(by_side, size, result)

  var unchanged: Count = 0
  spec var used = List<Motif>()
  for shift in 0..size {
    invariant used.size == shift and every earlier, motif in used { motif.suits(size, earlier) }
    invariant unchanged <= used.sum(motif => total_of(by_side, motif))

    period = shift.gcd(size)
    motif = Motif { size: period, repeats: size / period }
    unchanged = unchanged.saturating_add(count_of(by_side, motif))
    spec used += [motif]
  }

  unchanged / size
}

fn count_of(by_side: [Map<Motif, Count>], motif: Motif) -> Count {
  claim result <= total_of(by_side, motif)

  var total: Count = 0
  for done, motifs in by_side {
    invariant total <= total_of(by_side[..done], motif)

    if motifs.get(motif) is some(count) { total = total.saturating_add(count) }
  }

  total
}

// Counts the motifs that start at this side, by growing all their chains a piece at a time.
fn motifs_from(pieces: [Piece], turn: Units, side: Int) -> Map<Motif, Count> {
  claim counts_motifs(pieces, turn, side, result)

  fillable = fillable_gaps(pieces, turn, 0, Gap { angle: 0, side })
  var motifs = Map<Motif, Count>(), chains = Map<Gap, Count>(), size: Size = 0
  chains[Gap { angle: turn, side }] = 1
  while not chains.is_empty() {
    // For each gap, at least that many chains of `size` pieces leave it.
    invariant counts_chains(pieces, turn, side, size, chains)
    invariant counts_motifs(pieces, turn, side, motifs)

    prove every gap: Gap {
      total_before(pieces, chains, gap, pieces.size)
        <= chains_of(pieces, span_to(turn, side, size + 1, gap)).size
    } by {
      longer_chains_exist(pieces, turn, side, size, chains, gap, pieces.size)
    }

    chains = longer_chains(pieces, fillable, chains)
    size += 1
    prove counts_chains(pieces, turn, side, size, chains)
    for gap, count in chains {
      angle: Units = turn - gap.angle
      if gap.side == side and turn % angle == 0 {
        proof quotient_divides(turn, angle)
        motifs[Motif { size, repeats: turn / angle }] = count
      }
    }
  }

  motifs
}

// Takes how many chains leave each gap, and returns the same for chains of one more piece.
fn longer_chains(pieces: [Piece], fillable: Set<Gap>, chains: Map<Gap, Count>) -> Map<Gap, Count> {
  claim every gap, count in result { count <= total_before(pieces, chains, gap, pieces.size) }

  var longer = Map<Gap, Count>()
  for done, piece in pieces {
    invariant every left, total in longer { total <= total_before(pieces, chains, left, done) }

    for gap, count in chains {
      invariant every left, total in longer {
        total <= total_before(pieces, chains, left, done + 1)
      }

      invariant every waiting: Gap {
        if _rest.has(waiting) and waiting.after(piece) is some(left) {
          (longer.get(left) else 0) <= total_before(pieces, chains, left, done)
        }
      }

      if gap.after(piece) is some(left) and fillable.has(left) {
        edit total = longer.get_or_insert(left, 0)
        total = total.saturating_add(count)
      }
    }
  }

  longer
}
