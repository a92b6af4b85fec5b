// Counts rings without going through them, so the work doesn't grow with their number.
//
// A sum that would overflow stops at the largest Int instead. So the count is never too high, and
// it's exact up to 2^63 divided by the longest ring's size, which is far more than can be listed.
import ./rings { Gap, Piece, Units, fillable_gaps }

// A chain of `size` pieces that makes a ring when it's laid `repeats` times over.
data Motif { size: Size, repeats: Int }

// Rotated copies count once.
pub fn of(pieces: [Piece], turn: Units) -> Int {
  sides = Set.of(pieces.map(piece => piece.start)).keys()
  by_side = sides.map(side => motifs_from(pieces, turn, side))
  whole = by_side.flat_map(motifs => motifs.keys()).filter(motif => motif.repeats == 1)
  sizes = Set.of(whole.map(motif => motif.size)).keys()

  var total = 0
  for size in sizes { total = total.saturating_add(rings_of_size(by_side, size)) }
  total
}

// By Burnside's lemma, that's the average number of rings that a shift leaves as they were, where
// rotated copies count apart. Those are the rings that repeat a motif whose size divides the shift.
fn rings_of_size(by_side: [Map<Motif, Int>], size: Size) -> Int {
  var unchanged = 0
  for shift in 0..size {
    period = shift.gcd(size)
    motif = Motif { size: period, repeats: size / period }
    for motifs in by_side {
      if motifs.get(motif) is some(count) { unchanged = unchanged.saturating_add(count) }
    }
  }

  unchanged / size
}

// Counts the motifs that start at this side, by growing all their chains a piece at a time.
fn motifs_from(pieces: [Piece], turn: Units, side: Int) -> Map<Motif, Int> {
  fillable = fillable_gaps(pieces, turn, 0, Gap { angle: 0, side })
  var motifs = Map<Motif, Int>(), size: Size = 0
  var chains = Map.of_pairs([(Gap { angle: turn, side }, 1)])
  while not chains.is_empty() {
    chains = longer_chains(pieces, fillable, chains)
    size += 1
    for gap, count in chains {
      angle = turn - gap.angle
      if gap.side == side and turn % angle == 0 {
        motifs[Motif { size, repeats: turn / angle }] = count
      }
    }
  }

  motifs
}

// Takes how many chains leave each gap, and returns the same for chains of one more piece.
fn longer_chains(pieces: [Piece], fillable: Set<Gap>, chains: Map<Gap, Int>) -> Map<Gap, Int> {
  var longer = Map<Gap, Int>()
  for piece in pieces {
    for gap, count in chains {
      if gap.after(piece) is some(left) and fillable.has(left) {
        edit total = longer.get_or_insert(left, 0)
        total = total.saturating_add(count)
      }
    }
  }

  longer
}
