// Why the count is never too high. Each number that goes into it is at most the size of a list of
// different chains or rings, which only the proof builds.
part of ring_count

// The chain goes from one side to the other. An empty one stays where it is.
spec fn runs(pieces: [Piece], chain: [Size], from: Int, to: Int) -> Bool {
  if chain.size == 0 { return from == to }
  is_chain(pieces, chain)
    and pieces[chain[0]].start == from
    and pieces[chain[chain.size - 1]].end == to
}

// What some chains have in common.
spec data Span { from: Int, to: Int, size: Int, angle: Int }

spec fn Span.without(self, last: Piece) -> Span {
  Span { from: @from, to: last.start, size: @size - 1, angle: @angle - last.angle }
}

spec fn Span.fits(self, pieces: [Piece], chain: [Size]) -> Bool {
  runs(pieces, chain, @from, @to) and chain.size == @size and total_angle(pieces, chain) == @angle
}

// The span's chains whose last piece is one of the first `count`.
spec fn chains_ending(pieces: [Piece], span: Span, count: Int) -> [List<Size>] {
  decreases (span.size, count)

  if span.size == 0 and span.angle == 0 and span.from == span.to { return [[]] }
  if span.size <= 0 or count <= 0 or count > pieces.size { return [] }

  earlier = chains_ending(pieces, span, count - 1)
  if pieces[count - 1].end != span.to { return earlier }
  shorter = chains_ending(pieces, span.without(pieces[count - 1]), pieces.size)
  earlier + shorter.map(chain => chain + [count - 1])
}

spec fn chains_of(pieces: [Piece], span: Span) -> [List<Size>] {
  chains_ending(pieces, span, pieces.size)
}

proof fn chains_are_real(pieces: [Piece], span: Span, count: Int) {
  decreases (span.size, count)
  claim every chain in chains_ending(pieces, span, count) {
    span.fits(pieces, chain) and (chain.size == 0 or chain[chain.size - 1] < count)
  }

  claim chains_ending(pieces, span, count).all_distinct(chain => chain)

  if span.size > 0 and 0 < count <= pieces.size {
    last = pieces[count - 1]
    chains_are_real(pieces, span, count - 1)
    if last.end == span.to {
      chains_are_real(pieces, span.without(last), pieces.size)
      shorter = chains_of(pieces, span.without(last))
      prove every chain in shorter { span.fits(pieces, chain + [count - 1]) }
    }
  }
}

// How many of the chains the piece would take to this gap.
spec fn count_before(chains: Map<Gap, Count>, gap: Gap, piece: Piece) -> Int {
  claim result >= 0

  if piece.end != gap.side or gap.angle + piece.angle >= 1 << 62 { return 0 }
  chains.get(Gap { angle: gap.angle + piece.angle, side: piece.start }) else 0
}

// The same, for any of the first `count` pieces.
spec fn total_before(pieces: [Piece], chains: Map<Gap, Count>, gap: Gap, count: Int) -> Int {
  decreases count
  claim result >= 0

  if count <= 0 or count > pieces.size { return 0 }
  total_before(pieces, chains, gap, count - 1) + count_before(chains, gap, pieces[count - 1])
}

spec fn span_to(turn: Int, side: Int, size: Int, gap: Gap) -> Span {
  Span { from: side, to: gap.side, size, angle: turn - gap.angle }
}

spec fn counts_chains(
  pieces: [Piece],
  turn: Int,
  side: Int,
  size: Int,
  chains: Map<Gap, Count>,
) -> Bool {
  every gap, count in chains {
    count <= chains_of(pieces, span_to(turn, side, size, gap)).size
  }
}

proof fn longer_chains_exist(
  pieces: [Piece],
  turn: Int,
  side: Int,
  size: Int,
  chains: Map<Gap, Count>,
  gap: Gap,
  count: Int,
) {
  require counts_chains(pieces, turn, side, size, chains), size >= 0, 0 <= count <= pieces.size
  decreases count
  claim total_before(pieces, chains, gap, count)
    <= chains_ending(pieces, span_to(turn, side, size + 1, gap), count).size

  if count > 0 {
    longer_chains_exist(pieces, turn, side, size, chains, gap, count - 1)
  }
}

spec fn repeated(chain: [Size], times: Int) -> [Size] {
  decreases times
  claim result.size == max(times, 0) * chain.size

  if times <= 0 { [] } else { chain + repeated(chain, times - 1) }
}

proof fn repeats_add(chain: [Size], a: Int, b: Int) {
  require a >= 0, b >= 0
  decreases a
  claim repeated(chain, a) + repeated(chain, b) == repeated(chain, a + b)

  if a > 0 { repeats_add(chain, a - 1, b) }
}

proof fn repeats_run(pieces: [Piece], chain: [Size], side: Int, times: Int) {
  require runs(pieces, chain, side, side), times >= 0
  decreases times
  claim runs(pieces, repeated(chain, times), side, side)
  claim total_angle(pieces, repeated(chain, times)) == times * total_angle(pieces, chain)

  if times > 0 { repeats_run(pieces, chain, side, times - 1) }
}

proof fn shift_keeps_repeats(chain: [Size], times: Int, moved: Int) {
  require 0 <= moved <= times
  claim rotated(repeated(chain, times), moved * chain.size) == repeated(chain, times)

  repeats_add(chain, moved, times - moved)
  repeats_add(chain, times - moved, moved)
}

// The rings that start at this side, and repeat such a motif.
spec fn rings_from(pieces: [Piece], turn: Int, side: Int, motif: Motif) -> [List<Size>] {
  if motif.repeats <= 0 or turn % motif.repeats != 0 { return [] }
  chains_of(pieces, Span { from: side, to: side, size: motif.size, angle: turn / motif.repeats })
    .map(chain => repeated(chain, motif.repeats))
}

spec fn counts_motifs(pieces: [Piece], turn: Int, side: Int, motifs: Map<Motif, Count>) -> Bool {
  every motif, count in motifs { count <= rings_from(pieces, turn, side, motif).size }
}

proof fn quotient_divides(turn: Int, angle: Int) {
  require 0 < angle <= turn, turn % angle == 0
  claim turn / angle > 0 and turn % (turn / angle) == 0 and turn / (turn / angle) == angle
}

// In a ring of this size, the shift moves a whole number of such motifs.
spec fn Motif.suits(self, size: Int, shift: Int) -> Bool {
  0 <= shift < size and @size > 0 and @size * @repeats == size and shift % @size == 0
}

spec fn is_unchanged(pieces: [Piece], turn: Int, size: Int, shift: Int, ring: [Size]) -> Bool {
  opaque
  is_ring(pieces, turn, ring) and ring.size == size and rotated(ring, shift) == ring
}

proof fn motif_makes_ring(
  pieces: [Piece],
  turn: Int,
  side: Int,
  motif: Motif,
  size: Int,
  shift: Int,
  chain: [Size],
) {
  require motif.suits(size, shift), runs(pieces, chain, side, side), chain.size == motif.size
  require motif.repeats * total_angle(pieces, chain) == turn
  claim is_unchanged(pieces, turn, size, shift, repeated(chain, motif.repeats))
  claim starts_at(pieces, repeated(chain, motif.repeats)) == side
  claim chain.is_prefix_of(repeated(chain, motif.repeats))

  repeats_run(pieces, chain, side, motif.repeats)
  shift_keeps_repeats(chain, motif.repeats, shift / motif.size)
}

spec fn starts_at(pieces: [Piece], ring: [Size]) -> Int? { pieces.get(try ring.first())?.start }

proof fn rings_from_are_real(
  pieces: [Piece],
  turn: Int,
  side: Int,
  motif: Motif,
  size: Int,
  shift: Int,
) {
  require motif.suits(size, shift)
  claim every ring in rings_from(pieces, turn, side, motif) {
    is_unchanged(pieces, turn, size, shift, ring) and starts_at(pieces, ring) == side
  }

  claim rings_from(pieces, turn, side, motif).all_distinct(ring => ring)

  if motif.repeats > 0 and turn % motif.repeats == 0 {
    span = Span { from: side, to: side, size: motif.size, angle: turn / motif.repeats }
    chains_are_real(pieces, span, pieces.size)
    prove every chain in chains_of(pieces, span) {
      is_unchanged(pieces, turn, size, shift, repeated(chain, motif.repeats))
        and starts_at(pieces, repeated(chain, motif.repeats)) == side
        and chain.is_prefix_of(repeated(chain, motif.repeats))
    } by {
      motif_makes_ring(pieces, turn, side, motif, size, shift, chain)
    }
  }
}

// The same, from any of these sides.
spec fn rings_of(pieces: [Piece], turn: Int, sides: [Int], motif: Motif) -> [List<Size>] {
  last = sides.last() else return []
  rings_of(pieces, turn, sides[..sides.size - 1], motif) + rings_from(pieces, turn, last, motif)
}

spec fn counts_sides(
  pieces: [Piece],
  turn: Int,
  sides: [Int],
  by_side: [Map<Motif, Count>],
) -> Bool {
  sides.all_distinct(side => side)
    and by_side.size == sides.size
    and every i, side in sides { counts_motifs(pieces, turn, side, by_side[i]) }
}

spec fn total_of(by_side: [Map<Motif, Count>], motif: Motif) -> Int {
  by_side.sum(motifs => motifs.get(motif) else 0)
}

proof fn rings_are_real(
  pieces: [Piece],
  turn: Int,
  sides: [Int],
  by_side: [Map<Motif, Count>],
  motif: Motif,
  size: Int,
  shift: Int,
) {
  require counts_sides(pieces, turn, sides, by_side), motif.suits(size, shift)
  decreases sides.size
  claim every ring in rings_of(pieces, turn, sides, motif) {
    is_unchanged(pieces, turn, size, shift, ring)
      and starts_at(pieces, ring) is some(side)
      and sides.has(side)
  }

  claim rings_of(pieces, turn, sides, motif).all_distinct(ring => ring)
  claim total_of(by_side, motif) <= rings_of(pieces, turn, sides, motif).size

  if sides.size > 0 {
    last = sides.size - 1
    rings_are_real(pieces, turn, sides[..last], by_side[..last], motif, size, shift)
    rings_from_are_real(pieces, turn, sides[last], motif, size, shift)
  }
}

// Takes a motif for each shift, and pairs the shift with each ring that repeats its motif.
spec fn turnings_of(pieces: [Piece], turn: Int, sides: [Int], motifs: [Motif]) -> [Turning] {
  last = motifs.last() else return []
  shift = motifs.size - 1
  turnings_of(pieces, turn, sides, motifs[..shift])
    + rings_of(pieces, turn, sides, last).map(ring => Turning { ring, shift })
}

proof fn turnings_are_real(
  pieces: [Piece],
  turn: Int,
  sides: [Int],
  by_side: [Map<Motif, Count>],
  motifs: [Motif],
  size: Int,
) {
  require counts_sides(pieces, turn, sides, by_side)
  require every shift, motif in motifs { motif.suits(size, shift) }
  decreases motifs.size
  claim every turning in turnings_of(pieces, turn, sides, motifs) {
    0 <= turning.shift < motifs.size
      and is_unchanged(pieces, turn, size, turning.shift, turning.ring)
  }

  claim turnings_of(pieces, turn, sides, motifs).all_distinct(turning => turning)
  claim motifs.sum(motif => total_of(by_side, motif))
    <= turnings_of(pieces, turn, sides, motifs).size

  if motifs.size > 0 {
    shift = motifs.size - 1
    turnings_are_real(pieces, turn, sides, by_side, motifs[..shift], size)
    rings_are_real(pieces, turn, sides, by_side, motifs[shift], size, shift)
  }
}

// With some motif for each shift, the count is at most the average of their totals.
spec fn is_within_average(by_side: [Map<Motif, Count>], size: Int, count: Int) -> Bool {
  any motifs: List<Motif> {
    motifs.size == size
      and every shift, motif in motifs { motif.suits(size, shift) }
      and count * size <= motifs.sum(motif => total_of(by_side, motif))
  }
}

proof fn average_is_listed(
  pieces: [Piece],
  turn: Int,
  sides: [Int],
  by_side: [Map<Motif, Count>],
  size: Int,
  count: Int,
  listed: [List<Size>],
) {
  require counts_sides(pieces, turn, sides, by_side), has_every_ring(pieces, turn, listed)
  require 0 < size <= 1 << 48, is_within_average(by_side, size, count)
  claim count <= listed.count(ring => ring.size == size)

  of_size = listed.filter(ring => ring.size == size)
  prove every motifs: List<Motif> {
    if motifs.size == size and every shift, motif in motifs { motif.suits(size, shift) } {
      motifs.sum(motif => total_of(by_side, motif)) <= of_size.size * size
    }
  } by {
    turnings_are_real(pieces, turn, sides, by_side, motifs, size)
    burnside.bound(turnings_of(pieces, turn, sides, motifs), of_size, size)
  }
}

spec fn count_with_sizes(listed: [List<Size>], sizes: [Int]) -> Int {
  claim 0 <= result <= listed.size

  listed.count(ring => sizes.has(ring.size))
}

proof fn sizes_add_up(listed: [List<Size>], sizes: [Int], size: Int) {
  require not sizes.has(size)
  claim count_with_sizes(listed, sizes + [size])
    == count_with_sizes(listed, sizes) + listed.count(ring => ring.size == size)
}
