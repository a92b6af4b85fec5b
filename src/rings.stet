// Finds every way to put pieces around a point. A ring is a list of indexes of pieces, clockwise.
import ./rotations { rotate, rotated, rotations_add }

part proofs/rings

// An angle in whole units. Two of them add up without overflow.
pub type Units = Int where 0 <= it < 1 << 62

// A wedge in whole numbers. `start` and `end` are equal where the lengths are.
pub data Piece { angle: Units, start: Int, end: Int } where angle > 0

pub spec fn total_angle(pieces: [Piece], ring: [Size]) -> Int {
  claim result >= 0

  ring.sum(index => if pieces.get(index) is some(piece) { piece.angle } else { 0 })
}

// Each piece starts at a side as long as the one that the piece before it ends at.
pub spec fn is_chain(pieces: [Piece], ring: [Size]) -> Bool {
  ring.size > 0
    and every i in 0..ring.size { 0 <= ring[i] < pieces.size }
    and every i in 1..ring.size { pieces[ring[i - 1]].end == pieces[ring[i]].start }
}

// The pieces fit around a point, in this order.
pub spec fn is_ring(pieces: [Piece], turn: Int, ring: [Size]) -> Bool {
  is_chain(pieces, ring)
    and pieces[ring[ring.size - 1]].end == pieces[ring[0]].start
    and total_angle(pieces, ring) == turn
}

// Of a ring's rotations, the one that sorts first stands for them all.
spec fn sorts_first(ring: [Size]) -> Bool {
  every shift in 0..ring.size { ring <= rotated(ring, shift) }
}

pub fn find(pieces: [Piece], turn: Units) -> Set<List<Size>> {
  claim every ring in result { is_ring(pieces, turn, ring) }

  // Every meeting is listed, starting from one of its pieces.
  claim every ring: List<Size> {
    if is_ring(pieces, turn, ring) {
      any shift in 0..ring.size { result.has(rotated(ring, shift)) }
    }
  } by {
    some_rotation_is_listed(pieces, turn, result, ring)
  }

  // No rotated copy is listed beside it.
  claim every ring in result {
    every shift in 0..ring.size {
      if result.has(rotated(ring, shift)) { rotated(ring, shift) == ring }
    }
  } by {
    one_rotation_sorts_first(ring)
  }

  find_first_rotations(pieces, turn)
}

fn find_first_rotations(pieces: [Piece], turn: Units) -> Set<List<Size>> {
  claim every ring in result { is_ring(pieces, turn, ring) and sorts_first(ring) }
  claim every ring: List<Size> {
    if is_ring(pieces, turn, ring) and sorts_first(ring) { result.has(ring) }
  }

  var found = Set<List<Size>>()
  for first in 0..pieces.size {
    invariant every ring: List<Size> {
      if is_ring(pieces, turn, ring) and sorts_first(ring) and ring[0] < first { found.has(ring) }
    }

    found.add_all(find_from(pieces, turn, first))
  }

  found
}

// Finds the rings that start with `first`. A ring that sorts first has no lower index than that.
fn find_from(pieces: [Piece], turn: Units, first: Size) -> Set<List<Size>> {
  require first < pieces.size
  claim every ring in result { is_wanted(pieces, turn, first, ring) }
  claim every ring: List<Size> {
    if is_wanted(pieces, turn, first, ring) { result.has(ring) }
  }

  var found = Set<List<Size>>()
  search = search_from(pieces, turn, first) else return found
  var pending: List<Partial> = [search.opening]
  while not pending.is_empty() {
    invariant every partial in pending { is_consistent(pieces, turn, first, partial) }
    invariant every ring: List<Size> {
      if is_wanted(pieces, turn, first, ring) { found.has(ring) or leads_to(pending, ring) }
    }

    partial = pending.remove(pending.size - 1)
    if partial.gap == search.closed and is_first_rotation(partial.ring) { found.add(partial.ring) }
    pending.append(search.extensions(partial))
  }

  found
}

// What's left to fill: an angle, and the side that the next piece has to start at.
pub data Gap { angle: Units, side: Int }

pub data Partial { ring: List<Size>, gap: Gap }

// A search for the rings that start with `first`. It begins at `opening`, and lays a piece at a
// time until the gap is `closed`.
pub type Search {
  pub readonly pieces: [Piece],
  pub readonly turn: Units,
  pub readonly first: Size,
  pub readonly opening: Partial,
  pub readonly closed: Gap,
  fillable: Set<Gap>,
}
  claim @first < @pieces.size and is_consistent(@pieces, @turn, @first, @opening)
  claim @closed == Gap { angle: 0, side: @pieces[@first].start }
  claim has_all_gaps(@pieces, @turn, @first, @fillable, @closed.side)

// Returns none if the first piece alone is more than a turn.
pub fn search_from(pieces: [Piece], turn: Units, first: Size) -> Search? {
  require first < pieces.size
  claim (result is none) == (pieces[first].angle > turn)
  claim if result is some(search) {
    search.pieces == pieces and search.turn == turn and search.first == first
  }

  piece = pieces[first]
  if piece.angle > turn { return none }

  opening = Partial { ring: [first], gap: Gap { angle: turn - piece.angle, side: piece.end } }
  closed = Gap { angle: 0, side: piece.start }
  fillable = fillable_gaps(pieces, turn, first, closed)
  Search { pieces, turn, first, opening, closed, fillable }
}

// Returns each way to lay one more piece and leave a gap that can be filled, last piece first.
pub fn Search.extensions(self, partial: Partial) -> List<Partial> {
  proved require is_consistent(@pieces, @turn, @first, partial)
  claim every longer in result { is_consistent(@pieces, @turn, @first, longer) }
  claim every ring: List<Size> {
    if is_wanted(@pieces, @turn, @first, ring)
        and partial.ring.is_prefix_of(ring)
        and ring != partial.ring {
      leads_to(result, ring)
    }
  } by {
    next_piece_fits(@pieces, @turn, @first, @fillable, partial, ring)
  }

  var found = List<Partial>()
  for index in reverse @first..@pieces.size {
    invariant every tried in index..@pieces.size {
      if partial.gap.after(@pieces[tried]) is some(gap) and @fillable.has(gap) {
        any longer in found { longer.ring == partial.ring + [tried] and longer.gap == gap }
      }
    }

    if partial.gap.after(@pieces[index]) is some(gap) and @fillable.has(gap) {
      found.push(Partial { ring: partial.ring + [index], gap })
    }
  }

  found
}

// Returns the gap that's left once the piece is laid, or none if it doesn't fit.
pub fn Gap.after(self, piece: Piece) -> Gap? {
  if piece.start != @side or piece.angle > @angle { return none }
  Gap { angle: @angle - piece.angle, side: piece.end }
}

// Returns the gaps that some pieces can close, by working backward. Without this, a search among
// thin pieces could spend years in dead ends.
//
// Angles with many digits have hardly any sums in common, so there can be billions of such gaps.
// Nearly all are over half a turn, and of those this keeps just the ones that a ring could get to.
pub fn fillable_gaps(pieces: [Piece], turn: Units, first: Size, closed: Gap) -> Set<Gap> {
  require closed.angle == 0
  claim has_all_gaps(pieces, turn, first, result, closed.side)

  reachable = reachable_wide_gaps(pieces, turn, first, closed.side)
  var fillable = Set.of([closed]), gaps: List<Gap> = [closed], done = 0
  while done < gaps.size {
    invariant every gap in fillable { gaps.has(gap) }

    gap = gaps[done]
    for index in first..pieces.size {
      invariant 0 <= done < gaps.size and gaps[done] == gap and fillable.has(closed)
      invariant every i in 0..done {
        has_wider_gaps(pieces, turn, first, pieces.size, reachable, fillable, gaps[i])
      }

      invariant has_wider_gaps(pieces, turn, first, index, reachable, fillable, gap)

      piece = pieces[index]
      if piece.end != gap.side or gap.angle + piece.angle > turn { continue }
      wider = Gap { angle: gap.angle + piece.angle, side: piece.start }
      if (wider.angle <= turn / 2 or reachable.has(wider)) and not fillable.has(wider) {
        fillable.add(wider)
        gaps.push(wider)
      }
    }

    done += 1
  }

  proof halves_have_all_gaps(pieces, turn, first, reachable, fillable, closed.side)
  fillable
}

// Returns the gaps of over half a turn that some pieces can leave, by working forward from `side`.
fn reachable_wide_gaps(pieces: [Piece], turn: Units, first: Size, side: Int) -> Set<Gap> {
  claim is_closed_forward(pieces, turn, first, result, side)

  whole = Gap { angle: turn, side }
  var reachable = Set.of([whole]), gaps: List<Gap> = [whole], done = 0
  while done < gaps.size {
    invariant every gap in reachable { gaps.has(gap) }

    gap = gaps[done]
    for index in first..pieces.size {
      invariant 0 <= done < gaps.size and gaps[done] == gap and reachable.has(whole)
      invariant every i in 0..done {
        has_narrower_gaps(pieces, turn, first, pieces.size, reachable, gaps[i])
      }

      invariant has_narrower_gaps(pieces, turn, first, index, reachable, gap)

      narrower = gap.after(pieces[index]) else continue
      if narrower.angle > turn / 2 and not reachable.has(narrower) {
        reachable.add(narrower)
        gaps.push(narrower)
      }
    }

    done += 1
  }

  reachable
}

fn is_first_rotation(ring: [Size]) -> Bool {
  claim result == sorts_first(ring)

  for shift in 1..ring.size {
    if rotate(ring, shift) < ring { return false }
  }

  true
}
