// Why the ways of all the rings are every way for tiles to meet, and each just once.
part of ways

spec fn are_picked(kinds: [Kind], ring: [Size], picks: [Size], way: [Corner]) -> Bool {
  are_picks(kinds, ring, picks)
    and way.size == ring.size
    and every place in 0..ring.size { way[place] == kinds[ring[place]].corners[picks[place]] }
}

proof fn picks_are_found_again(kinds: [Kind], ring: [Size], picks: [Size], way: [Corner]) {
  require are_picked(kinds, ring, picks, way),
    every kind in kinds { kind.corners.all_distinct(corner => corner) }
  claim fills(kinds, ring, way) and picks_of(kinds, ring, way) == picks
}
