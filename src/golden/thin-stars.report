CORNERS
  kind  turn   sides  corners
  A     1/32   1, 1   red.1 green.1
  B     61/96  1, 1   red.2 green.2

MEETING POINTS (each sort's share of them all, and then its ways, clockwise)
  32A (32 x 1/32): in no repeating floor
  Corners can meet in more than 1,000,000 ways, so the ways aren't listed.

COUNTING TEST
  No meeting point has red.2.
  No meeting point has green.2.

RULED OUT: these shapes can't cover a floor edge to edge.
