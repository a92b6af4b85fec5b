CORNERS
  kind  turn  sides  corners
  A     1/4   5, 5   cross.1
  B     3/8   5, 5   cross.2 cross.4
  C     3/4   5, 5   cross.3

MEETING POINTS (each sort's share of them all, and then its ways, clockwise)
  A + C (1/4 + 3/4): in no repeating floor
    cross.1 cross.3
  A + 2B (1/4 + 2 x 3/8): in no repeating floor
    cross.1 cross.2 cross.2
    cross.1 cross.2 cross.4
    cross.1 cross.4 cross.2
    cross.1 cross.4 cross.4
  4A (4 x 1/4): in no repeating floor
    cross.1 cross.1 cross.1 cross.1
  Corners can meet in 6 ways.

COUNTING TEST
  Give each kind of corner a score: A = -2, B = 1, C = 2.
  Every tile then totals more than 0, but no meeting point does.
  So the meeting points can never use up the tiles' corners.

RULED OUT: these shapes can't cover a floor edge to edge.
