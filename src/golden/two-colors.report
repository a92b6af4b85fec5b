CORNERS
  kind  turn   sides  corners
  A     1/25   1, 1   blue.1 white.1
  B     23/50  1, 1   blue.2 white.2

MEETING POINTS (each sort's share of them all, and then its ways, clockwise)
  2A + 2B (2 x 1/25 + 2 x 23/50): share 1
  25A (25 x 1/25): in no repeating floor
  Corners can meet in more than 1,000,000 ways, so the ways aren't listed.

COUNTING TEST
  shape  share of the tiles
  blue   0 to 1              0.0% to 100.0%
  white  0 to 1              0.0% to 100.0%
  No two shapes have a forced ratio.
  For example, these counts balance:
    1  blue
    1  white
    2  meeting point 2A + 2B

NOT RULED OUT: the corners can balance. That isn't proof that a tiling exists.
