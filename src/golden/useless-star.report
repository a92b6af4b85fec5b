CORNERS
  kind  turn  sides  corners
  A     1/4   5, 5   square.1 star.1
  B     5/8   5, 5   star.2

MEETING POINTS (each sort's share of them all, and then its ways, clockwise)
  4A (4 x 1/4): share 1
    square.1 square.1 square.1 square.1
    square.1 square.1 square.1 star.1 (in no repeating floor)
    square.1 square.1 star.1 star.1 (in no repeating floor)
    square.1 star.1 square.1 star.1 (in no repeating floor)
    square.1 star.1 star.1 star.1 (in no repeating floor)
    star.1 star.1 star.1 star.1 (in no repeating floor)
  Corners can meet in 6 ways.

COUNTING TEST
  shape   share of the tiles
  square  1                   100.0%
  star    0                   0.0%
  Useless: no repeating floor can use star. No meeting point has star.2.
  No two shapes have a forced ratio.
  For example, these counts balance:
    1  square
    1  meeting point 4A

NOT RULED OUT: the corners can balance. That isn't proof that a tiling exists.
