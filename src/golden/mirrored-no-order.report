CORNERS
  kind  turn  sides  corners
  A     1/4   5, 5   star.1 cross.1
  B     5/8   5, 5   star.2
  C     3/8   5, 5   cross.2 cross.4
  D     3/4   5, 5   cross.3

COUNTING TEST
  shape  share of the tiles
  star   1/4 to 1/2          25.0% to 50.0%
  cross  1/2 to 3/4          50.0% to 75.0%
  No two shapes have a forced ratio.
  For example, these counts balance:
    1  star
    1  cross
    4  meeting point A + D
    8  meeting point B + C
    2  meeting point 4A

ORDER
  No order: no repeating floor has just the points seen.
  No seen point has cross.1.

NOT RULED OUT: the corners can balance. That isn't proof that a tiling exists.
