CORNERS
  kind  turn  sides  corners
  A     1/6   5, 5   diamond.1
  B     1/3   5, 5   diamond.2

COUNTING TEST
  shape    share of the tiles
  diamond  1                   100.0%
  For example, these counts balance:
    3  diamond
    2  meeting point 3B
    1  meeting point 6A

ORDER
  No order: no repeating floor has just the points seen.

NOT RULED OUT: the corners can balance. That isn't proof that a tiling exists.
