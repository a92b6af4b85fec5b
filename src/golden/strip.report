CORNERS
  kind  turn  sides   corners
  A     1/4   100, 3  strip.1
  B     1/4   1, 100  strip.2
  C     1/4   100, 1  strip.3
  D     1/4   3, 100  strip.4
  Warning: strip misses closing by more than a tenth of its shortest side. Check its lengths.

COUNTING TEST
  shape  share of the tiles
  strip  1                   100.0%
  For example, these counts balance:
    2  strip
    1  meeting point 2A + 2D
    1  meeting point 2B + 2C

NOT RULED OUT: the corners can balance. That isn't proof that a tiling exists.
