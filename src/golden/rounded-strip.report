CORNERS
  kind  turn     sides     corners
  A     167/500  100, 2    strip.1
  B     83/500   1, 100    strip.2
  C     167/500  100.1, 1  strip.3
  D     83/500   2, 100.1  strip.4
  Warning: sides 100 and 100.1 don't match. If they should, write them alike.
  Warning: strip misses closing by more than a tenth of its shortest side. Check its lengths.
  Warning: strip has an angle of 0.334. If you meant 1/3, write it that way.
  Warning: strip has an angle of 0.166. If you meant 1/6, write it that way.

MEETING POINTS (each sort's share of them all, and then its ways, clockwise)
  A + B + C + D (167/500 + 83/500 + 167/500 + 83/500): share 1
    strip.1 strip.4 strip.3 strip.2
  Corners can meet in 1 way.

COUNTING TEST
  shape  share of the tiles
  strip  1                   100.0%
  For example, these counts balance:
    1  strip
    1  meeting point A + B + C + D

NOT RULED OUT: the corners can balance. That isn't proof that a tiling exists.
