CORNERS
  kind  turn  sides    corners
  A     1/4   20, 2.2  band.1
  B     1/4   2, 20    band.2
  C     1/4   20, 2    band.3
  D     1/4   2.2, 20  band.4

COUNTING TEST
  shape  share of the tiles
  band   1                   100.0%
  For example, these counts balance:
    2  band
    1  meeting point 2A + 2D
    1  meeting point 2B + 2C

NOT RULED OUT: the corners can balance. That isn't proof that a tiling exists.
