CORNERS
  kind  turn  sides      corners
  A     1/4   5, 10      ramp.1
  B     1/4   5, 5       ramp.2 ramp.2'
  C     3/8   7.071, 5   ramp.3
  D     1/8   10, 7.071  ramp.4
  E     1/4   10, 5      ramp.1'
  F     3/8   5, 7.071   ramp.3'
  G     1/8   7.071, 10  ramp.4'
  A corner that ends in ' is on a flipped tile.

COUNTING TEST
  shape  share of the tiles
  ramp   1                   100.0%
  For example, these counts balance:
    4  ramp
    4  ramp, flipped
    4  meeting point B + C + F
    1  meeting point 2A + 2E
    2  meeting point A + 2B + E
    1  meeting point 4D + 4G

ORDER
  shape  area     to lay  with spares  in stock  to cut
  ramp   37.4998  267     294          50        244

NOT RULED OUT: the corners can balance. That isn't proof that a tiling exists.
