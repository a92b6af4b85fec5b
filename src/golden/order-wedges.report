CORNERS
  kind  turn  sides     corners
  A     1/4   5, 8.66   wedge.1
  B     1/6   10, 5     wedge.2
  C     1/12  8.66, 10  wedge.3
  D     1/4   8.66, 5   wedge.1'
  E     1/6   5, 10     wedge.2'
  F     1/12  10, 8.66  wedge.3'
  A corner that ends in ' is on a flipped tile.

COUNTING TEST
  shape  share of the tiles
  wedge  1                   100.0%
  For example, these counts balance:
    6  wedge
    6  wedge, flipped
    3  meeting point 2A + 2D
    2  meeting point 3B + 3E
    1  meeting point 6C + 6F

ORDER
  shape  area     to lay  with spares  in stock  to cut
  wedge  21.6502  462     462          0         462

NOT RULED OUT: the corners can balance. That isn't proof that a tiling exists.
