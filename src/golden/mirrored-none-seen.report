CORNERS
  kind  turn  sides  corners
  A     3/8   5, 5   octagon.1
  B     1/4   5, 5   square.1

COUNTING TEST
  shape    share of the tiles
  octagon  0 to 1/2            0.0% to 50.0%
  square   1/2 to 1            50.0% to 100.0%
  No two shapes have a forced ratio.
  For example, these counts balance:
    1  octagon
    1  square
    4  meeting point 2A + B

ORDER
  shape    area     to lay       with spares  in stock  to cut
  octagon  120.711  0 to 824     0 to 824     0         0 to 824
  square   25       824 to 4800  824 to 4800  0         824 to 4800

NOT RULED OUT: the corners can balance. That isn't proof that a tiling exists.
