CORNERS
  kind  turn  sides  corners
  A     3/8   5, 5   octagon.1
  B     1/4   5, 5   square.1

MEETING POINTS (each sort's share of them all, and then its ways, clockwise)
  2A + B (2 x 3/8 + 1/4): share 0 to 1
    octagon.1 octagon.1 square.1
  4B (4 x 1/4): share 0 to 1
    square.1 square.1 square.1 square.1
  Corners can meet in 2 ways.

COUNTING TEST
  shape    share of the tiles
  octagon  0 to 1/2            0.0% to 50.0%
  square   1/2 to 1            50.0% to 100.0%
  No two shapes have a forced ratio.
  For example, these counts balance:
    1  octagon
    1  square
    4  meeting point 2A + B

ORDER
  shape    area     to lay  with spares  in stock  to cut
  octagon  120.711  824     866          0         866
  square   25       824     866          300       566

NOT RULED OUT: the corners can balance. That isn't proof that a tiling exists.
