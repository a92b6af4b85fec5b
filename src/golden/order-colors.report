CORNERS
  kind  turn  sides     corners
  A     1/4   0.1, 0.1  black.1 white.1 green.1

COUNTING TEST
  shape  share of the tiles
  black  0 to 1              0.0% to 100.0%
  white  0 to 1              0.0% to 100.0%
  green  0 to 1              0.0% to 100.0%
  No two shapes have a forced ratio.
  For example, these counts balance:
    1  black
    1  white
    1  green
    3  meeting point 4A

ORDER
  shape  area  to lay  with spares  in stock  to cut
  black  0.01  300     330          0         330
  white  0.01  900     990          1000      0
  green  0.01  0       0            0         0

NOT RULED OUT: the corners can balance. That isn't proof that a tiling exists.
