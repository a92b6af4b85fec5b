CORNERS
  kind  turn        sides  corners
  A     1/6         5, 5   star.1
  B     2/3         5, 5   star.2
  C     1667/10000  5, 5   rhombus.1
  D     3333/10000  5, 5   rhombus.2
  Warning: rhombus has an angle of 0.1667. If you meant 1/6, write it that way.
  Warning: rhombus has an angle of 0.3333. If you meant 1/3, write it that way.

COUNTING TEST
  shape    share of the tiles
  star     0                   0.0%
  rhombus  1                   100.0%
  Useless: no repeating floor can use star. The meeting points can't use up all its corners.
  No two shapes have a forced ratio.
  For example, these counts balance:
    1  rhombus
    1  meeting point 2C + 2D

ORDER
  shape    area     to lay  with spares  in stock  to cut
  star     129.904  0       0            0         0
  rhombus  21.6533  5542    5542         0         5542

NOT RULED OUT: the corners can balance. That isn't proof that a tiling exists.
