CORNERS
  kind  turn  sides  corners
  A     1/4   5, 5   square.1
  B     1/3   5, 5   hexagon.1
  C     5/12  5, 5   dodecagon.1

COUNTING TEST
  shape      share of the tiles
  square     0 to 1              0.0% to 100.0%
  hexagon    0 to 1              0.0% to 100.0%
  dodecagon  0 to 1/6            0.0% to 16.7%
  No two shapes have a forced ratio.
  For example, these counts balance:
    4   square
    3   hexagon
    1   dodecagon
    12  meeting point A + B + C
    2   meeting point 3B
    1   meeting point 4A

ORDER
  shape      area     to lay  with spares  in stock  to cut
  square     25       310     310          0         310
  hexagon    64.9519  207     207          0         207
  dodecagon  279.904  104     104          0         104

NOT RULED OUT: the corners can balance. That isn't proof that a tiling exists.
