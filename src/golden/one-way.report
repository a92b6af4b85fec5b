CORNERS
  kind  turn  sides  corners
  A     2/5   5, 5   decagon.1
  B     3/10  5, 5   pentagon.1

MEETING POINTS (each sort's share of them all, and then its ways, clockwise)
  A + 2B (2/5 + 2 x 3/10): share 1
    decagon.1 pentagon.1 pentagon.1
  Corners can meet in 1 way.

COUNTING TEST
  shape     share of the tiles
  decagon   1/5                 20.0%
  pentagon  4/5                 80.0%
  Forced ratio: decagon : pentagon = 1 : 4
  For example, these counts balance:
    1   decagon
    4   pentagon
    10  meeting point A + 2B

NOT RULED OUT: the corners can balance. That isn't proof that a tiling exists.
