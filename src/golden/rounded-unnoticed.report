CORNERS
  kind  turn        sides  corners
  A     7/40        3, 3   whole.1
  B     13/40       3, 3   whole.2
  C     17/100      4, 4   short.1
  D     33/100      4, 4   short.2
  E     1667/10000  5, 5   padded.1
  F     3333/10000  5, 5   padded.2
  G     1667/10000  6, 6   fraction.1
  H     3333/10000  6, 6   fraction.2

COUNTING TEST
  shape     share of the tiles
  whole     0 to 1              0.0% to 100.0%
  short     0 to 1              0.0% to 100.0%
  padded    0 to 1              0.0% to 100.0%
  fraction  0 to 1              0.0% to 100.0%
  No two shapes have a forced ratio.
  For example, these counts balance:
    1  whole
    1  short
    1  padded
    1  fraction
    1  meeting point 2A + 2B
    1  meeting point 2C + 2D
    1  meeting point 2E + 2F
    1  meeting point 2G + 2H

NOT RULED OUT: the corners can balance. That isn't proof that a tiling exists.
