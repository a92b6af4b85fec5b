CORNERS
  kind  turn  sides  corners
  A     1/4   5, 5   star.1 cross.1
  B     5/8   5, 5   star.2
  C     3/8   5, 5   cross.2 cross.4
  D     3/4   5, 5   cross.3
  E     3/10  5, 5   pentagon.1

MEETING POINTS (each sort's share of them all, and then its ways, clockwise)
  A + D (1/4 + 3/4): share 2/7 to 3/7
    star.1 cross.3
    cross.1 cross.3
  B + C (5/8 + 3/8): share 2/7 to 4/7
    star.2 cross.2
    star.2 cross.4
  A + 2C (1/4 + 2 x 3/8): share 0 to 2/7
    star.1 cross.2 cross.2
    star.1 cross.2 cross.4
    star.1 cross.4 cross.2
    star.1 cross.4 cross.4
    cross.1 cross.2 cross.2
    cross.1 cross.2 cross.4
    cross.1 cross.4 cross.2
    cross.1 cross.4 cross.4
  4A (4 x 1/4): share 0 to 1/7
    star.1 star.1 star.1 star.1
    star.1 star.1 star.1 cross.1
    star.1 star.1 cross.1 cross.1
    star.1 cross.1 star.1 cross.1
    star.1 cross.1 cross.1 cross.1
    cross.1 cross.1 cross.1 cross.1
  Corners can meet in 18 ways.

COUNTING TEST
  shape     share of the tiles
  star      1/4 to 1/2          25.0% to 50.0%
  cross     1/2 to 3/4          50.0% to 75.0%
  pentagon  0                   0.0%
  Useless: no repeating floor can use pentagon. No meeting point has pentagon.1.
  No two shapes have a forced ratio.
  For example, these counts balance:
    1  star
    1  cross
    4  meeting point A + D
    8  meeting point B + C
    2  meeting point 4A

ORDER
  shape     area     to lay  with spares  in stock  to cut
  star      341.421  206     206          0         206
  cross     241.421  206     206          0         206
  pentagon  43.0119  0       0            0         0

NOT RULED OUT: the corners can balance. That isn't proof that a tiling exists.
