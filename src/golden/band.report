CORNERS
  kind  turn  sides      corners
  A     1/4   20, 2.4    band.1
  B     1/4   2, 20      band.2
  C     1/4   20.1, 2    band.3
  D     1/4   2.4, 20.1  band.4
  E     1/4   2.4, 20    band.1'
  F     1/4   20, 2      band.2'
  G     1/4   2, 20.1    band.3'
  H     1/4   20.1, 2.4  band.4'
  A corner that ends in ' is on a flipped tile.
  Warning: sides 20 and 20.1 don't match. If they should, write them alike.
  Warning: band misses closing by more than a tenth of its shortest side. Check its lengths.

MEETING POINTS (each sort's share of them all, and then its ways, clockwise)
  2A + 2E (2 x 1/4 + 2 x 1/4): share 0 to 1/4
    band.1 band.1' band.1 band.1'
  A + B + C + D (1/4 + 1/4 + 1/4 + 1/4): share 0 to 1
    band.1 band.4 band.3 band.2
  A + B + E + F (1/4 + 1/4 + 1/4 + 1/4): share 0 to 1/2
    band.1 band.1' band.2' band.2
  A + D + E + H (1/4 + 1/4 + 1/4 + 1/4): share 0 to 1/2
    band.1 band.4 band.4' band.1'
  2B + 2F (2 x 1/4 + 2 x 1/4): share 0 to 1/4
    band.2 band.2' band.2 band.2'
  B + C + F + G (1/4 + 1/4 + 1/4 + 1/4): share 0 to 1/2
    band.2 band.2' band.3' band.3
  2C + 2G (2 x 1/4 + 2 x 1/4): share 0 to 1/4
    band.3 band.3' band.3 band.3'
  C + D + G + H (1/4 + 1/4 + 1/4 + 1/4): share 0 to 1/2
    band.3 band.3' band.4' band.4
  2D + 2H (2 x 1/4 + 2 x 1/4): share 0 to 1/4
    band.4 band.4' band.4 band.4'
  E + F + G + H (1/4 + 1/4 + 1/4 + 1/4): share 0 to 1
    band.1' band.2' band.3' band.4'
  Corners can meet in 10 ways.

COUNTING TEST
  shape  share of the tiles
  band   1                   100.0%
  For example, these counts balance:
    2  band
    2  band, flipped
    2  meeting point A + D + E + H
    1  meeting point 2B + 2F
    1  meeting point 2C + 2G

NOT RULED OUT: the corners can balance. That isn't proof that a tiling exists.
