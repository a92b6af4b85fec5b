CORNERS
  kind  turn   sides      corners
  A     1/32   10, 10     spike.1 spike.1'
  B     15/64  0.5, 10    spike.2
  C     1/2    1.46, 0.5  spike.3
  D     15/64  10, 1.46   spike.4
  E     15/64  10, 0.5    spike.2'
  F     1/2    0.5, 1.46  spike.3'
  G     15/64  1.46, 10   spike.4'
  A corner that ends in ' is on a flipped tile.

MEETING POINTS (each sort's share of them all, and then its ways, clockwise)
  C + F (1/2 + 1/2): share 0 to 1/2
  A + B + C + D (1/32 + 15/64 + 1/2 + 15/64): share 0 to 1
  A + E + F + G (1/32 + 15/64 + 1/2 + 15/64): share 0 to 1
  2A + 2B + 2E (2 x 1/32 + 2 x 15/64 + 2 x 15/64): share 0 to 1/4
  2A + B + D + E + G (2 x 1/32 + 15/64 + 15/64 + 15/64 + 15/64): share 0 to 1/2
  2A + 2D + 2G (2 x 1/32 + 2 x 15/64 + 2 x 15/64): share 0 to 1/4
  17A + B + E (17 x 1/32 + 15/64 + 15/64): in no repeating floor
  17A + D + G (17 x 1/32 + 15/64 + 15/64): in no repeating floor
  32A (32 x 1/32): in no repeating floor
  Corners can meet in more than 1,000,000 ways, so the ways aren't listed.

COUNTING TEST
  shape  share of the tiles
  spike  1                   100.0%
  For example, these counts balance:
    2  spike
    2  spike, flipped
    2  meeting point C + F
    1  meeting point 2A + 2B + 2E
    1  meeting point 2A + 2D + 2G

NOT RULED OUT: the corners can balance. That isn't proof that a tiling exists.
