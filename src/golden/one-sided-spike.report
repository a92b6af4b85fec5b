CORNERS
  kind  turn   sides      corners
  A     1/32   10, 10     spike.1
  B     15/64  0.5, 10    spike.2
  C     1/2    1.46, 0.5  spike.3
  D     15/64  10, 1.46   spike.4

MEETING POINTS (each sort's share of them all, and then its ways, clockwise)
  A + B + C + D (1/32 + 15/64 + 1/2 + 15/64): share 1
    spike.1 spike.4 spike.3 spike.2
  32A (32 x 1/32): in no repeating floor
    spike.1 spike.1 spike.1 spike.1 spike.1 spike.1 spike.1 spike.1 spike.1 spike.1 spike.1 spike.1 spike.1 spike.1 spike.1 spike.1 spike.1 spike.1 spike.1 spike.1 spike.1 spike.1 spike.1 spike.1 spike.1 spike.1 spike.1 spike.1 spike.1 spike.1 spike.1 spike.1
  Corners can meet in 2 ways.

COUNTING TEST
  shape  share of the tiles
  spike  1                   100.0%
  For example, these counts balance:
    1  spike
    1  meeting point A + B + C + D

NOT RULED OUT: the corners can balance. That isn't proof that a tiling exists.
