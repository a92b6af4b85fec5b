CORNERS
  kind  turn   sides  corners
  A     1/64   1, 1   needle.1
  B     31/64  1, 1   needle.2
  C     1/32   1, 1   lance.1
  D     15/32  1, 1   lance.2

MEETING POINTS (each sort's share of them all, and then its ways, clockwise)
  2B + C (2 x 31/64 + 1/32): share 0 to 2/3
  2A + 2B (2 x 1/64 + 2 x 31/64): share 0 to 1
  A + B + C + D (1/64 + 31/64 + 1/32 + 15/32): share 0 to 1
  2C + 2D (2 x 1/32 + 2 x 15/32): share 0 to 1
  3A + B + D (3 x 1/64 + 31/64 + 15/32): share 0 to 1/2
  2A + C + 2D (2 x 1/64 + 1/32 + 2 x 15/32): share 0 to 1/2
  4A + 2D (4 x 1/64 + 2 x 15/32): share 0 to 1/3
  A + B + 16C (1/64 + 31/64 + 16 x 1/32): in no repeating floor
  17C + D (17 x 1/32 + 15/32): in no repeating floor
  3A + B + 15C (3 x 1/64 + 31/64 + 15 x 1/32): in no repeating floor
  2A + 16C + D (2 x 1/64 + 16 x 1/32 + 15/32): in no repeating floor
  5A + B + 14C (5 x 1/64 + 31/64 + 14 x 1/32): in no repeating floor
  4A + 15C + D (4 x 1/64 + 15 x 1/32 + 15/32): in no repeating floor
  7A + B + 13C (7 x 1/64 + 31/64 + 13 x 1/32): in no repeating floor
  6A + 14C + D (6 x 1/64 + 14 x 1/32 + 15/32): in no repeating floor
  9A + B + 12C (9 x 1/64 + 31/64 + 12 x 1/32): in no repeating floor
  8A + 13C + D (8 x 1/64 + 13 x 1/32 + 15/32): in no repeating floor
  11A + B + 11C (11 x 1/64 + 31/64 + 11 x 1/32): in no repeating floor
  10A + 12C + D (10 x 1/64 + 12 x 1/32 + 15/32): in no repeating floor
  13A + B + 10C (13 x 1/64 + 31/64 + 10 x 1/32): in no repeating floor
  12A + 11C + D (12 x 1/64 + 11 x 1/32 + 15/32): in no repeating floor
  15A + B + 9C (15 x 1/64 + 31/64 + 9 x 1/32): in no repeating floor
  14A + 10C + D (14 x 1/64 + 10 x 1/32 + 15/32): in no repeating floor
  17A + B + 8C (17 x 1/64 + 31/64 + 8 x 1/32): in no repeating floor
  16A + 9C + D (16 x 1/64 + 9 x 1/32 + 15/32): in no repeating floor
  19A + B + 7C (19 x 1/64 + 31/64 + 7 x 1/32): in no repeating floor
  18A + 8C + D (18 x 1/64 + 8 x 1/32 + 15/32): in no repeating floor
  21A + B + 6C (21 x 1/64 + 31/64 + 6 x 1/32): in no repeating floor
  20A + 7C + D (20 x 1/64 + 7 x 1/32 + 15/32): in no repeating floor
  23A + B + 5C (23 x 1/64 + 31/64 + 5 x 1/32): in no repeating floor
  22A + 6C + D (22 x 1/64 + 6 x 1/32 + 15/32): in no repeating floor
  25A + B + 4C (25 x 1/64 + 31/64 + 4 x 1/32): in no repeating floor
  24A + 5C + D (24 x 1/64 + 5 x 1/32 + 15/32): in no repeating floor
  27A + B + 3C (27 x 1/64 + 31/64 + 3 x 1/32): in no repeating floor
  26A + 4C + D (26 x 1/64 + 4 x 1/32 + 15/32): in no repeating floor
  29A + B + 2C (29 x 1/64 + 31/64 + 2 x 1/32): in no repeating floor
  28A + 3C + D (28 x 1/64 + 3 x 1/32 + 15/32): in no repeating floor
  32C (32 x 1/32): in no repeating floor
  31A + B + C (31 x 1/64 + 31/64 + 1/32): in no repeating floor
  30A + 2C + D (30 x 1/64 + 2 x 1/32 + 15/32): in no repeating floor
  2A + 31C (2 x 1/64 + 31 x 1/32): in no repeating floor
  33A + B (33 x 1/64 + 31/64): in no repeating floor
  32A + C + D (32 x 1/64 + 1/32 + 15/32): in no repeating floor
  4A + 30C (4 x 1/64 + 30 x 1/32): in no repeating floor
  34A + D (34 x 1/64 + 15/32): in no repeating floor
  6A + 29C (6 x 1/64 + 29 x 1/32): in no repeating floor
  8A + 28C (8 x 1/64 + 28 x 1/32): in no repeating floor
  10A + 27C (10 x 1/64 + 27 x 1/32): in no repeating floor
  12A + 26C (12 x 1/64 + 26 x 1/32): in no repeating floor
  14A + 25C (14 x 1/64 + 25 x 1/32): in no repeating floor
  16A + 24C (16 x 1/64 + 24 x 1/32): in no repeating floor
  18A + 23C (18 x 1/64 + 23 x 1/32): in no repeating floor
  20A + 22C (20 x 1/64 + 22 x 1/32): in no repeating floor
  22A + 21C (22 x 1/64 + 21 x 1/32): in no repeating floor
  24A + 20C (24 x 1/64 + 20 x 1/32): in no repeating floor
  26A + 19C (26 x 1/64 + 19 x 1/32): in no repeating floor
  28A + 18C (28 x 1/64 + 18 x 1/32): in no repeating floor
  30A + 17C (30 x 1/64 + 17 x 1/32): in no repeating floor
  32A + 16C (32 x 1/64 + 16 x 1/32): in no repeating floor
  34A + 15C (34 x 1/64 + 15 x 1/32): in no repeating floor
  36A + 14C (36 x 1/64 + 14 x 1/32): in no repeating floor
  38A + 13C (38 x 1/64 + 13 x 1/32): in no repeating floor
  40A + 12C (40 x 1/64 + 12 x 1/32): in no repeating floor
  42A + 11C (42 x 1/64 + 11 x 1/32): in no repeating floor
  44A + 10C (44 x 1/64 + 10 x 1/32): in no repeating floor
  46A + 9C (46 x 1/64 + 9 x 1/32): in no repeating floor
  48A + 8C (48 x 1/64 + 8 x 1/32): in no repeating floor
  50A + 7C (50 x 1/64 + 7 x 1/32): in no repeating floor
  52A + 6C (52 x 1/64 + 6 x 1/32): in no repeating floor
  54A + 5C (54 x 1/64 + 5 x 1/32): in no repeating floor
  56A + 4C (56 x 1/64 + 4 x 1/32): in no repeating floor
  58A + 3C (58 x 1/64 + 3 x 1/32): in no repeating floor
  60A + 2C (60 x 1/64 + 2 x 1/32): in no repeating floor
  62A + C (62 x 1/64 + 1/32): in no repeating floor
  64A (64 x 1/64): in no repeating floor
  Corners can meet in more than 1,000,000 ways, so the ways aren't listed.

COUNTING TEST
  shape   share of the tiles
  needle  0 to 1              0.0% to 100.0%
  lance   0 to 1              0.0% to 100.0%
  No two shapes have a forced ratio.
  For example, these counts balance:
    1  needle
    1  lance
    1  meeting point 2A + 2B
    1  meeting point 2C + 2D

NOT RULED OUT: the corners can balance. That isn't proof that a tiling exists.
