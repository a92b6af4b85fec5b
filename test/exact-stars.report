CORNERS
  kind  turn                   sides  corners
  A     73791809/500000000     5, 5   s1x2.1
  B     2483457337/3500000000  5, 5   s1x2.2
  C     51208191/500000000     5, 5   s1x3.1
  D     2641542663/3500000000  5, 5   s1x3.2
  E     93583521/500000000     5, 5   s2x3.1
  F     2344915353/3500000000  5, 5   s2x3.2
  G     7797913/100000000      5, 5   s1x4.1
  H     545414609/700000000    5, 5   s1x4.2
  I     40966553/200000000     5, 5   s3x4.1
  J     913234129/1400000000   5, 5   s3x4.2
  K     31416479/500000000     5, 5   s1x5.1
  L     2780084647/3500000000  5, 5   s1x5.2
  M     60559471/500000000     5, 5   s2x5.1
  N     2576083703/3500000000  5, 5   s2x5.2
  O     17202087/100000000     5, 5   s3x5.1
  P     479585391/700000000    5, 5   s3x5.2
  Q     214776713/1000000000   5, 5   s4x5.1
  R     4496563009/7000000000  5, 5   s4x5.2
  S     52568457/1000000000    5, 5   s1x6.1
  T     5632020801/7000000000  5, 5   s1x6.2
  U     110571031/500000000    5, 5   s5x6.1
  V     2226002783/3500000000  5, 5   s5x6.2
  W     9033447/200000000      5, 5   s1x7.1
  X     1136765871/1400000000  5, 5   s1x7.2
  Y     88585533/1000000000    5, 5   s2x7.1
  Z     5379901269/7000000000  5, 5   s2x7.2
  AA    64440529/500000000     5, 5   s3x7.1
  AB    2548916297/3500000000  5, 5   s3x7.2
  AC    165249341/1000000000   5, 5   s4x7.1
  AD    4843254613/7000000000  5, 5   s4x7.2
  AE    197431543/1000000000   5, 5   s5x7.1
  AF    4617979199/7000000000  5, 5   s5x7.2
  AG    56390687/250000000     5, 5   s6x7.1
  AH    1105265191/1750000000  5, 5   s6x7.2
  AI    618491/15625000        5, 5   s1x8.1
  AJ    89420563/109375000     5, 5   s1x8.2
  AK    114200251/1000000000   5, 5   s3x8.1
  AL    5200598243/7000000000  5, 5   s3x8.2
  AM    44451921/250000000     5, 5   s5x8.1
  AN    1188836553/1750000000  5, 5   s5x8.2
  AO    45762139/200000000     5, 5   s7x8.1
  AP    879665027/1400000000   5, 5   s7x8.2
  AQ    35223287/1000000000    5, 5   s1x9.1
  AR    5753436991/7000000000  5, 5   s1x9.2
  AS    69604487/1000000000    5, 5   s2x9.1
  AT    5512768591/7000000000  5, 5   s2x9.2
  AU    133124939/1000000000   5, 5   s4x9.1
  AV    5068125427/7000000000  5, 5   s4x9.2
  AW    161414467/1000000000   5, 5   s5x9.1
  AX    4870098731/7000000000  5, 5   s5x9.2
  AY    3287759/15625000       5, 5   s7x9.1
  AZ    70735687/109375000     5, 5   s7x9.2
  BA    231297441/1000000000   5, 5   s8x9.1
  BB    4380917913/7000000000  5, 5   s8x9.2

COUNTING TEST
  No meeting point has s1x2.2.
  No meeting point has s1x3.2.
  No meeting point has s2x3.2.
  No meeting point has s1x4.2.
  No meeting point has s3x4.2.
  No meeting point has s1x5.2.
  No meeting point has s2x5.2.
  No meeting point has s3x5.2.
  No meeting point has s4x5.2.
  No meeting point has s1x6.2.
  No meeting point has s5x6.1 or s5x6.2.
  No meeting point has s1x7.2.
  No meeting point has s2x7.2.
  No meeting point has s3x7.2.
  No meeting point has s4x7.2.
  No meeting point has s5x7.2.
  No meeting point has s6x7.2.
  No meeting point has s1x8.2.
  No meeting point has s3x8.1 or s3x8.2.
  No meeting point has s5x8.2.
  No meeting point has s7x8.1 or s7x8.2.
  No meeting point has s1x9.2.
  No meeting point has s2x9.2.
  No meeting point has s4x9.1 or s4x9.2.
  No meeting point has s5x9.2.
  No meeting point has s7x9.2.
  No meeting point has s8x9.2.

RULED OUT: these shapes can't cover a floor edge to edge.
