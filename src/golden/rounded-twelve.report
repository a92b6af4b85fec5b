CORNERS
  kind  turn      sides  corners
  A     417/1000  5, 5   twelve.1 twelve.2
  B     52/125    5, 5   twelve.3
  Warning: twelve has an angle of 0.417. If you meant 5/12, write it that way.
  Warning: twelve has an angle of 0.416. If you meant 5/12, write it that way.

MEETING POINTS (each sort's share of them all, and then its ways, clockwise)
  Corners can meet in 0 ways.

COUNTING TEST
  No meeting point has twelve.1 or twelve.2 or twelve.3.

RULED OUT: these shapes can't cover a floor edge to edge.
