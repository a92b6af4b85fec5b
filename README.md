# Tiles Around a Corner

A command that finds which tile corners can meet in a full turn, and solves for the proportions of shapes that a repeating, edge-to-edge floor would need. It reports useless shapes, forced ratios for ordering, and sets that can't cover a floor.

**Counting can rule a floor out, but never in.** The pentagons and decagons in examples/false-hope.tiles pass, and cover no floor.

    stet build
    tmp/main examples/courtyard.tiles            # the whole report
    tmp/main --brief examples/false-hope.tiles   # without the list of meeting points

The file `-` is standard input. The exit code is 0 if the set isn't ruled out, 1 if it is, and 2 for a mistake in the input or lost output.

## Describing shapes

    # Lengths can be in any one unit.
    shape wedge one-sided
      angles 1/4 1/6 1/12
      sides  5   10  8.66

    shape star
      angles 1/4 5/8
      sides  5   5
      repeat 8

- Go clockwise around the tile, face up. Each side goes under the corner that it leaves.
- An angle is the inside one, as a fraction of a turn: 1/4 is 90°, and a notch is more than 1/2. Numbers are written as `3`, `3/8` or `0.375`.
- `repeat 8` means that the lists go around 8 times.
- A `one-sided` tile is never flipped. Any other may be.
- Sides match only if they're exactly equal, so round a length the same way everywhere. To let two short sides lie along a long one, split it with a corner of 1/2.

## Reading the report
**CORNERS** gives a letter to each kind of corner, which is an angle and its two sides. `star.2` is the second corner in star's list, and `wedge.2'` is on a flipped tile. Corners that a rotation of the tile swaps go by one name.

**MEETING POINTS** has each sort of point, such as `A + 2C`, with the share of a floor's points that it could have. Under it is each way to lay the tiles there.

**COUNTING TEST** asks that the tiles supply just as many corners of each kind as the meeting points use. Shares are by number of tiles, and not by area. For examples/false-hope.tiles:

    COUNTING TEST
      shape     share of the tiles
      pentagon  4/5                 80.0%
      decagon   1/5                 20.0%
      Forced ratio: pentagon : decagon = 4 : 1
      For example, these counts balance:
        4   pentagon
        1   decagon
        10  meeting point 2A + B

    NOT RULED OUT: the corners can balance. That isn't proof that a tiling exists.

All of this is about a floor that could go on without end. A "useless" shape may still serve once, as a centerpiece or in a border.

## How sure it is
**Proved**
- The search finds just the rings of corner kinds whose angles total exactly one turn and whose touching sides match. It misses none, and gives each in one rotation only.
- No corner of a flipped one-sided tile is ever on offer, and each corner that is has its tile's own angle and sides.
- The report's last section always ends with the fixed sentence for its verdict. That the one for a pass says it isn't proof is tested.

**Checked on every run, by checks that are proved.** The solver isn't proved, and the program panics sooner than print an answer that fails these.
- A set is ruled out only if the equations have no solution with any tiles.
- No solution lies outside a shape's or a meeting point's range, and a solution reaches each end.
- The ratio of a pair of shapes is confirmed as forced only if it's the same in every solution.
- The example counts solve the equations.

**Only tested**
- Reading the file, checking outlines, and finding each tile's symmetries and all of its corners.
- Filling each ring with named corners, once for each way. That's compared with laying every tile in every position.
- Setting up the equations, choosing the pairs to confirm, gathering them into the printed ratios, marking what no repeating floor has, and the wording. Known floors, such as the Archimedean ones, have to be allowed.

## Speed
A set of 13 zellige shapes that meet in 180,000 ways takes under a second. Thin corners and shared side lengths make the work grow exponentially, and there's no limit on it. The six rhombuses of a 24-fold pattern (695,155 ways) take 5 s and 270 MB, and those of a 32-fold one would need some 50 GB, even with `--brief`. Fifteen scalene triangles with shared lengths took 10 s with `--brief`, and their full report was stopped after 200 s.
