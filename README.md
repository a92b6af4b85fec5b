# Tiles Around a Corner

A command that finds which tile corners can meet in a full turn, and solves for the proportions of shapes that a repeating, edge-to-edge floor would need. It reports useless shapes, forced ratios for ordering, and sets that can't cover a floor. Given a floor's area, it says how many tiles to cut.

**Counting can rule a floor out, but never in.** The pentagons and decagons in examples/false-hope.tiles pass, and cover no floor.

    stet build
    tmp/main examples/courtyard.tiles            # the whole report
    tmp/main --brief examples/false-hope.tiles   # without the list of meeting points

The file `-` is standard input. The exit code is 0 if the set isn't ruled out, 1 if it is, and 2 for a mistake in the input, too many sorts of meeting point, or lost output.

## Describing shapes

    # Lengths can be in any one unit.
    shape wedge one-sided
      angles 1/4 1/6 1/12
      sides  5   10  8.66

    shape star
      angles 1/4 5/8
      sides  5   5
      repeat 8

- Go clockwise around the tile, face up. Each side goes under the corner that it leaves.
- An angle is the inside one, as a fraction of a turn: 1/4 is 90°, and a notch is more than 1/2. Numbers are written as `3`, `3/8` or `0.375`.
- `repeat 8` means that the lists go around 8 times.
- A `one-sided` tile is never flipped. Any other may be. In `shape wedge # one-sided` the mark is only a comment, so that tile may be flipped.
- Sides match only if they're exactly equal, so round a length the same way everywhere. To let two short sides lie along a long one, split it with a corner of 1/2.

## Describing the floor
To get an order, put one `floor` block before, between or after the shapes, as examples/old-floor.tiles does:

    floor 120000
      spare 5
      stock square 300
      seen octagon.1 octagon.1 square.1

- `floor` gives the area, in the sides' unit squared. The other lines are optional, in any order.
- `spare` is a percentage to add. **Waste at the floor's edge is left to the spares,** since the order goes by area alone.
- `stock` is how many tiles of a shape you already have.
- Each `seen` is one way that corners meet in your floor, clockwise from any corner, by the names that CORNERS prints. Give all of the floor's ways, or none. A mirror image that differs is another way.
- `mirrored` makes each `seen` stand for its mirror image too, as though you had written that on a line of its own. It takes no value, and comes at most once.

For the shapes of examples/courtyard.tiles, this block also has `cross.4 star.2`, and orders 206 stars and 206 crosses:

    floor 120000
      mirrored
      seen star.1 cross.3
      seen star.2 cross.2
      seen star.1 cross.1 star.1 cross.1

A way's mirror image has its corners in the opposite order, each as it looks in a mirror. So that of `ramp.1 ramp.4 ramp.3 ramp.2'` is `ramp.2 ramp.3' ramp.4' ramp.1'`. The mirror images count as seen for the whole of ORDER. One that's already there adds nothing, and with no `seen`, `mirrored` changes nothing.

**`mirrored` never flips a one-sided tile.** If a `seen` has one that differs from its mirror image, that line is a mistake. Leave `mirrored` out, and write the ways that your floor has.

## Reading the report
**CORNERS** gives a letter to each kind of corner, which is an angle and its two sides. `star.2` is the second corner in star's list, and `wedge.2'` is on a flipped tile. Corners that a rotation of the tile swaps go by one name. It warns of two lengths that nearly match, and of a shape that misses closing by more than a tenth of its shortest side.

Last, it warns of an angle that looks rounded, such as `0.1667` for `1/6`. That's a decimal of three or more places that misses a whole number of degrees by less than 1 in its last place. The angle is still taken as written. **These roundings get no warning:**
- one or two places, as in `0.17`
- a rounding that's padded with zeros, as in `0.16670`, or written as a fraction, as in `1667/10000`
- one that's off by 1 or more in its last place, as in `0.1668`
- a rounding of an angle that isn't whole degrees, as in `0.142857` for `1/7`. If that happens to land near whole degrees, the warning names those, so `0.063` gets `23/360` and not `1/16`.

**MEETING POINTS** has each sort of point, such as `A + 2C`, with the share of a floor's points that it could have. Under it is each way to lay the tiles there. A way and its mirror image are both listed when they differ.
- With more than 1,000,000 ways, none is listed, and the report says so. Rotated copies count once, and no one-sided tile is flipped.
- With more than 5,000 sorts, their shares aren't worked out, and the report says so. No sort or way is then marked "in no repeating floor".

The two limits are independent, and neither changes the rest of the report or the exit code. But **a set with more than 1,000,000 sorts is refused,** and gets no report, even with `--brief`. A mistake in the file is reported ahead of that. The angles' common denominator has to be below 2^62, and `repeat` below 2^32.

**COUNTING TEST** asks that the tiles supply just as many corners of each kind as the meeting points use. Shares are by number of tiles, and not by area. For examples/false-hope.tiles:

    COUNTING TEST
      shape     share of the tiles
      pentagon  4/5                 80.0%
      decagon   1/5                 20.0%
      Forced ratio: pentagon : decagon = 4 : 1
      For example, these counts balance:
        4   pentagon
        1   decagon
        10  meeting point 2A + B

    NOT RULED OUT: the corners can balance. That isn't proof that a tiling exists.

**ORDER** comes before that verdict, if there's a `floor` block and the set isn't ruled out. For the floor above:

    ORDER
      shape    area     to lay  with spares  in stock  to cut
      octagon  120.711  824     866          0         866
      square   25       824     866          300       566

- `area` is one tile's, to six significant digits, once any miss in its outline is shared among its sides. The rest is worked out exactly from the printed areas.
- `to lay` is the least and the greatest count that a solution has for the floor's area, each rounded up, as in `113 to 206`. Flipped and unflipped tiles count together.
- `with spares` adds the percentage and rounds up again. `to cut` takes away the stock, and stops at 0.

With no `seen`, every solution of the counting test counts. Otherwise only the ways seen may be used, and each named corner has to balance by itself, so two colors of one outline stay apart. A range's ends may leave some seen ways out. If some seen way is in no solution, you've probably overlooked a meeting point. The report then says "No order", and names each corner that's in no seen way although its tile, that way up, is in one.

All of this is about a floor that could go on without end. A "useless" shape may still serve once, as a centerpiece or in a border.

## How sure it is
Every floor here is **edge to edge**, with angles and lengths **exactly as you wrote them**. So nothing is said of a floor where a corner rests partway along another tile's side, unless you split that side. And `0.1667` isn't `1/6`: a rounded angle can make a shape "useless", and not every one gets a warning.

**Proved,** for any shapes that were read
- Each listed way totals exactly one turn, its touching sides match, and it has no one-sided tile flipped.
- Without `--brief`, either every way for the tiles to meet is listed, or none is and the report says that there are too many. No listed way is a rotated copy of another. Tiles of one shape that look alike count as the same.
- The report says that there are more than 1,000,000 ways only when there are.
- A set is refused for having more than 1,000,000 sorts only when it has, and no such set gets a report.
- The sorts' shares are never worked out for more than 5,000 sorts.
- The equations count each tile's corners as its shape was written. They have every sort of meeting point, and none that can't be laid. Every repeating floor solves them.
- For the points seen, there's an equation for each named corner. Every repeating floor with no other points solves those.
- `mirrored` adds each `seen`'s mirror image, and no other way. The image has the same shapes, even if you've described a left and a right tile. Without `mirrored`, no way is added.
- `mirrored` flips no one-sided tile. It refuses a `seen` with a one-sided tile that differs from its own mirror image, and can mirror any other.
- If a set isn't ruled out, its verdict ends with "That isn't proof that a tiling exists."

**Checked on every run.** The solver isn't proved, so each of its answers is checked in exact arithmetic. It mostly searches in floats. If that answer fails its check, it searches again in whole numbers, and the program stops with a panic if that one is wrong too. It's proved that if the checks pass:
- A set is ruled out, and the exit code is 1, only if no repeating floor can be made of it. With the scores that say why, every tile totals more than 0, and no way for tiles to meet does.
- No repeating floor has a share outside a shape's or a meeting point's range, and a solution of the equations reaches each end.
- No repeating floor has a shape that's called useless, a tile the other way up from "can only use", or a meeting point or a way that's marked "in no repeating floor".
- Every repeating floor has each forced ratio, with the numbers that are given. Any two shapes that aren't useless, and that keep one ratio in every solution, are in a forced ratio together.
- The example counts solve the equations.
- No repeating floor with only the points seen (any, if none is given) needs more of a shape than the top of `to lay`, going by the order's areas and with no waste at the edge. Once its count is rounded up, none needs fewer than the bottom.
- Each end of `to lay` is some solution's count, rounded up. `with spares` and `to cut` follow from it exactly.
- The report says "No order" only if no repeating floor has every point seen and no other. It gives a table only if some solution has every way seen. A table doesn't show that you've noted all of your floor's ways.

**Where the proofs stop**
- They start after the file is read, and stop before the report is put into words, apart from its verdict. src/sentences.stet says what they take each finding to mean.
- They take a floor to be one repeat of a pattern, in which every tile's corner is at one meeting point (src/floors.stet). That real floors are like that is argued and not proved, and so is that "ruled out" holds for floors that never repeat.
- They don't say that a run finishes, or that it doesn't panic or refuse its input.

**Only tested**
- Reading the file, including which tiles are marked one-sided and the `floor` block. Also checking outlines and each `seen`, and the limit on the angles' common denominator.
- That a mirror image is a valid `seen`, and that writing it out is the same as `mirrored`.
- Each tile's area, and that the printed one is the one that the order used.
- Which corners are named under "No order", and that a `floor` block adds ORDER and changes nothing else.
- Which shapes, lengths and angles get a warning.
- That the list is left out whenever there are more than 1,000,000 ways, that the shares are kept up to 5,000 sorts, and that the limits and warnings leave the rest of the report alone.
- That numbers are in their lowest terms. That's what makes two spellings of a length, such as 5 and 5.0, match.
- The wording, the names and the percentages. The printed corners and ways are read back, and compared with laying every tile in every position.
- That each useless shape, one-way-up shape and unusable way gets its remark, which corners are named as fitting nowhere, and that the example has every shape that isn't useless.
- That known floors, such as the Archimedean ones, get an answer that allows them, and that random floors of squares and half squares get an order that covers them.

## Speed
A set of 13 zellige shapes that meet in 180,000 ways takes under a second. The ways are counted without going through them, so finding that there are too many adds little. But thin corners and shared side lengths make the sorts of meeting point grow exponentially too, up to the 1,000,000 at which the search stops. `--brief` skips their shares and their ways.

| Shapes | `--brief` | The full report |
|-|-|-|
| the 6 rhombuses of a 24-fold pattern (695,155 ways) | under 1 s | 3 s and 270 MB |
| the 7 rhombuses of a 28-fold pattern (3,210 sorts, with shares) | under 1 s | 3 s |
| the 8 rhombuses of a 32-fold pattern (7,434 sorts) | under 1 s | under 1 s |
| the 12 rhombuses of a 48-fold pattern (139,935 sorts) | 3 s and 170 MB | the same |
| the 15 rhombuses of a 60-fold pattern (937,838 sorts) | 12 s and 1.4 GB | the same |
| the 18 rhombuses in steps of 5°, or the 12 triangles in steps of 15° (refused) | 2 s and 210 MB | the same |
| 6 rhombuses with tips of 1° to 6° (refused) | 17 s and 130 MB | the same |
| the 5 triangles whose angles are sixteenths of a turn (14,584 sorts, 151,262 ways) | under 1 s | under 1 s |
| 2 rhombuses with tips of 1° and 2° | under 1 s | under 1 s |
| 32 triangles, measured to a degree and a millimeter (2,121 sorts, with shares) | under 1 s | 6 s |
| 50 such triangles (6,740 sorts) | 1 s | 1 s |
| the 55 rectangles with whole sides up to 10 (2,530 sorts, with shares) | under 1 s | 3 s |
| 31 rhombuses with angles to nine places (5,894 sorts) | 3 s | 4 s |
| the same to six places (11,273 sorts) | 9 s | 10 s |
| 27 stars with angles to nine places | under 1 s | under 1 s |

An order adds under 1 s for the 48-fold rhombuses, or for stars and crosses in 40 colors with 560 `seen` lines. With all 695,155 ways of the 24-fold ones given as `seen`, `--brief` takes 4 s and 840 MB, or 6 s and 1.5 GB with `mirrored`.

Some sets within the limits still take longer:
- Shares take longest with nearly 5,000 sorts and hundreds of kinds of corner. Another 32 measured triangles, with 4,351 sorts, take 34 s.
- Memory grows as the sorts times the kinds. A set of 64 rhombuses in 14 sizes, with just 1,000,000 sorts, takes 52 s and 4.4 GB.
- Where angles have no small common unit, each thin one that's added slows the search. 41 rhombuses to nine places take 47 s.
