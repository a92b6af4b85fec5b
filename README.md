# Tiles Around a Corner

This command is for a tile maker who has some shapes and a floor to cover. It finds which corners can meet in a full turn, works out the proportions of shapes that a repeating, edge-to-edge floor would need, and says how many tiles to cut. It also reports useless shapes, forced ratios, and sets that can't cover a floor.

**Counting can rule a floor out, but it can't prove that one exists.** The shapes in examples/false-hope.tiles pass, and yet cover no floor.

## From shapes to an order
Describe your shapes and your floor in one file, with angles as fractions of a turn. This is examples/old-floor.tiles:

```tiles
# A floor of 12 square meters, with two octagons and a square at every point. Lengths are in cm.
shape octagon
  angles 3/8
  sides  5
  repeat 8

shape square
  angles 1/4
  sides  5
  repeat 4

floor 120000
  spare 5
  stock square 300
  seen octagon.1 octagon.1 square.1
```

It asks for 5% spares, has 300 squares in stock, and notes the one way that corners meet in the old floor. Build the program, and run it on the file:

```sh
stet build
tmp/main examples/old-floor.tiles
```

```report
CORNERS
  kind  turn  sides  corners
  A     3/8   5, 5   octagon.1
  B     1/4   5, 5   square.1

MEETING POINTS (each sort's share of them all, and then its ways, clockwise)
  2A + B (2 x 3/8 + 1/4): share 0 to 1
    octagon.1 octagon.1 square.1
  4B (4 x 1/4): share 0 to 1
    square.1 square.1 square.1 square.1
  Corners can meet in 2 ways.

COUNTING TEST
  shape    share of the tiles
  octagon  0 to 1/2            0.0% to 50.0%
  square   1/2 to 1            50.0% to 100.0%
  No two shapes have a forced ratio.
  For example, these counts balance:
    1  octagon
    1  square
    4  meeting point 2A + B

ORDER
  shape    area     to lay  with spares  in stock  to cut
  octagon  120.711  824     866          0         866
  square   25       824     866          300       566

NOT RULED OUT: the corners can balance. That isn't proof that a tiling exists.
```

The last column of ORDER is the answer: cut 866 octagons and 566 squares.

`--brief` leaves out MEETING POINTS, and the file `-` is standard input. The exit code is 0 if the set isn't ruled out, 1 if it is, and 2 if the input is refused or the output is lost.

## Describing shapes
- Go clockwise around the tile, face up, and write each side under the corner that it leaves. `repeat 8` means that the lists go around 8 times.
- An angle is the inside one, so 1/4 is 90° and a notch is more than 1/2. Write numbers as `3`, `3/8` or `0.375`, and lengths in any one unit.
- A tile may be flipped unless it's marked, as in `shape wedge one-sided`. In `shape wedge # one-sided`, the mark is only a comment.
- Sides match only if they're exactly equal, so round a length the same way everywhere. To let two short sides lie along a long one, split it with a corner of 1/2.

## Describing the floor
To get an order, put one `floor` block before, between or after the shapes. Its first line gives the area, in the sides' unit squared. The rest are optional, and can come in any order.
- `spare` is a percentage to add. **It has to cover the waste at the floor's edge,** since the order goes by area alone.
- `stock` is how many tiles of a shape you already have.
- Each `seen` is one way that corners meet in your floor, clockwise from any corner. It takes only the names that CORNERS prints. Give all of the floor's ways, including mirror images that differ, or give none.
- `mirrored`, written once and with no value, adds each `seen`'s mirror image for you. That has the corners in the opposite order, each as it looks in a mirror, and always on the same shape. A `seen` is then refused if it has a one-sided tile that differs from its own mirror image.

## Reading the report
**CORNERS** gives a letter to each *kind* of corner, which is an angle and its two sides. `star.2` is the second corner in star's list, and `wedge.2'` is on a flipped tile. Corners that a rotation of the tile swaps go by one name.

**Warnings** follow, first for two lengths that nearly match, then for a shape that misses closing by more than a tenth of its shortest side, and last for an angle that looks rounded, such as `0.1667` for `1/6`. That's a decimal of three or more places that misses whole degrees by less than 1 in its last place. The angle is still taken as written, which can make a shape useless. **A rounding gets no warning if:**
- it has only one or two places, as in `0.17`
- it's padded with zeros, as in `0.16670`, or written as a fraction, as in `1667/10000`
- it's off by 1 or more in its last place, as in `0.1668`
- the true angle isn't whole degrees, as with `0.142857` for `1/7`. If that lands near whole degrees, the warning names those, so `0.063` gets `23/360` and not `1/16`.

**MEETING POINTS** has each *sort* of point, such as `2A + B`, with the share of a floor's points that it could have. Under it is each *way* to lay the tiles there. Rotated copies count once, but a mirror image that differs is another way.

**COUNTING TEST** asks that the tiles supply just as many corners of each kind as the meeting points use. Shares go by the number of tiles, flipped or not. The test is about a floor without end, so a useless shape may still serve as a centerpiece or in a border.

**ORDER** appears if there's a `floor` block and the set isn't ruled out.
- `area` is one tile's, to six significant digits, once any miss in its outline is shared among its sides. The rest follows exactly from the printed areas.
- `to lay` is the least and the greatest count in any solution, flipped or not, each rounded up, as in `113 to 206`.
- `with spares` adds the percentage and rounds up again. `to cut` takes away the stock, and stops at 0.

If there's a `seen`, only the ways seen may be used, and each named corner has to balance by itself. A range's ends may leave some seen ways out. If a seen way is in no solution, you've probably overlooked a meeting point. The report then says "No order", and names each corner that's in no seen way although its tile, that way up, is in one.

## Limits and speed
- With more than 1,000,000 ways, none is listed, and the report says so.
- With more than 5,000 sorts, their shares aren't worked out, and the report says so. No sort or way is then marked "in no repeating floor".
- **A set with more than 1,000,000 sorts is refused,** even with `--brief`. A mistake in the file is reported ahead of that.
- The angles' common denominator has to be below 2^62, and `repeat` below 2^32.

Most sets take under a second, but thin corners and shared side lengths make the sorts grow exponentially.

| Shapes | `--brief` | The full report |
|-|-|-|
| the 6 rhombuses of a 24-fold pattern (695,155 ways) | under 1 s | 3 s and 270 MB |
| 32 triangles, measured to a degree and a millimeter (2,121 sorts) | under 1 s | 6 s |
| the 15 rhombuses of a 60-fold pattern (937,838 sorts) | 12 s and 1.1 GB | the same |

Some sets are still slow:
- Shares take longest with nearly 5,000 sorts and hundreds of kinds of corner. Another 32 measured triangles, with 4,351 sorts, take 34 s.
- Memory grows as the sorts times the kinds. A set of 64 rhombuses in 14 sizes, with just 1,000,000 sorts, takes about a minute and 3.4 GB.
- Where angles have no small common unit, each thin one slows the search. With angles to nine places, 41 rhombuses take 47 s.
- Very thin tips delay a refusal. Six rhombuses with tips of 1° to 6° take 17 s.

## How sure it is
Every floor here is edge to edge, with angles and lengths exactly as you wrote them.

### What is proved
- Each listed way totals exactly one turn, its touching sides match, and it has no one-sided tile flipped.
- Without `--brief`, every way is listed once, with no rotated copy, or else none is and the report says that there are too many. It says so only if there are over 1,000,000. Tiles of one shape that look alike count as the same.
- A set is refused for its sorts only if it has over 1,000,000, and no such set gets a report. Shares are never worked out for over 5,000 sorts.
- The equations count each tile's corners as its shape was written. They have every sort, and none that can't be laid. Every repeating floor solves them, and one with only the points seen solves the equations for those.
- `mirrored` adds each `seen`'s mirror image and nothing else, and without it no way is added. It refuses just the points that would flip a one-sided tile.
- If a set isn't ruled out, its verdict ends with "That isn't proof that a tiling exists."

### What is checked on each run
The solver isn't proved, so its answers are checked in exact arithmetic. If one from floats fails its check, the solver tries again in whole numbers, and panics if that fails too. It's proved that if the checks pass:
- A set is ruled out, with exit code 1, only if it makes no repeating floor. By the scores that say why, every tile totals more than 0, and no way does.
- No repeating floor has a share outside its range, and some solution reaches each end. The example counts are a solution.
- No repeating floor has a useless shape, a tile the other way up from "can only use", or anything that's marked "in no repeating floor".
- Every repeating floor has each forced ratio. Any two shapes that aren't useless, and keep one ratio in every solution, are in a forced ratio together.
- Every repeating floor with only the points seen (any, if none is given) needs a count within `to lay`, rounded up and going by the order's areas. Each end is some solution's count, and `with spares` and `to cut` follow exactly.
- "No order" appears only if no repeating floor has every point seen and no other. A table appears only if some solution has every way seen, which doesn't show that you've noted them all.

### Where the proofs stop
The proofs start after the file is read, and stop before the report is put into words, apart from its verdict. src/sentences.stet says what they take each finding to mean. They don't say that a run finishes, or that it doesn't panic or refuse its input.

They take a floor to be one repeat of a pattern, in which every corner is at one meeting point (src/floors.stet). That real floors are like that is only argued, and so is that "ruled out" holds for floors that never repeat.

### What is only tested
- Reading the file is tested, including the one-sided marks, the outlines, the `floor` block, the limit on denominators, and that spellings such as 5 and 5.0 match.
- Tests check that a mirror image is a valid `seen`, and that writing it out is the same as `mirrored`.
- Tests check each tile's area, and that the order uses the printed one.
- Tests check that the limits on ways and shares apply just when they're passed, and that limits, warnings and a `floor` block leave the rest of the report alone.
- Tests check which warnings and remarks appear, which corners they name, and that the example has every shape that isn't useless.
- The wording, names and percentages are tested. Printed corners and ways are read back, and compared with laying every tile in every position.
- The Archimedean floors get answers that allow them, and random floors of squares and half squares get orders that cover them.
