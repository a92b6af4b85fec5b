# Reviews

## 2027-01-07: an independent review
**Tried.** The built program on 600 random sets of 6-, 8-, 10- and 12-fold shapes, with no panic. On the 522 smaller ones, the printed ways matched a separate brute-force search, and each example had just the shapes that weren't called useless. Also odd names and numbers, a file given twice, a link, a pipe, a folder, a full disk, the report piped back in, outlines at the edge of each rule, and families of rhombuses, triangles and stars of growing size.

### Bugs, worst first (all fixed)
1. **A tile that's marked one-sided is flipped.** `shape wedge #2 one-sided`, with `angles 1/4 1/6 1/12` and `sides 1 2 1.732`, should be one-sided or refused, by rule 3. The report listed flipped corners, and its example had "6 wedge, flipped".
2. **`--brief` runs out of time and memory on a few thin shapes.** The seven rhombuses of a 28-fold pattern have a few thousand sorts of meeting point, so their counting test should take about a second. It took 53 s and 4.2 GB, and the eight of a 32-fold pattern don't fit in memory.
3. **An outline that crosses itself at a corner is taken for a tile.** `angles 1/4 1/4 3/4 3/4 1/4 1/4 1/4 1/2 1/2 1/4` with `sides 1 3 1 3 1 2 1 1 1 2` is a slot that goes out through the far side, so NOTES.md says that it's refused. It's refused when that side isn't split, but like this it got "NOT RULED OUT".

### For the owner to decide
1. **Should the full report stop, or skip its list, when that's too long to read?** It tries to list every way, as the spec says, and keeps all their orders in memory first. Two rhombuses with equal sides and tips of 1/64 and 1/32 print nothing while memory grows (350 MB after 10 s), though `--brief` answers at once. They have under 1,000 sorts of meeting point, so nothing suggests `--brief`. A cap would be a limit that the spec doesn't have.
2. **Is each sort's share worth its time?** The five triangles whose angles are sixteenths of a turn take 5 minutes, nearly all of it on the shares of their 14,584 sorts, and under a second with `--brief`. The program does suggest `--brief` at once. Leaving those shares out above some number of sorts would save the time.
3. **Is 1% of the perimeter too forgiving for a long, thin tile?** A strip with four right angles and `sides 100 1 100 3` is accepted with no warning, and its two ends then don't match. A tighter test would refuse some lengths that were just rounded.
4. **Should `shape wedge # one-sided` be refused?** It's read as a comment, so the tile may be flipped. Refusing it would also refuse `# not one-sided`.

## 2027-01-07: a second review, after ORDER and `mirrored`
**Tried.** 2,000 random sets of shapes, of which 1,768 also got a floor with random `seen` lines, about half of them `mirrored`. Their corners' names, areas, orders, "No order" lines and refusals matched a separate exact model, apart from one area at a tie, and no other section changed. Also odd names, numbers and line ends, thin and mistyped outlines, a file cut at every byte or given twice, a link, a pipe, a folder, a full disk, the report piped back in, and about 300 larger sets for speed. **No wrong answer and no panic.** Both bugs are slowness, timed with up to four runs at once on four cores.

### Bugs, worst first (all fixed)
1. **An order takes 7 minutes for a floor in many colors.** This Python prints the star and cross floor in diagonal bands of 40 colors, with its 560 ways as `seen`:

       k = 40
       for i in range(k):
           print(f"shape s{i}\nangles 1/4 5/8\nsides 5 5\nrepeat 8")
           print(f"shape c{i}\nangles 1/4 3/8 3/4 3/8\nsides 5 5 5 5\nrepeat 4")
       print("floor 120000")
       for i in range(k):
           for j in [(i - d) % k for d in (0, 1, 7, 8)]:
               print(f"seen s{i}.1 c{j}.3\nseen s{i}.2 c{j}.2\nseen s{i}.2 c{j}.4")
           print(f"seen s{i}.1 c{(i - 7) % k}.1 s{(i + 1) % k}.1 c{i}.1")
           print(f"seen s{i}.1 c{i}.1 s{(i + 7) % k}.1 c{(i - 1) % k}.1")

   That's just 240 equations in 640 unknowns, so it should take seconds, as README.md says that 695,155 `seen` lines do. `--brief` took 425 s, with no hint that it would, and under 0.1 s without the `seen` lines. With 30 colors it took 66 s. With the colors laid at random, 20 took up to 16 s, 30 took 53 s and 40 took 165 s.
2. **A range of rectangles takes minutes, even under both limits.** This prints the 55 rectangles with whole sides up to 10:

       for a in $(seq 10); do for b in $(seq $a 10); do
         printf "shape r${a}x$b\nangles 1/4 1/4\nsides $a $b\nrepeat 2\n"
       done; done

   They have 2,530 sorts and as many ways. The report should take seconds: the limit of 5,000 sorts is there to stop the shares taking minutes, and README.md gives 6 s for 3,210. It took 205 s, against 0.4 s for the `--brief` that it suggests. With sides up to 11 (3,696 sorts), I stopped it after 9 minutes. `--brief` slows too, to 62 s for sides up to 13 and 168 s for 14. With `floor 120000` added to those, I stopped it after 9 minutes.

### Damaged text
- NOTES.md's last line lost its start in a2c1706, so the rule can't be read. It began "- An area counts as a tie". It has since been mended.
- README.md's last line under "Proved" lost its start in 1a5a744. This review mends that.

### For the owner to decide
1. **Should angles that nearly match get a warning, as lengths do?** Take a star with `angles 1/6 2/3` and `repeat 6`, and a rhombus with `angles 0.1667 0.3333` and `repeat 2`, both with `sides 5 5`. The star is called useless and none is ordered, with no warning. With `1/6 1/3`, up to half of the tiles can be stars.
2. **Should `mirrored` know of left and right tiles that are cut as two shapes?** Take `left`, with `angles 1/4 1/4 3/8 1/8` and `sides 5 5 7.071 10`, and its mirror image `right`. With `floor 10000`, `mirrored` and `seen left.1 left.4 left.3 left.2`, the order is 267 left and 0 right, with no warning. If both are one-sided, the file is refused, though the mirrored point can be laid with no flip. Both follow NOTES.md, whose open question this bears on.
3. **Should the order remark on a shape that's in no `seen`?** If examples/old-floor.tiles has only `seen square.1 square.1 square.1 square.1`, it orders 0 octagons and says nothing more. An overlooked way gives "No order" only if the rest can't balance without it.
4. **Should a doubtful mark in a comment be refused?** `shape wedge #2 one-sided` is, but `shape wedge #2 one sided` and `shape wedge # 2 one-sided` are tiles that get flipped.

## 2027-01-07: a third review, of measured and curved tiles
**Tried.** 1,000 random repeating floors of irregular triangles and four-sided tiles, some one-sided. None was refused or ruled out, each of their points was listed once, and each order covered the floor's real count. Then 1,000 subsets of those tiles, with sides split, bent or mirrored, of which 285 were ruled out. Their printed scores, examples, "No meeting point has" lines and warnings of close lengths were read back and held. No share, ratio or count of ways changed with the unit, the shapes' order or the first corner. Also fish scales and wavy tiles with up to 360 corners, rosette wedges, the regular polygons up to 42 sides, the largest `repeat`, odd options and file names, UTF-16, and closed standard streams. **No wrong answer and no panic.** Both bugs are slowness, timed with up to four runs at once on four cores. The second review's bugs and NOTES.md's cut line were still open then.

### Bugs, worst first (all fixed)
1. **Fifty measured triangles get no verdict in 9 minutes, even with `--brief`.** This Python prints the tiles of a real repeating floor, measured to a degree and a millimeter:

       import cmath, random
       n = 5
       random.seed(1)
       move = [complex(random.uniform(-2, 2), random.uniform(-2, 2)) for _ in range(n * n)]
       for k in range(2 * n * n):
           i, j, half = k // 2 // n, k // 2 % n, k % 2
           cell = [(i, j), (i + 1, j), (i + 1, j + 1), (i, j + 1), (i, j)][2 * half:][:3]
           p = [complex(10 * x, 10 * y) + move[x % n * n + y % n] for x, y in cell]
           e = [p[(c + 1) % 3] - p[c] for c in range(3)]
           h = [round(cmath.phase(z) / cmath.tau * 360) for z in e]
           print(f"shape t{k}\nangles", *(f"{(180 - h[c] + h[c - 1]) % 360}/360" for c in range(3)))
           print("sides", *(f"{abs(z):.1f}" for z in e))

   They should get "NOT RULED OUT" in seconds. They have 6,740 sorts, and README.md gives under 1 s for triangles with 14,584. I stopped `--brief` after 9 minutes, with nothing printed. With `.2f` for the sides, it takes 5 s. With `n = 4` (32 triangles, 2,121 sorts and 7,118 ways, so under both limits), `--brief` took 67 s and the full report 214 s. Try these along with the second review's rectangles, which may be the same bug.
2. **Writing angles more exactly turns seconds into minutes and gigabytes.** This prints the 31 rhombuses whose diagonals are as two different whole numbers up to 10, with angles to nine places, as a calculator gives them:

       from math import atan, gcd, pi
       top, places = 10, 9
       for b in range(2, top + 1):
           for a in range(1, b):
               if gcd(a, b) == 1:
                   x = round(atan(a / b) / pi, places)
                   print(f"shape r{a}x{b}\nangles {x:.{places}f} {0.5 - x:.{places}f}")
                   print("sides 5 5\nrepeat 2")

   With six places, the full report takes 19 s and 200 MB. With nine, I stopped both it and `--brief` after 7 minutes, at 4.9 GB each, with nothing printed and no hint. It should take about as long either way. README.md warns only that the sorts can be many, and the digits don't add to those: with `top = 9`, six places give 5,610 sorts in 8 s and 60 MB, and nine give 5,436 sorts in 109 s and 970 MB.

### For the owner to decide
1. **Should there be a limit on finding the sorts, or an early warning?** README.md says that there's none, and an ordinary set runs into that. For the 12 triangles whose angles are multiples of 15°, with their corners on one circle, `--brief` passed 6 GB in 29 s, with nothing printed, and I stopped it. So did the 18 rhombuses in steps of 5°, in 43 s. The 8 such triangles in steps of 18° take 54 s and 760 MB. Your ticket on long lists asked for "seconds and little memory, however many ways there are".
2. **Should seen points that can't be in one floor get a remark?** Take a square `w` with sides of 5 and a hexagon `h` with sides of 7, which can never touch. With `floor 120000`, `seen w.1 w.1 w.1 w.1` and `seen h.1 h.1 h.1`, no floor has just those points. Yet the order is `0 to 4800` and `0 to 943`, since the equations balance. Two colors of square get a table too, if the points where the colors meet were overlooked. That follows the ticket, and README.md names the gap.
3. **Should a floor that's smaller than one tile get a warning?** examples/old-floor.tiles is 12 square meters, with lengths in cm. With `floor 12`, or with `floor 120.000` for 120,000, it has 1 octagon to lay in place of 824, and says nothing more.
