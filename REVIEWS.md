# Reviews

## 2027-01-07: an independent review
**Tried.** The built program on 600 random sets of 6-, 8-, 10- and 12-fold shapes, with no panic. On the 522 smaller ones, the printed ways matched a separate brute-force search, and each example had just the shapes that weren't called useless. Also odd names and numbers, a file given twice, a link, a pipe, a folder, a full disk, the report piped back in, outlines at the edge of each rule, and families of rhombuses, triangles and stars of growing size.

### Bugs, worst first (all fixed)
1. **A tile that's marked one-sided is flipped.** `shape wedge #2 one-sided`, with `angles 1/4 1/6 1/12` and `sides 1 2 1.732`, should be one-sided or refused, by rule 3. The report listed flipped corners, and its example had "6 wedge, flipped".
2. **`--brief` runs out of time and memory on a few thin shapes.** The seven rhombuses of a 28-fold pattern have a few thousand sorts of meeting point, so their counting test should take about a second. It took 53 s and 4.2 GB, and the eight of a 32-fold pattern don't fit in memory.
3. **An outline that crosses itself at a corner is taken for a tile.** `angles 1/4 1/4 3/4 3/4 1/4 1/4 1/4 1/2 1/2 1/4` with `sides 1 3 1 3 1 2 1 1 1 2` is a slot that goes out through the far side, so NOTES.md says that it's refused. It's refused when that side isn't split, but like this it got "NOT RULED OUT".

### For the owner to decide
1. **Should the full report stop, or skip its list, when that's too long to read?** It tries to list every way, as the spec says, and keeps all their orders in memory first. Two rhombuses with equal sides and tips of 1/64 and 1/32 print nothing while memory grows (350 MB after 10 s), though `--brief` answers at once. They have under 1,000 sorts of meeting point, so nothing suggests `--brief`. A cap would be a limit that the spec doesn't have.
2. **Is each sort's share worth its time?** The five triangles whose angles are sixteenths of a turn take 5 minutes, nearly all of it on the shares of their 14,584 sorts, and under a second with `--brief`. The program does suggest `--brief` at once. Leaving those shares out above some number of sorts would save the time.
3. **Is 1% of the perimeter too forgiving for a long, thin tile?** A strip with four right angles and `sides 100 1 100 3` is accepted with no warning, and its two ends then don't match. A tighter test would refuse some lengths that were just rounded.
4. **Should `shape wedge # one-sided` be refused?** It's read as a comment, so the tile may be flipped. Refusing it would also refuse `# not one-sided`.
