# Notes

## Open questions about the spec
None.

## Rules that must always hold
1. The corners at every listed meeting point total exactly one turn, and the sides that touch have the same length.
2. Either every way for corners to meet is listed, and a rotated copy isn't listed again, or none is and the report says that there are more than 1,000,000. It says so only when there are.
3. I'm told that there are more than 1,000,000 sorts only when there are, and I never get a report from just some of them.
4. A tile that I marked as one-sided is never flipped.
5. I'm never told that a set can't cover a floor, that a shape is useless or that a ratio is forced, if some floor would show otherwise.
6. Every proportion is exact, and each end of a range really solves the equations.
7. Passing the counting test is never presented as proof that a tiling exists.
8. Neither the limit on ways nor the one on the sorts' shares changes COUNTING TEST, ORDER, the verdict or the exit code. A warning changes nothing else in the report, nor the exit code.
9. No repeating floor with just the points seen (any, if none is given) needs more of a shape for my floor's area, by the printed areas, than the top of `to lay`.
10. I'm told "No order" only when no repeating floor has just the points seen: every one of them, and no other.
11. A valid `floor` block changes no section but ORDER, nor the verdict or the exit code.
12. A `seen` stands for its mirror image only with `mirrored`, and any order that I then get is the one that I'd get by writing out the mirror images myself.

## Other rules
- A shape is refused if it has fewer than 3 corners, if its angles don't total a polygon's, if its outline crosses or touches itself, or if it misses closing by more than 1% of its perimeter.
- A `shape` line is refused if `one-sided` is on it but wouldn't count, as in `shape a #2 one-sided` or `shape a,one-sided`. A comment whose # has a space on each side may say anything.
- Two shapes with the same outline and different names stay apart, as two colors would.
- A shape that's its own mirror image is never shown flipped, since that changes nothing.
- Two different lengths nearly match, and get their warning, if they're within about 2% of each other.
- Each shape that misses closing gets one warning, in the file's order. It gets none if its miss is over a tenth of the shortest side by less than rounding could add, which is about 10^-14 of the perimeter for four sides.
- A rounded angle gets a warning for each shape that has it, and for each spelling, such as `.333` and `0.333`.
- With over 1,000 sorts of meeting point, a line on standard error suggests `--brief`, unless the set is refused.
- The report says if a shape can only be used flipped, or only unflipped.
- A useless shape is in no forced ratio.
- Where several example counts or scores would do, a small set gets those that the method in whole numbers finds, so that they don't depend on floats. A set is small if its faces and sorts together, times the cube of its kinds of corner, are at most 2,000,000,000. A face is a shape lying one way up.
- A `floor` block runs to the next `shape` line. Its mistakes are reported after any in the shapes, and even if the set would be ruled out.
- A stock is written in digits alone, so `3.0` is refused.
- An area counts as a tie, and may be rounded either way, if it agrees with one to 60 digits, and 4 more for each character of the shape's longest-written side.
