#!/bin/sh
# Runs the built program, $PROGRAM, on the examples, and for each exit code.
set -eu
here=$(dirname "$0")
examples=$here/../examples
. "$here/helpers.sh"

expect_exit 0 "$examples/courtyard.tiles"
expect_text out 'Corners can meet in 18 ways.'
expect_text out 'no repeating floor can use pentagon'

expect_exit 0 --brief - < "$examples/false-hope.tiles"
expect_text out 'Forced ratio: pentagon : decagon = 4 : 1'
expect_text out "That isn't proof that a tiling exists."

expect_exit 0 "$examples/old-floor.tiles"
expect_text out 'square   25       824     866          300       566'

# Prints README.md's block that has this label.
readme_block() {
  awk -v opening='```'"$1" '/^```/ { is_inside = $0 == opening; next } is_inside' "$here/../README.md"
}

# README.md shows just that file and that report.
readme_block tiles | cmp - "$examples/old-floor.tiles"
readme_block report | cmp - out

printf 'shape octagon\nangles 3/8\nsides 1\nrepeat 8\n' > octagon
expect_exit 1 octagon
expect_text out "can't cover a floor edge to edge"

expect_exit 2 missing
expect_text err 'no such file or folder'
