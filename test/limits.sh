#!/bin/sh
# Runs the built program on each side of the limits on listed ways and on the sorts' shares.
set -eu
. "$(dirname "$0")/helpers.sh"

# The six rhombuses of a 24-fold pattern have an angle for each multiple of 1/24 below 1/2. So their
# ways are the necklaces of numbers from 1 to 11 that total 24, of which there are 695,155.
rhombuses 24 > rhombuses
expect_exit 0 rhombuses
expect_text out 'Corners can meet in 695,155 ways.'
expect_text err '--brief leaves them out'
[ "$(grep '^    r' out | sort -u | wc -l)" = 695155 ]

# Those of a 32-fold pattern meet in over 100 million ways, which --brief has no need to find.
rhombuses 32 > rhombuses
timeout 20 "$PROGRAM" --brief rhombuses > out || { echo "--brief failed, or took 20 s"; exit 1; }
expect_text out 'r8     0 to 1'

# Prints a square in each of several colors, for each count of colors. No two counts share a side.
squares() {
  side=0
  for colors; do
    side=$((side + 1))
    for color in $(seq "$colors"); do
      printf 'shape s%d-%d\nangles 1/4\nsides %d\nrepeat 4\n' "$side" "$color" "$side"
    done
  done
}

expect_no_ways() {
  expect_text out "  Corners can meet in more than 1,000,000 ways, so the ways aren't listed."
  [ "$(sed '/^COUNTING TEST/q' out | grep -c '^    ')" = 0 ]
}

expect_no_shares() {
  expect_text out "  There are $1 sorts, which is more than 5,000, so their shares aren't worked out."
  [ "$(grep -c '^  [^ ].*)$' out)" = "$(echo "$1" | tr -d ,)" ]
  [ "$(grep -c 'in no repeating floor' out)" = 0 ]
}

# Squares in k colors meet in (k^4 + k^2 + 2k) / 4 ways, so these make just a million.
squares 44 22 11 4 2 1 1 > squares
expect_exit 0 squares
expect_text out 'Corners can meet in 1,000,000 ways.'
[ "$(grep '^    s' out | sort -u | wc -l)" = 1000000 ]

squares 44 22 11 4 2 1 1 1 > squares
expect_exit 0 squares
expect_no_ways

# These are the five whose angles are sixteenths of a turn.
triangles 8 > triangles
expect_exit 0 triangles
expect_no_shares 14,584
expect_text out 'Corners can meet in 151,262 ways.'
[ "$(grep '^    t' out | sort -u | wc -l)" = 151262 ]

rhombuses 28 > rhombuses
expect_exit 0 rhombuses
expect_no_ways
expect_lines 3210 "$has_share"

rhombuses 32 > rhombuses
expect_exit 0 rhombuses
expect_no_ways
expect_no_shares 7,434

# Past both limits, a set still gets its order. r8 is the square.
echo 'floor 1000' >> rhombuses
expect_exit 0 rhombuses
expect_no_ways
expect_no_shares 7,434
expect_text out 'r8     1         0 to 1000  0 to 1000    0         0 to 1000'

