#!/bin/sh
# Runs the built program, $PROGRAM, on the examples and on a large set.
set -eu
here=$(dirname "$0")
examples=$here/../examples
. "$here/helpers.sh"

expect_exit 0 "$examples/courtyard.tiles"
expect_text out 'Corners can meet in 18 ways.'
expect_text out 'no repeating floor can use pentagon'

expect_exit 0 --brief - < "$examples/false-hope.tiles"
expect_text out 'Forced ratio: pentagon : decagon = 4 : 1'
expect_text out "That isn't proof that a tiling exists."

expect_exit 0 "$examples/old-floor.tiles"
expect_text out 'square   25       824     866          300       566'

printf 'shape octagon\nangles 3/8\nsides 1\nrepeat 8\n' > octagon
expect_exit 1 octagon
expect_text out "can't cover a floor edge to edge"

expect_exit 2 missing
expect_text err 'no such file or folder'

# The six rhombuses of a 24-fold pattern have an angle for each multiple of 1/24 below 1/2. So their
# ways are the necklaces of numbers from 1 to 11 that total 24, of which there are 695,155.
rhombuses 24 > rhombuses
expect_exit 0 rhombuses
expect_text out 'Corners can meet in 695,155 ways.'
expect_text err '--brief leaves them out'
[ "$(grep '^    r' out | sort -u | wc -l)" = 695155 ]

# Those of a 32-fold pattern meet in over 100 million ways, which --brief has no need to find.
rhombuses 32 > rhombuses
timeout 20 "$PROGRAM" --brief rhombuses > out || { echo "--brief failed, or took 20 s"; exit 1; }
expect_text out 'r8     0 to 1'

# Prints a square in each of several colors, for each count of colors. No two counts share a side.
squares() {
  side=0
  for colors; do
    side=$((side + 1))
    for color in $(seq "$colors"); do
      printf 'shape s%d-%d\nangles 1/4\nsides %d\nrepeat 4\n' "$side" "$color" "$side"
    done
  done
}

expect_no_ways() {
  expect_text out "  Corners can meet in more than 1,000,000 ways, so the ways aren't listed."
  [ "$(sed '/^COUNTING TEST/q' out | grep -c '^    ')" = 0 ]
}

expect_no_shares() {
  expect_text out "  There are $1 sorts, which is more than 5,000, so their shares aren't worked out."
  [ "$(grep -c '^  [^ ].*)$' out)" = "$(echo "$1" | tr -d ,)" ]
  [ "$(grep -c 'in no repeating floor' out)" = 0 ]
}

# Squares in k colors meet in (k^4 + k^2 + 2k) / 4 ways, so these make just a million.
squares 44 22 11 4 2 1 1 > squares
expect_exit 0 squares
expect_text out 'Corners can meet in 1,000,000 ways.'
[ "$(grep '^    s' out | sort -u | wc -l)" = 1000000 ]

squares 44 22 11 4 2 1 1 1 > squares
expect_exit 0 squares
expect_no_ways

# The five triangles whose angles are sixteenths of a turn, with their corners on one circle.
printf 'shape t%s\nangles %s\nsides %s\n' \
  1 '1/16 1/16 6/16' '0.707 0.383 0.383' \
  2 '1/16 2/16 5/16' '0.924 0.383 0.707' \
  3 '1/16 3/16 4/16' '1 0.383 0.924' \
  4 '2/16 2/16 4/16' '1 0.707 0.707' \
  5 '2/16 3/16 3/16' '0.924 0.707 0.924' > triangles
expect_exit 0 triangles
expect_no_shares 14,584
expect_text out 'Corners can meet in 151,262 ways.'
[ "$(grep '^    t' out | sort -u | wc -l)" = 151262 ]

rhombuses 28 > rhombuses
expect_exit 0 rhombuses
expect_no_ways
[ "$(grep -cE '\): (share|in no repeating floor)' out)" = 3210 ]

rhombuses 32 > rhombuses
expect_exit 0 rhombuses
expect_no_ways
expect_no_shares 7,434

# Past both limits, a set still gets its order. r8 is the square.
echo 'floor 1000' >> rhombuses
expect_exit 0 rhombuses
expect_no_ways
expect_no_shares 7,434
expect_text out 'r8     1         0 to 1000  0 to 1000    0         0 to 1000'

# Prints the report from its ORDER on.
order() {
  expect_text out 'to lay'
  sed -n '/^ORDER/,$p' out
}

# Each kind of corner has just one name here, so seeing all 51,463 ways is like seeing none.
{ rhombuses 20; echo 'floor 1000'; } > rhombuses
expect_exit 0 rhombuses
order > unseen
sed -n 's/^    r/seen r/p' out >> rhombuses
expect_exit 0 --brief rhombuses
order > seen
cmp unseen seen

# Those ways have their own mirror images among them already.
echo mirrored >> rhombuses
expect_exit 0 --brief rhombuses
order > mirrored
cmp seen mirrored
