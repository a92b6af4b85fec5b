#!/bin/sh
# Runs the built program, $PROGRAM, on the examples and on a large set.
set -eu
here=$(dirname "$0")
examples=$here/../examples
. "$here/helpers.sh"

# Prints the rhombuses of a pattern with this many folds, which is a multiple of 4.
rhombuses() {
  for k in $(seq $(($1 / 4))); do
    printf 'shape r%d\nangles %d/%d %d/%d\nsides 1 1\nrepeat 2\n' "$k" "$k" "$1" $(($1 / 2 - k)) "$1"
  done
}

expect_exit 0 "$examples/courtyard.tiles"
expect_text out 'Corners can meet in 18 ways.'
expect_text out 'no repeating floor can use pentagon'

expect_exit 0 --brief - < "$examples/false-hope.tiles"
expect_text out 'Forced ratio: pentagon : decagon = 4 : 1'
expect_text out "That isn't proof that a tiling exists."

expect_exit 0 "$examples/old-floor.tiles"
expect_text out 'square   25       824     866          300       566'

printf 'shape octagon\nangles 3/8\nsides 1\nrepeat 8\n' > octagon
expect_exit 1 octagon
expect_text out "can't cover a floor edge to edge"

expect_exit 2 missing
expect_text err 'no such file or folder'

# The six rhombuses of a 24-fold pattern have an angle for each multiple of 1/24 below 1/2. So their
# ways are the necklaces of numbers from 1 to 11 that total 24, of which there are 695,155.
rhombuses 24 > rhombuses
expect_exit 0 rhombuses
expect_text out 'Corners can meet in 695,155 ways.'
expect_text err '--brief leaves them out'
[ "$(grep '^    r' out | sort -u | wc -l)" = 695155 ]

# Those of a 32-fold pattern meet in over 100 million ways, which --brief has no need to find.
rhombuses 32 > rhombuses
timeout 20 "$PROGRAM" --brief rhombuses > out || { echo "--brief failed, or took 20 s"; exit 1; }
expect_text out 'r8     0 to 1'

# Prints a square in each of several colors, for each count of colors. No two counts share a side.
squares() {
  side=0
  for colors; do
    side=$((side + 1))
    for color in $(seq "$colors"); do
      printf 'shape s%d-%d\nangles 1/4\nsides %d\nrepeat 4\n' "$side" "$color" "$side"
    done
  done
}

expect_no_ways() {
  expect_text out "  Corners can meet in more than 1,000,000 ways, so the ways aren't listed."
  [ "$(sed '/^COUNTING TEST/q' out | grep -c '^    ')" = 0 ]
}

expect_no_shares() {
  expect_text out "  There are $1 sorts, which is more than 5,000, so their shares aren't worked out."
  [ "$(grep -c '^  [^ ].*)$' out)" = "$(echo "$1" | tr -d ,)" ]
  [ "$(grep -c 'in no repeating floor' out)" = 0 ]
}

# Squares in k colors meet in (k^4 + k^2 + 2k) / 4 ways, so these make just a million.
squares 44 22 11 4 2 1 1 > squares
expect_exit 0 squares
expect_text out 'Corners can meet in 1,000,000 ways.'
[ "$(grep '^    s' out | sort -u | wc -l)" = 1000000 ]

squares 44 22 11 4 2 1 1 1 > squares
expect_exit 0 squares
expect_no_ways

# The five triangles whose angles are sixteenths of a turn, with their corners on one circle.
printf 'shape t%s\nangles %s\nsides %s\n' \
  1 '1/16 1/16 6/16' '0.707 0.383 0.383' \
  2 '1/16 2/16 5/16' '0.924 0.383 0.707' \
  3 '1/16 3/16 4/16' '1 0.383 0.924' \
  4 '2/16 2/16 4/16' '1 0.707 0.707' \
  5 '2/16 3/16 3/16' '0.924 0.707 0.924' > triangles
expect_exit 0 triangles
expect_no_shares 14,584
expect_text out 'Corners can meet in 151,262 ways.'
[ "$(grep '^    t' out | sort -u | wc -l)" = 151262 ]

rhombuses 28 > rhombuses
expect_exit 0 rhombuses
expect_no_ways
[ "$(grep -cE '\): (share|in no repeating floor)' out)" = 3210 ]

rhombuses 32 > rhombuses
expect_exit 0 rhombuses
expect_no_ways
expect_no_shares 7,434

# Past both limits, a set still gets its order. r8 is the square.
echo 'floor 1000' >> rhombuses
expect_exit 0 rhombuses
expect_no_ways
expect_no_shares 7,434
expect_text out 'r8     1         0 to 1000  0 to 1000    0         0 to 1000'

# Prints the report from its ORDER on.
order() {
  expect_text out 'to lay'
  sed -n '/^ORDER/,$p' out
}

# Each kind of corner has just one name here, so seeing all 51,463 ways is like seeing none.
{ rhombuses 20; echo 'floor 1000'; } > rhombuses
expect_exit 0 rhombuses
order > unseen
sed -n 's/^    r/seen r/p' out >> rhombuses
expect_exit 0 --brief rhombuses
order > seen
cmp unseen seen

# Those ways have their own mirror images among them already.
echo mirrored >> rhombuses
expect_exit 0 --brief rhombuses
order > mirrored
cmp seen mirrored

# Prints the triangles whose angles are multiples of half a turn over $1, with their corners on one
# circle.
triangles() {
  awk -v n="$1" 'function side(k) { return sin(atan2(0, -1) * k / n) } BEGIN {
    for (a = 1; a < n; a++) for (b = a; (c = n - a - b) >= b; b++) {
      printf "shape t%d-%d\nangles %d/%d %d/%d %d/%d\n", a, b, a, 2 * n, b, 2 * n, c, 2 * n
      printf "sides %.3f %.3f %.3f\n", side(c), side(a), side(b)
    }
  }'
}

expect_too_many_sorts() {
  expect_exit 2 "$@"
  [ ! -s out ]
  advice='Try fewer shapes, or leave out the thinnest.'
  [ "$(cat err)" = "tiles: there are more than 1,000,000 sorts of meeting point. $advice" ]
}

triangles 12 > triangles
expect_too_many_sorts triangles
rhombuses 72 > rhombuses
expect_too_many_sorts --brief rhombuses

# A mistake in the file comes first.
printf 'floor 120000\nstock kite 3\n' >> rhombuses
expect_exit 2 --brief rhombuses
expect_text err "there's no shape named kite"
[ ! -s out ]

# The sorts can also be too many by far, or come from a few shapes with hundreds of corners at a point.
triangles 18 | expect_too_many_sorts -
rhombuses 360 > rhombuses
expect_too_many_sorts rhombuses
head -n 24 rhombuses | expect_too_many_sorts -

# Prints the 31 rhombuses whose diagonals are as two whole numbers up to 10, with angles to $1 places.
exact_rhombuses() {
  awk -v places="$1" 'function gcd(a, b) { return b ? gcd(b, a % b) : a } BEGIN {
    decimal = "%." places "f"
    for (b = 2; b <= 10; b++) for (a = 1; a < b; a++) if (gcd(a, b) == 1) {
      tip = sprintf(decimal, atan2(a, b) / atan2(0, -1))
      printf "shape r%dx%d\nangles %s " decimal "\nsides 5 5\nrepeat 2\n", a, b, tip, 0.5 - tip
    }
  }'
}

exact_rhombuses 9 | expect_exit 0 --brief -
expect_exit 1 --brief "$here/exact-stars.tiles"
cmp out "$here/exact-stars.report"
exact_rhombuses 15 | expect_exit 0 -
