#!/bin/sh
# Runs the built program on sets whose sorts of meeting point are too many, or hard to find.
set -eu
here=$(dirname "$0")
. "$here/helpers.sh"

expect_too_many_sorts() {
  expect_exit 2 "$@"
  [ ! -s out ]
  advice='Try fewer shapes, or leave out the thinnest.'
  [ "$(cat err)" = "tiles: there are more than 1,000,000 sorts of meeting point. $advice" ]
}

triangles 12 > triangles
expect_too_many_sorts triangles
expect_too_many_sorts --brief - < "$here/twelve-triangles.tiles"
rhombuses 72 > rhombuses
expect_too_many_sorts --brief rhombuses

# These have 937,838 sorts.
rhombuses 60 | expect_exit 0 --brief -

# A mistake in the file comes first.
printf 'floor 120000\nstock kite 3\n' >> rhombuses
expect_exit 2 --brief rhombuses
expect_text err "there's no shape named kite"
[ ! -s out ]

# The sorts can also be too many by far, or come from a few shapes with hundreds of corners at a point.
triangles 18 | expect_too_many_sorts -
rhombuses 360 > rhombuses
expect_too_many_sorts rhombuses
head -n 24 rhombuses | expect_too_many_sorts -

# Prints the 31 rhombuses whose diagonals are as two whole numbers up to 10, with angles to $1 places.
exact_rhombuses() {
  awk -v places="$1" 'function gcd(a, b) { return b ? gcd(b, a % b) : a } BEGIN {
    decimal = "%." places "f"
    for (b = 2; b <= 10; b++) for (a = 1; a < b; a++) if (gcd(a, b) == 1) {
      tip = sprintf(decimal, atan2(a, b) / atan2(0, -1))
      printf "shape r%dx%d\nangles %s " decimal "\nsides 5 5\nrepeat 2\n", a, b, tip, 0.5 - tip
    }
  }'
}

exact_rhombuses 9 | expect_exit 0 --brief -
expect_exit 1 --brief "$here/exact-stars.tiles"
cmp out "$here/exact-stars.report"
exact_rhombuses 15 | expect_exit 0 -
