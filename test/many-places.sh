#!/bin/sh
# Runs the built program on angles with many decimal places, whose sorts are hard to find.
set -eu
here=$(dirname "$0")
. "$here/helpers.sh"

# Prints the 31 rhombuses whose diagonals are as two whole numbers up to 10, with angles to $1 places.
exact_rhombuses() {
  awk -v places="$1" 'function gcd(a, b) { return b ? gcd(b, a % b) : a } BEGIN {
    decimal = "%." places "f"
    for (b = 2; b <= 10; b++) for (a = 1; a < b; a++) if (gcd(a, b) == 1) {
      tip = sprintf(decimal, atan2(a, b) / atan2(0, -1))
      printf "shape r%dx%d\nangles %s " decimal "\nsides 5 5\nrepeat 2\n", a, b, tip, 0.5 - tip
    }
  }'
}

exact_rhombuses 9 | expect_exit 0 --brief -
expect_exit 1 --brief "$here/exact-stars.tiles"
cmp out "$here/exact-stars.report"
exact_rhombuses 15 | expect_exit 0 -
