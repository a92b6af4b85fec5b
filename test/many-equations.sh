#!/bin/sh
# Runs the built program on sets with a hundred equations or more.
set -eu
here=$(dirname "$0")
. "$here/helpers.sh"

expect_lines() {
  found=$(grep -cE -- "$2" out) || true
  [ "$found" = "$1" ] || { echo "expected $1 lines with '$2', not $found"; exit 1; }
}

has_share='\): (share|in no repeating floor)'

# These are the triangles of real floors, measured to a degree and a millimeter.
expect_exit 0 --brief "$here/measured-50.tiles"
expect_exit 0 "$here/measured-32.tiles"
expect_lines 2121 "$has_share"

# Prints the rectangles with whole sides up to $1.
rectangles() {
  for a in $(seq "$1"); do
    for b in $(seq "$a" "$1"); do
      printf 'shape r%dx%d\nangles 1/4 1/4\nsides %d %d\nrepeat 2\n' "$a" "$b" "$a" "$b"
    done
  done
}

rectangles 10 | expect_exit 0 -
expect_lines 2530 "$has_share"

# Prints a star and a cross in each of $1 colors, and starts a floor.
stars_and_crosses() {
  for color in $(seq 0 $(($1 - 1))); do
    printf 'shape s%d\nangles 1/4 5/8\nsides 5 5\nrepeat 8\n' "$color"
    printf 'shape c%d\nangles 1/4 3/8 3/4 3/8\nsides 5 5 5 5\nrepeat 4\n' "$color"
  done
  echo 'floor 120000'
}

# Takes the colors of a star, of its four crosses and of the next star in each of two directions.
seen_around_star() {
  for cross in "$2" "$3" "$4" "$5"; do
    printf 'seen %s\n' "s$1.1 c$cross.3" "s$1.2 c$cross.2" "s$1.2 c$cross.4"
  done
  printf 'seen %s\n' "s$1.1 c$4.1 s$6.1 c$2.1" "s$1.1 c$2.1 s$7.1 c$3.1"
}

# The colors go in diagonal bands.
stars_and_crosses 40 > bands
for i in $(seq 0 39); do
  seen_around_star $(for step in 0 0 39 33 32 1 7; do echo $(((i + step) % 40)); done)
done >> bands
expect_exit 0 --brief bands
expect_lines 40 '^  s.* 0 to 155$'
expect_lines 40 '^  c.* 0 to 103$'
