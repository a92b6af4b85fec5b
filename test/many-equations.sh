#!/bin/sh
# Runs the built program on sets with a hundred equations or more.
set -eu
here=$(dirname "$0")
. "$here/helpers.sh"

# These are the triangles of real floors, measured to a degree and a millimeter.
expect_exit 0 --brief "$here/measured-50.tiles"
expect_exit 0 "$here/measured-32.tiles"
expect_lines 2121 "$has_share"

# Prints the rectangles with whole sides up to $1.
rectangles() {
  for a in $(seq "$1"); do
    for b in $(seq "$a" "$1"); do
      printf 'shape r%dx%d\nangles 1/4 1/4\nsides %d %d\nrepeat 2\n' "$a" "$b" "$a" "$b"
    done
  done
}

rectangles 10 | expect_exit 0 -
expect_lines 2530 "$has_share"

# Prints a star and a cross in each of $1 colors, and starts a floor.
stars_and_crosses() {
  for color in $(seq 0 $(($1 - 1))); do
    printf 'shape s%d\nangles 1/4 5/8\nsides 5 5\nrepeat 8\n' "$color"
    printf 'shape c%d\nangles 1/4 3/8 3/4 3/8\nsides 5 5 5 5\nrepeat 4\n' "$color"
  done
  echo 'floor 120000'
}

# Takes the colors of a star, of its four crosses and of the next star in each of two directions.
seen_around_star() {
  for cross in "$2" "$3" "$4" "$5"; do
    printf 'seen %s\n' "s$1.1 c$cross.3" "s$1.2 c$cross.2" "s$1.2 c$cross.4"
  done
  printf 'seen %s\n' "s$1.1 c$4.1 s$6.1 c$2.1" "s$1.1 c$2.1 s$7.1 c$3.1"
}

# The colors go in diagonal bands.
stars_and_crosses 40 > bands
for i in $(seq 0 39); do
  seen_around_star $(for step in 0 0 39 33 32 1 7; do echo $(((i + step) % 40)); done)
done >> bands
expect_exit 0 --brief bands
expect_lines 40 '^  s.* 0 to 155$'
expect_lines 40 '^  c.* 0 to 103$'

# Prints the triangles of a repeating grid of $1 by $1 points, each moved at random from the seed $2,
# and a floor. Their floor is real, so it uses them all.
measured_triangles() {
  awk -v n="$1" -v seed="$2" '
    function draw() { seed = seed * 16807 % 2147483647; return seed % 4001 / 1000 - 2 }
    function place(corner, i, j) {
      x[corner] = 10 * i + move_x[i % n * n + j % n]
      y[corner] = 10 * j + move_y[i % n * n + j % n]
    }
    BEGIN {
      for (k = 0; k < n * n; k++) { move_x[k] = draw(); move_y[k] = draw() }
      for (i = 0; i < n; i++) for (j = 0; j < n; j++) for (half = 0; half < 2; half++) {
        place(0, i, j); place(1, i + 1, j + half); place(2, i + 1 - half, j + 1)
        for (c = 0; c < 3; c++) {
          dx = x[(c + 1) % 3] - x[c]; dy = y[(c + 1) % 3] - y[c]
          heading[c] = int(atan2(dy, dx) / atan2(0, -1) * 180 + 360.5)
          side[c] = sqrt(dx * dx + dy * dy)
        }
        printf "shape t%d-%d-%d\nangles", i, j, half
        for (c = 0; c < 3; c++) printf " %d/360", (540 - heading[c] + heading[(c + 2) % 3]) % 360
        printf "\nsides %.1f %.1f %.1f\n", side[0], side[1], side[2]
      }
      print "floor 120000"
    }'
}

for size_and_seed in '3 1' '4 2' '4 3' '5 4'; do
  measured_triangles $size_and_seed | expect_exit 0 --brief -
  expect_text out 'to lay'
  expect_lines 0 'Useless'
done

# The colors go at random, in a floor that repeats after 8 stars each way.
for seed in 1 2; do
  stars_and_crosses 40 > scattered
  awk -v seed="$seed" '
    function draw() { seed = seed * 16807 % 2147483647; return seed % 40 }
    function at(i, j) { return (i + 8) % 8 * 8 + (j + 8) % 8 }
    BEGIN {
      for (k = 0; k < 64; k++) { s[k] = draw(); c[k] = draw() }
      for (i = 0; i < 8; i++) for (j = 0; j < 8; j++)
        print s[at(i, j)], c[at(i, j)], c[at(i - 1, j)], c[at(i, j - 1)], c[at(i - 1, j - 1)],
          s[at(i + 1, j)], s[at(i, j + 1)]
    }' | while read -r colors; do seen_around_star $colors; done >> scattered
  expect_exit 0 --brief scattered
  expect_text out 'to lay'
done

{ rectangles 14; echo 'floor 120000'; } | expect_exit 0 -
expect_lines 1 '^  r10x12 .* 0 to 1000$'
