#!/bin/sh
# Runs the built program on each side of the limit on sorts of meeting point.
set -eu
here=$(dirname "$0")
. "$here/helpers.sh"

expect_too_many_sorts() {
  expect_exit 2 "$@"
  [ ! -s out ]
  advice='Try fewer shapes, or leave out the thinnest.'
  [ "$(cat err)" = "tiles: there are more than 1,000,000 sorts of meeting point. $advice" ]
}

triangles 12 > triangles
expect_too_many_sorts triangles
expect_too_many_sorts --brief - < "$here/twelve-triangles.tiles"
rhombuses 72 > rhombuses
expect_too_many_sorts --brief rhombuses

# These have 937,838 sorts.
rhombuses 60 | expect_exit 0 --brief -

# A mistake in the file comes first.
printf 'floor 120000\nstock kite 3\n' >> rhombuses
expect_exit 2 --brief rhombuses
expect_text err "there's no shape named kite"
[ ! -s out ]

# The sorts can also be too many by far, or come from a few shapes with hundreds of corners at a point.
triangles 18 | expect_too_many_sorts -
rhombuses 360 > rhombuses
expect_too_many_sorts rhombuses
head -n 24 rhombuses | expect_too_many_sorts -
