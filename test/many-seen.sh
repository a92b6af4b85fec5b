#!/bin/sh
# Runs the built program on a floor with tens of thousands of `seen` lines.
set -eu
. "$(dirname "$0")/helpers.sh"

# Prints the report from its ORDER on.
order() {
  expect_text out 'to lay'
  sed -n '/^ORDER/,$p' out
}

# Each kind of corner has just one name here, so seeing all 51,463 ways is like seeing none.
{ rhombuses 20; echo 'floor 1000'; } > rhombuses
expect_exit 0 rhombuses
order > unseen
sed -n 's/^    r/seen r/p' out >> rhombuses
expect_exit 0 --brief rhombuses
order > seen
cmp unseen seen

# Those ways have their own mirror images among them already.
echo mirrored >> rhombuses
expect_exit 0 --brief rhombuses
order > mirrored
cmp seen mirrored
