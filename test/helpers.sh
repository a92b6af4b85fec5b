# What the scripts share.

# Runs the program, saves what it prints in the files out and err, and checks its exit code.
# That's 124 if it takes over a minute.
expect_exit() {
  expected=$1
  shift
  code=0
  timeout 60 "$PROGRAM" "$@" > out 2> err || code=$?
  [ "$code" = "$expected" ] || { echo "$*: exited with $code, not $expected: $(cat err)"; exit 1; }
}

expect_text() {
  grep -qF -- "$2" "$1" || { echo "expected '$2' in $1, but it ends: $(tail "$1")"; exit 1; }
}

expect_lines() {
  found=$(grep -cE -- "$2" out) || true
  [ "$found" = "$1" ] || { echo "expected $1 lines with '$2', not $found"; exit 1; }
}

has_share='\): (share|in no repeating floor)'

# Prints the rhombuses of a pattern with this many folds, which is a multiple of 4.
rhombuses() {
  for k in $(seq $(($1 / 4))); do
    printf 'shape r%d\nangles %d/%d %d/%d\nsides 1 1\nrepeat 2\n' "$k" "$k" "$1" $(($1 / 2 - k)) "$1"
  done
}

# Prints the triangles whose angles are multiples of half a turn over $1, with their corners on one
# circle.
triangles() {
  awk -v n="$1" 'function side(k) { return sin(atan2(0, -1) * k / n) } BEGIN {
    for (a = 1; a < n; a++) for (b = a; (c = n - a - b) >= b; b++) {
      printf "shape t%d-%d\nangles %d/%d %d/%d %d/%d\n", a, b, a, 2 * n, b, 2 * n, c, 2 * n
      printf "sides %.3f %.3f %.3f\n", side(c), side(a), side(b)
    }
  }'
}
