# What the scripts share.

# Runs the program, saves what it prints in the files out and err, and checks its exit code.
# That's 124 if it takes over a minute.
expect_exit() {
  expected=$1
  shift
  code=0
  timeout 60 "$PROGRAM" "$@" > out 2> err || code=$?
  [ "$code" = "$expected" ] || { echo "$*: exited with $code, not $expected: $(cat err)"; exit 1; }
}

expect_text() {
  grep -qF -- "$2" "$1" || { echo "expected '$2' in $1, but it ends: $(tail "$1")"; exit 1; }
}

# Prints the rhombuses of a pattern with this many folds, which is a multiple of 4.
rhombuses() {
  for k in $(seq $(($1 / 4))); do
    printf 'shape r%d\nangles %d/%d %d/%d\nsides 1 1\nrepeat 2\n' "$k" "$k" "$1" $(($1 / 2 - k)) "$1"
  done
}
