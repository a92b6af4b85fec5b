# What the scripts share.

# Runs the program, saves what it prints in the files out and err, and checks its exit code.
# That's 124 if it takes over a minute.
expect_exit() {
  expected=$1
  shift
  code=0
  timeout 60 "$PROGRAM" "$@" > out 2> err || code=$?
  [ "$code" = "$expected" ] || { echo "$*: exited with $code, not $expected: $(cat err)"; exit 1; }
}

expect_text() {
  grep -qF -- "$2" "$1" || { echo "expected '$2' in $1, but it ends: $(tail "$1")"; exit 1; }
}
