#!/bin/sh
# Tests the output and exit codes of the built program, $PROGRAM. It runs in an empty folder.
set -eu
. "$(dirname "$0")/common.sh"

# Runs a command, saves what it prints in the files out and err, and checks its exit code.
expect_exit() {
  expected_code=$1
  shift
  code=0
  "$@" > out 2> err || code=$?
  if [ "$code" != "$expected_code" ]; then
    echo "$*: expected exit code $expected_code, but got $code: $(cat err)"
    exit 1
  fi
}

expect_text() {
  grep -qF -- "$2" "$1" || { echo "expected '$2' in $1, but got: $(cat "$1")"; exit 1; }
}

echo '{"unknowns":1,"equations":[],"target":0,"ceiling":9}' > question
expect_exit 0 "$PROGRAM" solve < question
expect_text out '{"lowest":[0],"highest":[9]}'

"$PROGRAM" invent > trades.csv
release() {
  "$PROGRAM" release trades.csv --each year --table product,partner --table product,port "$@"
}

# The tables are the same, however many jobs there are.
expect_exit 0 release --out one --jobs 1
expect_exit 0 release --out many --jobs 16
diff -r one many
[ "$(ls one | wc -l)" = 6 ]

expect_exit 2 release --out one
expect_text err "isn't empty"

# Spare solvers take over from one that's missing, one that lies and one that fails.
make_solver liar "echo '"'{"lowest":[0],"highest":[999999]}'"'"
make_solver honest 'exec "$PROGRAM" solve'
expect_exit 0 release --out spare --solver ./missing --solver ./liar --solver false --solver ./honest
diff -r one spare

# This solver ignores SIGTERM, and leaves the waiting to a child of its own.
make_solver stuck 'trap "" TERM; sleep 100 & echo $! >> children; wait'
expect_exit 1 release --out timeout --solver ./stuck --timeout 500ms
expect_text out 'solver 1 timed out'
expect_exit 1 release --out deadline --solver ./stuck --deadline 1s
expect_text out 'the deadline came'
[ -z "$(ls -A timeout)$(ls -A deadline)" ]

# It's only waited for once, and not on each of some hundred questions.
expect_exit 0 release --out overtaken --solver ./stuck --solver ./honest --timeout 2s --deadline 20s
diff -r one overtaken

expect_stopped children

expect_exit 0 "$PROGRAM" --help
expect_text out usage
