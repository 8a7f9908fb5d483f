#!/bin/sh
# Tests solvers that leave helper processes behind, which a fake solver can't do.
set -eu
. "$(dirname "$0")/common.sh"

cat > trades.csv << END
company,product,partner,value
Acme,tin,North,7001
B,tin,South,5000
C,tin,South,5000
B,tea,North,5000
C,tea,North,5000
B,tea,South,5000
C,tea,South,5000
END

release() { timeout 20 "$PROGRAM" release trades.csv --table product,partner "$@"; }
release --out usual > /dev/null

# Whether a helper outlives its solver can be a matter of chance, so each gets several runs.
expect_released() {
  for run in 1 2 3 4 5; do
    release --solver "./$1" --out "$1-$run" > report || { echo "$1: $(cat report)"; exit 1; }
    diff -r usual "$1-$run"
  done
}

cat > pool << 'END'
#!/usr/bin/env python3
import multiprocessing, os, subprocess, sys
def solve(question):
    return subprocess.check_output([os.environ["PROGRAM"], "solve"], input=question, text=True)
if __name__ == "__main__":
    with multiprocessing.get_context("spawn").Pool(1) as pool:
        print(pool.apply(solve, (sys.stdin.read(),)), end="")
END
chmod +x pool
expect_released pool

make_solver logger 'exec 2> >(tee -a log >&2); exec "$PROGRAM" solve'
expect_released logger

make_solver sleeper 'sleep 8 > /dev/null 2>&1 & exec "$PROGRAM" solve'
expect_released sleeper

# Only what the solver itself does decides the outcome, whatever its helper holds open or ignores.
# A helper that held up the run would take it past its limit of 20 seconds.
count=0
expect_report() {
  count=$((count + 1))
  make_solver "solver$count" "$helper & echo \$! >> helpers; $1"
  release --solver "./solver$count" --timeout "${3:-30s}" --out "out$count" > report || true
  grep -q "$2" report || { echo "$helper & $1: expected '$2', but got: $(cat report)"; exit 1; }
}

for helper in \
  'sleep 100' \
  'sleep 100 <&0' \
  'sleep 100 > /dev/null 2>&1' \
  'setsid sleep 100' \
  '(trap "" TERM HUP INT; exec sleep 100)'
do
  expect_report '"$PROGRAM" solve' '^released'
  diff -r usual "out$count"
  expect_report '"$PROGRAM" solve; exit 3' 'solver 1 ended with code 3$'
  expect_report '"$PROGRAM" solve; kill -9 $$' 'solver 1 ended with code 137$'
  expect_report '"$PROGRAM" solve | tr -d "}"' 'solver 1 printed no answer'
  expect_report '"$PROGRAM" solve | sed "s/\[/[9/"' "solver 1 gave figures that don't fit"
  expect_report '"$PROGRAM" solve; wait' 'solver 1 timed out$' 500ms
done

expect_stopped helpers
