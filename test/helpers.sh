#!/bin/sh
# Tests solvers that leave helper processes behind, which a fake solver can't do.
set -eu

cat > trades.csv << END
company,product,partner,value
Acme,tin,North,7001
B,tin,South,5000
C,tin,South,5000
B,tea,North,5000
C,tea,North,5000
B,tea,South,5000
C,tea,South,5000
END

release() { timeout 20 "$PROGRAM" release trades.csv --table product,partner "$@"; }
release --out usual > /dev/null

# Makes a solver of a line of bash.
solver() {
  printf '#!/usr/bin/env bash\n%s\n' "$2" > "$1"
  chmod +x "$1"
}

# Whether a helper outlives its solver can be a matter of chance, so each gets several runs.
expect_released() {
  for run in 1 2 3 4 5; do
    release --solver "./$1" --out "$1-$run" > report || { echo "$1: $(cat report)"; exit 1; }
    diff -r usual "$1-$run"
  done
}

cat > pool << 'END'
#!/usr/bin/env python3
import multiprocessing, os, subprocess, sys
def solve(question):
    return subprocess.check_output([os.environ["PROGRAM"], "solve"], input=question, text=True)
if __name__ == "__main__":
    with multiprocessing.get_context("spawn").Pool(1) as pool:
        print(pool.apply(solve, (sys.stdin.read(),)), end="")
END
chmod +x pool
expect_released pool

solver logger 'exec 2> >(tee -a log >&2); exec "$PROGRAM" solve'
expect_released logger

solver sleeper 'sleep 8 > /dev/null 2>&1 & exec "$PROGRAM" solve'
expect_released sleeper
