#!/bin/sh
# Tests that with some 800 companies, --insiders takes at most ten times as long as a run without it,
# and keeps that run's counts. It can take over a minute. PROGRAM has to be the absolute path of the
# built program.
set -eu

folder=$(mktemp -d)
trap 'rm -r "$folder"' EXIT
cd "$folder"
"$PROGRAM" invent --trades 60000 --products 100 --partners 50 > trades.csv
release() {
  "$PROGRAM" release trades.csv --each year --table product,partner --table product,port "$@"
}

start=$(date +%s)
release --out usual > usual.txt
seconds=$(($(date +%s) - start))
release --out safer --insiders --deadline "$((10 * seconds))s" > safer.txt

[ "$(grep -c ' more against insiders$' safer.txt)" = 6 ]
sed 's/, [0-9]* more against insiders$//' safer.txt | diff usual.txt -
