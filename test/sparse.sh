#!/bin/sh
# Tests that a sparse table, in which most cells with trade are sensitive, is released in good time.
set -eu

"$PROGRAM" invent --trades 5000 --products 300 --partners 100 > trades.csv
"$PROGRAM" release trades.csv --table product,partner --out out --deadline 60s > report || true
echo 'released product+partner.csv: 29391 cells, 4018 sensitive, 1 more hidden' | diff - report
