#!/bin/sh
# Releases 300,000 trades as tables of 200 products by 100 partners, with and without
# --largest-first, and snoops on the results. It can take ten minutes. PROGRAM has to be the absolute
# path of the built program.
set -eu

snoop=$(cd "$(dirname "$0")/../test" && pwd)/snoop.py
folder=$(mktemp -d)
trap 'rm -r "$folder"' EXIT
cd "$folder"
python3 "$snoop" 300000 200 100
