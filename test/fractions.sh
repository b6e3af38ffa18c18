#!/bin/sh
# Runs the built program on README.md's parish, where only 19 fractions fit in a million digits.
set -e

parish="$(dirname "$0")/../examples/parish.csv"

start=$(date +%s)
"$PROGRAM" "$parish" --digits 1000000 --generations 19 > short
took=$(( $(date +%s) - start + 1 ))

timeout $(( 4 * took )) "$PROGRAM" "$parish" --digits 1000000 --generations 100 > long
grep '^Generation [0-9]*: ' short > fractions
[ "$(wc -l < fractions)" -eq 19 ]
grep '^Generation [0-9]*: ' long | cmp - fractions
