#!/bin/sh
# Runs the built program, $PROGRAM, on a file and on a pipe, and checks its exit codes.
set -e

printf 'family,year,sons\nAsh,1700,0\nBirch,1701,1\nCole,1702,1\nDunn,1703,2\nElm,1704,?\n' > parish.csv

"$PROGRAM" parish.csv -g 3 > from_file
grep -q '^   6  Elm  *sons is "?", not a count$' from_file
grep -q '^ *3  1700-1729\*  48.3459%  *47.1436%  *5$' from_file
grep -q '^Generation 3: 7921/16384$' from_file

cat parish.csv | "$PROGRAM" - -g 3 | diff from_file -

expect_exit() {
  expected=$1
  shift
  code=0
  "$PROGRAM" "$@" > out 2> err || code=$?
  [ "$code" = "$expected" ] || { echo "$*: exited with $code, not $expected: $(cat err)"; exit 1; }
}

expect_exit 1 parish.csv --heirs daughters
expect_exit 2 missing.csv
expect_exit 2 parish.csv --survival 100
