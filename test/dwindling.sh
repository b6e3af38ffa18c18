#!/bin/sh
# Runs the built program at both limits, on a line that needs a founder count of 121 digits.
set -e

awk 'BEGIN {
  print "family,year,sons"
  for (n = 0; n < 1000; n++) print "F" n ",1700," (n < 990 ? 0 : n % 13)
}' > parish.csv

timeout 120 "$PROGRAM" parish.csv --generations 100 --few 50 > report
grep -q '^ *100  1700-1729\*  >99.9999%  *<0.0001%  *[0-9,]*$' report
