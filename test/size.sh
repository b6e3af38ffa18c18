#!/bin/sh
# Runs the built program on far more than a parish: a million families of up to 12 sons.
set -e

awk 'BEGIN {
  print "family,year,sons"
  for (n = 0; n < 1000000; n++) print "F" n "," 1550 + n % 300 "," (n % 100 == 99 ? "?" : n % 13)
}' > county.csv

start=$(date +%s)
"$PROGRAM" county.csv --generations 50 --few 10 > report
grep -q '^1,000,000 families: 990,000 counted, 10,000 set aside$' report
[ "$(grep -c 'not a count$' report)" = 10000 ]
grep -q '^ *50  1820-1849\*  ' report

"$PROGRAM" county.csv --start 1580 --end 1799 --generations 10 > report
counts='726,663 counted, 10,000 set aside, 100,020 left out as earlier than 1580'
grep -q "^1,000,000 families: $counts, 163,317 left out as later than 1799\$" report
grep -q '^ *10  1790-1819\*  ' report

# The fourth generation's fraction has thousands of digits.
"$PROGRAM" county.csv --generations 4 --digits 100000 > report
[ "$(grep '^Generation 4: ' report | wc -c)" -gt 10000 ]

# These are the most that the options allow.
"$PROGRAM" county.csv --generations 100 --few 50 > report
grep -q '^ *100  1820-1849\*  ' report
echo "a million families took $(( $(date +%s) - start )) s"
