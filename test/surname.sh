#!/bin/sh
# Runs the built program on a name with 10,000 founders, whose lines dwindle, and on a far larger one.
set -e

awk 'BEGIN {
  print "family,year,sons"
  for (n = 0; n < 10000; n++) print "F" n " Ash," 1700 + n % 30 "," n % 13
  for (n = 0; n < 4001; n++) print "F" n " Nash," 1730 + n % 120 "," (n % 97 == 0 ? 1 + n % 5 : 0)
}' > parish.csv

timeout 10 "$PROGRAM" parish.csv --surname Ash > report
grep -q '^The name Ash, from 10,000 founding families$' report
grep -q '^ *1  1700-1729  *10000  59985  <0.0001%  *<0.0001%$' report
grep -q '^ *4  1790-1819  *0  *0  64.4649%  *15.2237%$' report
grep -q '^Last recorded in 1700-1729, with heirs.$' report

# A million families all bear the name, and a tenth of them found it.
awk 'BEGIN {
  print "family,year,sons"
  for (n = 0; n < 1000000; n++) print "F" n " Ash," 1550 + n % 300 "," (n % 100 == 99 ? "?" : n % 13)
}' > county.csv

timeout 120 "$PROGRAM" county.csv --surname Ash --generations 100 > report
grep -q '^The name Ash, from 100,020 founding families$' report
grep -q '^ *100  4520-4549\*  *-  *-  <0.0001%  *<0.0001%$' report

# Half a million are before the first period, and the rest only mention the name. All are listed.
awk 'BEGIN {
  print "family,year,sons\nEd Ash,1700,0"
  for (n = 0; n < 500000; n++) print "Al Ash,1690,?\nJo Ash jun.,1700," n % 5
}' > county.csv

timeout 120 "$PROGRAM" county.csv --surname Ash > report
[ "$(grep '^Incomplete, and before' report | cut -d : -f 2 | wc -w)" -eq 500000 ]
[ "$(grep '^Mentioned, but not' report | cut -d : -f 2 | wc -w)" -eq 500000 ]
