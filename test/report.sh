#!/bin/sh
# Runs the built program's report, with no terminal, on about a million rows: a bus every 3 minutes
# for a month, on a route with 80 stops. One person rides from each stop to the next.
set -eux

awk 'BEGIN {
  print "route,date,departure,sequence,stop,on,off"
  for (day = 1; day <= 31; day++)
    for (minute = 300; minute < 1500; minute += 3)
      for (stop = 1; stop <= 80; stop++)
        printf "1,2026-03-%02d,%d:%02d,%d,Stop %d,%d,%d\n",
          day, minute / 60, minute % 60, stop, stop, (stop < 80), (stop > 1)
}' > march.csv

"$PROGRAM" --report march.csv < /dev/null > report.csv

# The heading, and 79 legs for each of 400 departures on 3 kinds of day.
test "$(wc -l < report.csv)" -eq $((1 + 79 * 400 * 3))
test "$(tail -n 1 report.csv)" = "1,,Sun,24:57,79,Stop 79,5,0,1,0,1,0"

# With 60 on for every 40 off, the loads are 48, or 60 if the ons are trusted.
sed -e 's/,1,\([01]\)$/,60,\1/' -e 's/,1$/,40/' march.csv > missed.csv
"$PROGRAM" --report --allow 20 missed.csv < /dev/null > report.csv
test "$(tail -n +2 report.csv | cut -d , -f 9,11 | uniq)" = "48,48"
"$PROGRAM" --report --allow 20 --trust-ons missed.csv < /dev/null > report.csv
test "$(tail -n +2 report.csv | cut -d , -f 9,11 | uniq)" = "60,60"

"$PROGRAM" --help > help.txt
grep -q -e '--trust-ons  *keep the ons as counted' help.txt
grep -q -e '--trust-ons when the ons come from ticket machines' help.txt
