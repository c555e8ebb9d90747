#!/bin/sh
# Runs the built program's report, with no terminal, on about a million rows: a bus every 3 minutes
# for a month, on a route with 80 stops. One person rides from each stop to the next.
set -eux

awk 'BEGIN {
  print "route,date,departure,sequence,stop,on,off"
  for (day = 1; day <= 31; day++)
    for (minute = 300; minute < 1500; minute += 3)
      for (stop = 1; stop <= 80; stop++)
        printf "1,2026-03-%02d,%d:%02d,%d,Stop %d,%d,%d\n",
          day, minute / 60, minute % 60, stop, stop, (stop < 80), (stop > 1)
}' > march.csv

"$PROGRAM" --report march.csv < /dev/null > report.csv

# The heading, and 79 legs for each of 400 departures on 3 kinds of day.
test "$(wc -l < report.csv)" -eq $((1 + 79 * 400 * 3))
test "$(tail -n 1 report.csv)" = "1,,Sun,24:57,79,Stop 79,5,0,1,0,1,0"
