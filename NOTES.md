# Notes

## Open questions
- **Can someone get off at the stop where they got on?** We say no. People get off first, so a trip
  is inconsistent if more get off than the bus arrived with, even where those who then get on would
  cover the gap. So nobody gets off at a trip's first stop, or on at its last.
- **What is the allowed correction?** The spec gives no figure. We allow 10% of all that a trip's
  surveyor counted, ons and offs together, and the analyst can change that. It's strict on quiet
  trips: 3 on and 2 off needs 20%.
- **What is crowded?** The spec gives no figure here either. We say 50 people or more, on every
  route, and the analyst can change that.
- **Does a load rest on corrections that cancel?** We say no, and only compare it with the raw load.
  If 11 on and 1 off become 10 on and 0 off, that load of 10 shows "as counted". Adding up every
  change so far would show it, but would also count people who have since got off.
- **Should a trip be cut where rounding would have hidden the negative load?** We say yes, so that
  the cuts don't depend on the rounding. Saying no would change 2 of the sample's 1,802 trips, by
  one person aboard, and neither's total correction.
- **Are `Out` and `out` one direction?** We say no. Names are compared as they're written, so those
  are two routes, each with its own averages. Ignoring case would also merge routes `7a` and `7A`.

## Rules that must always hold
1. Corrected counts are whole people, the load never goes negative, and everyone who boards gets
   off.
2. A trip that's already consistent is left alone.
3. Corrections are proportional, and no larger than the trip needs, so no trip is excluded that a
   smaller correction could have saved. A trip is cut into parts only where one scaling would leave
   a negative load.
4. A trip that needs more than the allowed correction is in no average, and every other trip is.
5. Every trip that was loaded stays visible, with its raw counts as the surveyor wrote them.
6. The jump keys reach every crowded stretch and every excluded trip of a route, and nothing else.

## Other rules
- The part of a load that rests on corrections is its difference from the load that the raw counts
  give, as a share of the corrected load, up to 100%. In an average, those differences don't cancel.
- Percentages round up, so 0% means untouched. Average loads round to the nearest person, with a
  half going up, and it's the rounded figure that's colored and called crowded.
- An excluded trip shows the loads that it would have if it were corrected. It's never crowded.
- A crowded stretch is one or more crowded legs in a row, and the jump lands on its fullest leg, or
  the first of them in a tie. Among hours, it's the average that has to be crowded. Jumps stay on
  the route, and wrap around.
- From hours, `x` and `X` zoom in on the first trip that the hour left out. If it left out none,
  they do that for the next or previous hour that left any out.
- Zooming in from an hour returns to the last trip if it's in that hour, and otherwise opens the
  hour's fullest usable trip at the cursor.
- In one trip's figures, up and down move along the stops, and left and right change the trip.
- A trip belongs to the hour in which it began. Times run to 47:59, so 25:10 on a Friday is a
  weekday's hour 25. Public holidays aren't known.
- A stop with no row wasn't served. The load is carried past it, and a trip counts in no average
  before its first stop or after its last.
- A bad row stops the loading, with its file and line, and exit code 1. That includes a blank
  count, a second row for one stop of a trip, and two names for one sequence number of a route.
- A trip's ons and offs can add up to at most a billion, which keeps the arithmetic exact. The grid
  shows a load or a count of trips of 1,000 or more as `1k+`, and the caption has the figure.
- A load, count or percentage that's cut off by the screen's edge ends in `…`.
- A long route name or trip label is shortened, to leave room for the figures after it.
- Spaces around a heading or a cell are ignored, including no-break ones.
- Rows share a route only if their routes and their directions both match. So route `7 out` with no
  direction is kept apart from route `7` in the direction `out`, though their titles read the same.
