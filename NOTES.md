# Notes

## Open questions
None.

## Rules that must always hold
1. Corrected counts are whole people, the load never goes negative, and everyone who boards gets
   off.
2. A trip that's already consistent is left alone.
3. Corrections are proportional, and no larger than the trip needs, so no trip is excluded that a
   smaller correction could have saved. A trip is cut into parts only where one scaling would leave
   a negative load.
4. A trip that needs more than the allowance in force is in no average, busy-day load or count of
   crowded trips, and every other trip counts in them.
5. Every trip that was loaded stays visible, with its raw counts as the surveyor wrote them.
6. The jump keys reach every crowded stretch and every excluded trip of a route, and nothing else.
7. Every trip is in exactly one hour, and in exactly one departure.
8. A busy-day load is one that a usable trip really carried on that leg, and the smallest that at
   most 15% of them exceeded.
9. The report and the screen give the same figures.
10. With `--trust-ons`, a stop's ons stay as counted if anyone was counted off at a later stop of the
    trip. The offs in each part of a trip meet that part's ons and keep their proportions, each to
    less than one person from its exact share.
11. In counts that load, all of a route's rows have a direction or none do, and trips that leave
    together on one route and direction are all labeled, whatever the order of rows and files.
12. Zooming in from an average opens the last trip selected, if it's in the row, and otherwise the
    row's fullest usable trip.

## Other rules
- People get off first, so a trip is inconsistent if more get off than the bus arrived with, even
  where those who then get on would cover the gap. Nobody gets off at a trip's first stop, or on at
  its last.
- The allowed correction is 10% of a trip's ons and offs together, and 50 people or more is crowded
  on every route, unless the analyst changes those.
- `--trust-ons` covers every file and route of a run, and all that goes by corrected counts. It
  changes neither where a trip is cut nor the size of its correction, so the same trips are
  excluded. With `--sample`, it does nothing.
- With `--trust-ons`, ons after which nobody was counted off become 0, and no offs are made up.
- With `--trust-ons`, the top line says `ons trusted` at every zoom. The words take their room from
  the route's name, and come before the counts of trips, so a narrow screen cuts those off first.
- Cuts are judged before rounding, so a trip is cut even where rounding would have hidden the
  negative load.
- Corrections that cancel within a trip show "as counted", as when 11 on and 1 off become 10 on and
  0 off.
- Names are compared as they're written, so `Out` and `out` are two directions.
- The part of a load that rests on corrections is its difference from the load that the raw counts
  give, as a share of the corrected load, up to 100%. In an average, those differences don't cancel.
- Percentages round up, so 0% means untouched. Average loads round to the nearest person, with a
  half going up, and it's the rounded figure that's colored and called crowded.
- An excluded trip shows the loads that it would have if it were corrected. It's never crowded.
- A crowded stretch is one or more crowded legs in a row, and the jump lands on its fullest leg, or
  the first of them in a tie. Among hours and departures, it's the chosen load, average or busy-day,
  that has to be crowded. Jumps stay on the route, and wrap around.
- From an hour or a departure, `x` and `X` zoom in on the first trip that it left out. If it left
  out none, they do that for the next or previous row that left any out.
- Zooming in from a busy-day load selects its trip, which is the earliest usable one with exactly
  that load. An empty cell follows rule 12, like an average. The fullest trip is the one with the
  most aboard at the cursor, or the earliest in a tie. A row with no usable trip opens an excluded
  one.
- Among hours and departures, Tab and Shift-Tab select no trip, so the last one is kept. At the
  other zooms, they select the new route's nearest trip.
- `t` keeps the stop. It goes from an hour to its first departure, from a departure to its hour, and
  from a trip to its departure. `-` from the trips returns to whichever was used last, hours at
  first.
- The choice of average or busy-day load lasts across zooms and routes. Among trips and in one trip,
  `b` does nothing.
- The counts of crowded trips go by each trip's own loads, whichever load is shown.
- In one trip's figures, up and down move along the stops, and left and right change the trip. `v`
  changes nothing there, but switches the grid that `-` returns to.
- `[` and `]` go by the selected row's time, so they drift after a day with no trip at that time. Of
  buses that leave together, they land on the first.
- A trip belongs to the hour and the minute in which it began. Times run to 47:59, so 25:10 on a
  Friday is in a weekday's hour 25. Public holidays aren't known.
- A stop with no row wasn't served. The load is carried past it, and a trip counts in no average
  before its first stop or after its last.
- A bad row stops the loading, with its file and line, and exit code 1. That includes a blank
  count, a second row for one stop of a trip, and two names for one sequence number of a route.
  Under rule 11, the bad row is the first that disagrees with an earlier one.
- A trip's ons and offs can add up to at most a billion, which keeps the arithmetic exact. The grid
  shows a load or a count of trips of 1,000 or more as `1k+`, and the caption has the figure.
- A load, count or percentage that's cut off by the screen's edge ends in `…`.
- A long route name or trip label is shortened, to leave room for the figures after it.
- Spaces around a heading or a cell are ignored, including no-break ones.
- Rows of blank cells are skipped, above the headings or below, and count in line numbers. Above the
  headings, they needn't have as many cells as the headings, or the same separator.
- Rows share a route only if their routes and their directions both match. So route `7 out` with no
  direction is kept apart from route `7` in the direction `out`, though their titles read the same.
- The report's lines end in LF. It writes a sequence as a plain number, so `010` is `10`. It changes
  no name, even one that begins with `=`, which a spreadsheet may take for a formula.
- At a route's last stop, which no leg leaves, the caption only counts the trips crowded anywhere.
