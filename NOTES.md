# Notes

## Rules that must always hold
1. Corrected counts are whole people, the load never goes negative, and everyone who boards gets
   off.
2. A trip that's already consistent is left alone.
3. Corrections are proportional, and no larger than the trip needs, so no trip is excluded that a
   smaller correction could have saved. A trip is cut into parts only where one scaling would leave
   a negative load. That's judged before rounding, even if rounding would have hidden it.
4. A trip that needs more than the allowance in force is in no average, busy-day load or count of
   crowded trips, and every other trip counts in them.
5. Every trip that was loaded stays visible, with its raw counts as the surveyor wrote them.
6. The jump keys reach every crowded stretch and every excluded trip of a route, and nothing else.
7. Every trip is in exactly one hour, and in exactly one departure: those in which it began.
8. A busy-day load is one that a usable trip really carried on that leg, and the smallest that at
   most 15% of them exceeded.
9. The report and the screen give the same figures.
10. With `--trust-ons`, a stop's ons stay as counted if anyone was counted off at a later stop of
    the trip. Otherwise they become 0, and no offs are made up. The offs in each part of a trip meet
    that part's ons and keep their proportions, each to less than one person from its exact share.
    The cuts and the size of the correction are as without it, so the same trips are excluded.
11. In counts that load, all of a route's rows have a direction or none do. Trips that leave
    together on one route and direction are all labeled, whatever the order of rows and files.
12. Zooming in from a busy-day load selects its trip. From an average or an empty cell, it selects
    the last trip selected, if that's in the row. Otherwise it selects the row's usable trip with
    the most aboard at the cursor, and the earliest in a tie, or an excluded one if none is usable.

## Other rules

### Reading the counts
- A bad row stops the loading, with its file and line, and exit code 1. That includes a blank
  count, a second row for one stop of a trip, and two names for one sequence number of a route.
- A row that's wrong in several ways is refused for the first of these: a cell that can't be read,
  its direction, its stop's name, its label, a second row for its stop, and too many people.
- Spaces around a heading or a cell are ignored, including no-break ones. Headings can be in any
  case, so `on` and `ON` are the same heading twice.
- Rows share a route only if their routes and their directions both match as they're written. So
  `Out` and `out` are two directions, and route `7 out` with no direction is kept apart from route
  `7` in the direction `out`, though their titles read the same.
- A sequence is a number, so `010` is `10`, and the report writes it that way.
- Times run to 47:59, so 25:10 on a Friday is in a weekday's hour 25.
- Skipped rows count in line numbers. Below the headings, a row of blank cells needs as many cells
  as the headings. Above them, such rows can have any number of cells, and another separator, but
  one separator has to make all of them blank. So `;;` twice is skipped, but after `;;` a line `|`
  is taken for the headings, and the file is refused there.

### The figures
- A load is marked by its own difference from the raw load. So corrections that cancel within a trip
  show "as counted", as when 11 on and 1 off become 10 on and 0 off.
- Percentages round up, so 0% means untouched. An average's half rounds up, and it's the rounded
  figure that's colored and called crowded.
- An excluded trip shows the loads that it would have if it were corrected. It's never crowded.
- The counts of crowded trips go by each trip's own loads, whichever load is shown. At a route's
  last stop, which no leg leaves, the caption only counts the trips crowded anywhere.
- The report's lines end in LF.

### The keys
- A crowded stretch is one or more crowded legs in a row, and the jump lands on its fullest leg, or
  the first of them in a tie. Jumps stay on the route, and wrap around.
- From an hour or a departure, `x` and `X` zoom in on the first trip that it left out. If it left
  out none, they do that for the next or previous row that left any out.
- Among hours and departures, Tab and Shift-Tab select no trip, so the last one is kept. At the
  other zooms, they select the new route's nearest trip.
- `t` keeps the stop. It goes from an hour to its first departure, and from a departure to its hour.
  `-` from the trips returns to whichever was used last, hours at first.
- The choice of average or busy-day load lasts across zooms and routes. Among trips and in one trip,
  `b` does nothing.
- In one trip's figures, up and down move along the stops, and left and right change the trip. `v`
  changes nothing there, but switches the grid that `-` returns to.
- `[` and `]` go by the selected row's time, so they drift after a day with no trip at that time. Of
  buses that leave together, they land on the first.
- `=` is the same as `+`, and Space is the same as PgDn.

### Fitting the screen
- The grid shows a load or a count of trips of 1,000 or more as `1k+`, and the caption has the
  figure.
- A load, count or percentage that's cut off by the screen's edge ends in `…`.
- A long route name or trip label is shortened, to leave room for the figures after it. The top
  line's `ons trusted`, which is there at every zoom, also takes its room from the route's name. It
  comes before the counts of trips, so a narrow screen cuts those off first.
