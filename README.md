# Bus Load Landscape

A full-screen terminal viewer for a month of boarding counts. It balances each trip with small
proportional corrections, colors the load between every pair of stops, and shows how much of each
load rests on those corrections.

    stet build -o tmp/busload
    tmp/busload --sample > tmp/march.csv     # a made-up month
    tmp/busload tmp/march.csv
    tmp/busload --allow 5 --crowded 40 tmp/march.csv
    tmp/busload --trust-ons tmp/march.csv
    tmp/busload --report tmp/march.csv > tmp/report.csv

`--allow` is the allowed correction, as a percentage of a trip's ons and offs (10 by default).
`--crowded` is the load from which a bus is crowded (50 by default).
`--trust-ons` [keeps the ons as counted](#trusting-the-ons), and corrects the offs.

## The screen

    Route 7 (1/2)  6 trips, 2 excluded (over 10%)
    Stops 1-5 of 5         ┌Depot      ┌School
    Trip 1 of 6                ┌Mill       ┌Quay
                correction         ┌Market
    Mon  2 Mar 07:10        10  20  15  10   ·
    Mon  2 Mar 07:40    6%  57▁ 25▂ 49▁ 53▁  ·
    Mon  2 Mar 08:10 ✗ 34%  60▄ 80▄ 53▇ 27█  ·

Each cell is the load leaving a stop, colored from blue to red. The bar beside the figure is the
share of it that rests on corrections. A trip marked ✗ needs more than the allowed correction. It's
drawn in gray, and is left out of the averages, the busy-day loads and the counts of crowded trips.

| Keys | What they do |
|-|-|
| arrows or `h` `j` `k` `l`, PgUp, PgDn | Pan across stops and departures |
| Home, End, `g`, `G` | The first or last stop, or row |
| `[` `]` | The same time on the day before or after |
| Tab, Shift-Tab | The next or previous route |
| `-` or Esc | Zoom out, to typical hours or departures on weekdays, Saturdays and Sundays |
| `+` or Enter | Zoom in, to one trip's raw and corrected figures |
| `t` | Switch between hours and timetabled departures, or go from a trip to its departure |
| `b` | Switch hours and departures between the average and the busy-day load |
| `c` `C` | The next or previous crowded stretch |
| `x` `X` | The next or previous excluded trip |
| `v` | Color by load, or by the percentage that rests on corrections |
| `<` `>` | Allow less or more correction |
| `?`, `q` | Help, quit |

## Departures and busy days

A departure is all of a route's trips that begin in the same minute on the same kind of day
(Mon-Fri, Sat or Sun), whatever their seconds or trip labels. **This needs timetabled times in the
counts.** If they give the times at which the buses really left, the 07:10 is split over 07:10,
07:11 and so on.

The busy-day load is the smallest that at least 85% of the row's usable trips on that leg are at or
under. Its trip is the earliest with exactly that load. The bar and `v` give that trip's share that
rests on corrections, the caption names it, and zooming in selects it. Colors, `c` and `C` go by the
load that's chosen, which is named above the rows.

Among hours and departures, the last caption says how many of the usable trips on the leg were
crowded there, and how many of the row's usable trips were crowded anywhere.

## The report

`--report` prints CSV and exits, needing no terminal. It obeys `--allow` and `--crowded`. It has a
row for every leg of each departure of each route, in the screen's order.

    route,direction,days,departure,sequence,stop,trips,excluded,average,corrected_percent,busy_day,crowded_trips
    7,,Mon-Fri,07:10,1,Depot,7,1,45,1,52,3
    7,,Mon-Fri,07:10,2,Mill,7,1,33,2,40,1
    7,,Mon-Fri,07:40,1,Depot,0,0,,,,0

`sequence` and `stop` are the stop that the leg leaves. `trips` and `crowded_trips` count the usable
trips on that leg, and `excluded` counts all the departure's excluded trips, wherever they ran.
`corrected_percent` is the average's share that rests on corrections. Where `trips` is 0, `average`,
`corrected_percent` and `busy_day` are empty.

## The counts

Give it one or more CSV files in UTF-8, with a row for each stop of each trip, in any order.

    route,date,departure,sequence,stop,on,off
    7,2026-03-02,07:10,1,Depot,10,0
    7,2026-03-02,07:10,2,Mill,4,3
    7,2026-03-02,07:10,3,Quay,0,10

`departure` is when the trip began, so it's the same in all of a trip's rows. `sequence` is the
stop's number along the route, and is the same on every trip. An optional `direction` column splits
a route in two, and an optional `trip` column tells apart buses that leave together. Other columns
are ignored, but have to be valid CSV, and no heading may come twice. The files are never changed.
A spreadsheet's empty rows are skipped, above the headings or below.

All of a route's rows need a direction, or none. Likewise, rows that share a route, direction, date
and departure time, to the second, all need a `trip` label, or none. That covers all the files of a
run, and a missing column counts as blank cells. The first row that disagrees with an earlier one is
refused, with its file and line.

### Limits

- **Count the offs at the last stop.** Otherwise a usable trip can lose its last riders. Fill those
  offs in, or remove the trip.
- **A trip of all zeros is an empty bus, and a public holiday is an ordinary day.** Remove canceled
  or unsurveyed trips, and holidays, or they'll be in the averages.
- **Loads are carried past stops with no row.** Give each branch its own route or direction, or it
  will show the loads of buses that never took it.
- **A bare `"` begins a quoted cell,** which can swallow the rows up to the next one. Write out
  ditto marks, even in a column that's ignored.
- **A spreadsheet may run a name in the report that begins with `=`.** If you don't trust the counts,
  import the report's columns as text.
- **Only `--report` can take its counts from standard input,** as in `busload --report /dev/stdin`.
  To see them on the screen, save them to a file first.

## How a trip is balanced

The ons and the offs are both scaled, by the same percentage, until their totals meet, and are
rounded to whole people. Where that would leave a negative load, the trip is cut at that point, and
each part is scaled by itself.

### Trusting the ons

Use `--trust-ons` when the ons come from ticket machines, and only the offs are counted by eye.
Without it, about half of every error is taken out of the ons, so missed offs make the buses look
emptier than they were.

With it, the ons stay as counted, and the offs in each part of a trip are scaled up or down, in
proportion, to meet that part's ons. Trips are cut in the same places, and their corrections are the
same size, so the same ones are excluded. It covers every file and route, on the screen and in
`--report`, and the top line says `ons trusted`. It has no key, and does nothing to `--sample`.

**Ons after which nobody was counted off still become 0,** since there are no offs to scale up to
them. That happens at a trip's last stop, or where the surveyor stopped counting offs. They count
toward the trip's correction, and are marked as changed in its figures.

## What's proved, and what's only tested

### Proved, for any counts

A trip is *consistent* if everyone who boards gets off, and no stop has more offs than the bus
arrived with. People get off first, so a trip can be inconsistent though its totals agree and no
load is negative. A correction's *size* is the number of people added to counts or taken from them.
A *usable* trip is one that isn't excluded, and a *leg* runs from one stop to the next.

Balancing a trip, whether or not the ons are trusted:
- Corrected counts are whole people, the load never goes negative, and everyone who boards gets off.
- A trip that's already consistent is left alone, and a count of 0 stays 0.
- No smaller correction would make the trip consistent. A trip is excluded exactly when that least
  correction is over the allowance, so none is excluded at 100%.
- A trip is cut into parts only where the load would otherwise be negative, before rounding. That
  holds whether the whole trip were scaled as one, or just the two parts beside the cut.
- Corrections are proportional. A part's ons and offs are scaled to one total, and each count ends
  up less than one person from its exact share of it. If a part has no ons or no offs, that total is
  0, so everyone counted in it is taken away.
- In any other part, the total is where the ons and the offs meet when both move by the same
  percentage, to the nearest person. If the ons are trusted, it's the part's ons instead.

Trusting the ons:
- A stop's ons stay as counted if anyone was counted off at a later stop. Otherwise they become 0.
- A trip's correction is the same size as without the option, so the same trips are excluded. That
  the cuts fall in the same places is only tested.
- The ons are trusted in every trip of every route, or in none.

Keeping the counts:
- A row of the file that's added to a route is kept, and replaces no other. Once its cells have been
  read and its direction accepted, it's refused exactly when it gives a second name to its stop, is
  a second row for that stop of its trip, takes its trip's ons and offs over a billion, or leaves
  together with an earlier row of that route and direction while just one of them has a label.
- In counts that load, no route appears both with a direction and without one. On one route and
  direction, no unlabeled trip leaves at the same date and time as a labeled one.
- Each route has every trip that was added to it and no others, in order of departure, with each
  raw count at its own stop. No key changes a route.
- Reading the CSV's cells, skipping empty rows, picking the route that a row belongs to, and the
  stops' names are only tested. So are the line that a refusal gives, and that a direction is
  refused only if it disagrees with an earlier row.

The figures for a cell:
- A trip has a load from its first stop until its last, even past a stop that it skips. That load is
  the corrected ons so far, less the corrected offs.
- Each trip is in exactly one hour and one departure, those in which it began, among weekdays,
  Saturdays or Sundays.
- An hour's or a departure's cell uses all of its usable trips that run on the leg, and no others,
  under the allowance in force. It's empty only if there are none.
- The average is to the nearest person.
- A busy-day load is one that a usable trip carried there, and the smallest that at most 15% of them
  exceeded. Its trip is the earliest with that load, and the cell has that trip's share. That the
  caption names it, and that zooming in selects it, are only tested.
- The counts of crowded trips, on the leg and anywhere, are exact, and leave out excluded trips.
- The share that rests on corrections is the difference from the raw load, as a percentage of the
  corrected load, rounded up and at most 100. In an average, those differences don't cancel.

The report:
- Under the same allowance and limit for crowding, a row has the same figures that the screen is
  given for that departure and leg. Its `corrected_percent` is the average's, not the busy day's.
- Which rows the report has, their order and names, and writing them as CSV are only tested.

The jumps:
- The search for excluded trips finds all of the route's, and no others.
- The search for crowded stretches finds the fullest leg of each, and none in an excluded trip.
- The next or previous place is the nearest one found in that direction, going round at the end.
- That `c`, `C`, `x` and `X` use those searches, start from the cursor and move it to the place is
  only tested. So is which excluded trip `x` and `X` pick from an hour or a departure.

Zooming:
- No key that ends among hours or departures changes the last trip selected. That zooming in opens
  that trip, or else the row's fullest usable one, is only tested.

The proofs rely on the claims of Stet's standard library. They cover the calls that return, and not
those that panic or run out of memory.

### Only tested

The keys, the options, the cursor and all that's drawn. A plain model, in src/model.tests, works out
from a file's text what the screen should show, and shares only the balancing with the program. On
made-up surveys and on the sample, the tests compare it with the figures, bars, colors, ✗ marks and
captions after each key, and with where the jumps land. On made-up surveys, they compare it with the
report too, and with the trip that zooming in opens. Screens and reports are compared with and
without `--trust-ons`.

### Checked at run time

Overflow, indexes, and that a trip's stops are in rising order. A failure there is a panic, and not
a wrong figure.

Five million rows load in about 2 seconds, and take about 700 MB.
