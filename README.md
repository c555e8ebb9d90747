# Bus Load Landscape

This program shows an analyst where and when buses are crowded. She gives it a month of counts of
people getting on and off, and explores them in a full-screen terminal, or prints a report.

Surveyors' ons and offs rarely agree, so the program first balances each trip with small
proportional corrections. It then colors the load between every pair of stops, and shows how much of
each load rests on those corrections.

## Words used here

- A *trip* is one journey of one bus along its route. A *leg* runs from one stop to the next, and
  its *load* is the number of people aboard.
- A trip is *consistent* if everyone who boards gets off, and no stop has more offs than the bus
  arrived with. People get off first, so a trip can be inconsistent though its totals agree and no
  load is negative. Nobody can get off at a trip's first stop, or on at its last.
- A correction's *size* is the number of people added to counts or taken from them, to make a trip
  consistent. The *allowance* limits it, as a percentage of the trip's ons and offs together.
- A trip that needs more than the allowance is *excluded*, and any other trip is *usable*. An
  excluded trip stays visible, but is left out of the averages, the busy-day loads and the counts of
  crowded trips.
- A *departure* is all of a route's trips that begin in the same minute on the same kind of day
  (Mon-Fri, Sat or Sun), whatever their seconds or trip labels. An *hour* is the same for an hour.
- The *busy-day load* of an hour or a departure is the smallest that at least 85% of its usable
  trips on that leg are at or under. Its trip is the earliest with exactly that load.

## A first example

Build the program, save these counts of four trips, and open them.

    stet build -o tmp/busload
    cat > tmp/counts.csv <<END
    route,date,departure,sequence,stop,on,off
    7,2026-03-02,07:10,1,Depot,20,0
    7,2026-03-02,07:10,2,Mill,10,5
    7,2026-03-02,07:10,3,Quay,0,25
    7,2026-03-02,08:10,1,Depot,40,0
    7,2026-03-02,08:10,2,Mill,25,5
    7,2026-03-02,08:10,3,Quay,0,54
    7,2026-03-03,08:10,1,Depot,35,0
    7,2026-03-03,08:10,2,Mill,20,5
    7,2026-03-03,08:10,3,Quay,0,50
    7,2026-03-04,08:10,1,Depot,45,0
    7,2026-03-04,08:10,2,Mill,20,5
    7,2026-03-04,08:10,3,Quay,0,20
    END
    tmp/busload tmp/counts.csv

The screen has a row for each trip, and begins like this.

    Route 7 (1/1)  4 trips, 1 excluded (over 10%)
    Stops 1-3 of 3         ┌Depot
    Trip 1 of 4                ┌Mill
                correction         ┌Quay
    Mon  2 Mar 07:10        20  25   ·
    Mon  2 Mar 08:10    5%  38▁ 57▁  ·
    Tue  3 Mar 08:10        35  50   ·
    Wed  4 Mar 08:10 ✗ 45%  25▆ 29█  ·

Each cell is the load leaving a stop, colored from blue to red. The bar beside the figure is the
share of it that rests on corrections. Monday's 08:10 had 65 ons and 59 offs, and a correction of 5%
balanced it. Wednesday's would need 45%, so it's excluded, marked ✗ and drawn in gray.

Press `t` to see the departures, and then `c` to jump to a crowded one. The cursor lands on the 54,
and the captions at the bottom of the screen explain it.

    Mon-Fri 07:10      1/1  20  25   ·
    Mon-Fri 08:10      2/3  37▁ 54▁  ·

    54 aboard over 2 trips, 3% rests on corrections: Mill → Quay
    Mon-Fri 08:10: averages 2 trips, and leaves out 1
    2 of 2 trips crowded on this leg, and 2 of 2 anywhere

So the weekday 08:10 is crowded from Mill to Quay. Press `q` to quit, and print the report.

    tmp/busload --report tmp/counts.csv

Its last row is that departure and leg.

    route,direction,days,departure,sequence,stop,trips,excluded,average,corrected_percent,busy_day,crowded_trips
    7,,Mon-Fri,07:10,1,Depot,1,0,20,0,20,0
    7,,Mon-Fri,07:10,2,Mill,1,0,25,0,25,0
    7,,Mon-Fri,08:10,1,Depot,2,1,37,3,38,0
    7,,Mon-Fri,08:10,2,Mill,2,1,54,3,57,2

For more to explore, the program can make up a whole month.

    tmp/busload --sample > tmp/march.csv
    tmp/busload --allow 5 --crowded 40 tmp/march.csv

## Options

- `--allow PERCENT` sets the allowance, which is 10 by default.
- `--crowded PEOPLE` sets the load from which a bus is crowded on any route, which is 50 by default.
- `--trust-ons` [keeps the ons as counted](#trusting-the-ons), and corrects the offs.
- `--report` prints [the report](#the-report) and exits, and needs no terminal.
- `--sample` prints a made-up month of counts and exits.

## Keys

| Keys | What they do |
|-|-|
| arrows or `h` `j` `k` `l`, PgUp, PgDn | Pan across stops and departures |
| Home, End, `g`, `G` | The first or last stop, or row |
| `[` `]` | The same time on the day before or after |
| Tab, Shift-Tab | The next or previous route |
| `-` or Esc | Zoom out, to typical hours or departures on weekdays, Saturdays and Sundays |
| `+` or Enter | Zoom in, to one trip's raw and corrected figures |
| `t` | Switch between hours and timetabled departures, or go from a trip to its departure |
| `b` | Switch hours and departures between the average and the busy-day load |
| `c` `C` | The next or previous crowded stretch |
| `x` `X` | The next or previous excluded trip |
| `v` | Color by load, or by the percentage that rests on corrections |
| `<` `>` | Allow less or more correction |
| `?`, `q` | Help, quit |

Among hours and departures, the colors, `c` and `C` go by the load that `b` has chosen, which is
named above the rows. For a busy-day load, the bar and `v` give the share of its trip's load that
rests on corrections, the caption names that trip, and zooming in selects it. The last caption says
how many of the usable trips on the leg were crowded there, and how many of the row's usable trips
were crowded anywhere.

## The report

The report is CSV, with a row for every leg of each departure of each route, in the screen's order.
It obeys `--allow`, `--crowded` and `--trust-ons`.

`sequence` and `stop` are the stop that the leg leaves. `trips` and `crowded_trips` count the usable
trips on that leg, and `excluded` counts all the departure's excluded trips, wherever they ran.
`corrected_percent` is the average's share that rests on corrections. Where `trips` is 0, `average`,
`corrected_percent` and `busy_day` are empty.

## The counts

Give the program one or more CSV files in UTF-8, with the columns of the example above. They need a
row for each stop of each trip, in any order.

`departure` is when the trip began, so it's the same in all of a trip's rows. `sequence` is the
stop's number along the route, and is the same on every trip. An optional `direction` column splits
a route in two, and an optional `trip` column tells apart buses that leave together. Other columns
are ignored, but have to be valid CSV, and no heading may come twice. The files are never changed.
A spreadsheet's empty rows are skipped, above the headings or below.

All of a route's rows need a direction, or none. Likewise, rows that share a route, direction, date
and departure time, to the second, all need a `trip` label, or none. That covers all the files that
are opened together, and a missing column counts as blank cells. The first row that disagrees with
an earlier one is refused, with its file and line.

### Limits

- **Departures need timetabled times.** If the counts give the times at which the buses really left,
  the 07:10 is split over 07:10, 07:11 and so on.
- **Count the offs at the last stop.** Otherwise a usable trip can lose its last riders. Fill those
  offs in, or remove the trip.
- **A trip of all zeros is an empty bus, and a public holiday is an ordinary day.** Remove canceled
  or unsurveyed trips, and holidays, or they'll be in the averages.
- **Loads are carried past stops with no row.** Give each branch its own route or direction, or it
  will show the loads of buses that never took it.
- **A bare `"` begins a quoted cell,** which can swallow the rows up to the next one. Write out
  ditto marks, even in a column that's ignored.
- **A spreadsheet may run a name in the report that begins with `=`.** The report changes no name,
  so if you don't trust the counts, import its columns as text.
- **Only `--report` can take its counts from standard input,** as in `busload --report /dev/stdin`.
  To see them on the screen, save them to a file first.
- **A trip's ons and offs can add up to at most a billion,** which keeps the arithmetic exact.
- **All the counts are held in memory.** Five million rows load in about 2 seconds, and take 700 to
  850 MB.

## How a trip is balanced

The ons and the offs are both scaled, by the same percentage, until their totals meet, and are
rounded to whole people. Where that would leave a negative load, the trip is cut at that point into
*parts*, and each part is scaled by itself.

### Trusting the ons

Use `--trust-ons` when the ons come from ticket machines, and only the offs are counted by eye.
Without it, about half of every error is taken out of the ons, so missed offs make the buses look
emptier than they were.

With it, the ons stay as counted, and the offs in each part of a trip are scaled up or down, in
proportion, to meet that part's ons. Trips are cut in the same places, and their corrections are the
same size, so the same ones are excluded. It covers every file and route, on the screen and in
`--report`, and the top line says `ons trusted`. It has no key, and does nothing to `--sample`.

**Ons after which nobody was counted off still become 0,** since there are no offs to scale up to
them. That happens at a trip's last stop, or where the surveyor stopped counting offs. They count
toward the trip's correction, and are marked as changed in its figures.

## What's proved, and what's only tested

`stet prove --thorough` checks the proofs, and `stet test --thorough --scripts` runs the tests.

### Proved, for any counts

The name after each rule is the function or the type that has its claims. The proofs rely on the
claims of Stet's standard library. They cover the calls that return, and not those that panic or run
out of memory.

These hold for balancing a trip, whether or not the ons are trusted (src/balance.stet and
src/trip.stet).
- Corrected counts are whole people, the load never goes negative, and everyone who boards gets off
  (`balance`, by `is_consistent`).
- A trip that's already consistent is left alone, and a count of 0 stays 0 (`balance`).
- No smaller correction would make the trip consistent (`balance`). A trip is excluded exactly when
  that least correction is over the allowance, so none is excluded at 100% (`Trip.is_usable`).
- A trip is cut into parts only where the load would otherwise be negative, before rounding. That
  holds whether the whole trip were scaled as one, or just the two parts beside the cut (`balance`,
  by `is_scaled_in_parts`).
- Corrections are proportional. A part's ons and offs are scaled to one total, and each count ends
  up less than one person from its exact share of it (`balance_part`, by `is_one_scaling`).
- If a part has no ons or no offs, that total is 0, so everyone counted in it is taken away. In any
  other part, it's where the ons and the offs meet when both move by the same percentage, to the
  nearest person. If the ons are trusted, it's the part's ons instead (`agreed_total`).

These hold for trusting the ons (src/balance.stet and src/survey/build_routes.stet).
- A stop's ons stay as counted if anyone was counted off at a later stop. Otherwise they become 0
  (`balance`, by `keeps_ons`).
- A trip's correction is the same size as without the option, so the same trips are excluded
  (`trust_keeps_correction`).
- The ons are trusted in every trip of every route, or in none (`Survey.into_routes`).

These hold for keeping the counts (src/survey.stet and src/survey/build_routes.stet).
- A row of the file that's added to a route is kept, and replaces no other. Once its cells have been
  read and its direction accepted, it's refused exactly when it gives a second name to its stop, is
  a second row for that stop of its trip, takes its trip's ons and offs over a billion, or leaves
  together with an earlier row of that route and direction while just one of them has a label
  (`RouteRows.add`).
- In counts that load, no route appears both with a direction and without one. On one route and
  direction, no unlabeled trip leaves at the same date and time as a labeled one
  (`Survey.into_routes`).
- Each route has every trip that was added to it and no others, with each raw count at its own stop
  (`Survey.into_routes`). They're in order of departure (`Route`, in src/route.stet).

These hold for the figures (src/app/figures.stet, src/typical.stet and src/trip.stet).
- A trip has a load from its first stop until its last, even past a stop that it skips. That load is
  the corrected ons so far, less the corrected offs (`Trip.load_leaving`).
- Each trip is in exactly one hour and one departure, those in which it began, among weekdays,
  Saturdays or Sundays (`Route.slot_of`, in src/route.stet).
- An hour's or a departure's cell uses all of its usable trips that run on the leg, and no others,
  under the allowance in force. It's empty only if there are none (`App.cell`).
- The average is to the nearest person (`Tally.load`).
- A busy-day load is one that a usable trip carried there, and the smallest that at most 15% of them
  exceeded. Its trip is the earliest with that load, and the cell has that trip's share
  (`App.busy_day_trip` and `App.cell`).
- The counts of crowded trips, on the leg and anywhere, are exact, and leave out excluded trips
  (`App.crowding_on_leg` and `App.crowding_anywhere`).
- The share that rests on corrections is the difference from the raw load, as a percentage of the
  corrected load, rounded up and at most 100 (`Tally.percent_corrected`). In an average, those
  differences don't cancel (`tally`).
- Under the same allowance and limit for crowding, a row of the report has the same figures that the
  screen is given for that departure and leg. Its `corrected_percent` is the average's, not the busy
  day's (`agrees_with_screen`, in src/report.stet).

These hold for the keys (src/app.stet, src/app/jumping.stet and src/jumps.stet).
- No key changes a route, and none that ends among hours or departures changes the last trip
  selected (`App.act`).
- The search for excluded trips finds all of the route's, and no others (`App.excluded_trips`).
- The search for crowded stretches finds the fullest leg of each, and none in an excluded trip
  (`App.crowded_places`).
- The next or previous place is the nearest one found in that direction, going round at the end
  (`next` and `previous`).

### Only tested

- Reading the CSV's cells, skipping empty rows, picking the route that a row belongs to, and the
  stops' names are only tested. So are the line that a refusal gives, and that a direction is
  refused only if it disagrees with an earlier row.
- It's only tested that a trip is cut in the same places with and without `--trust-ons`.
- Which rows the report has, their order and names, and writing them as CSV are only tested.
- It's only tested that `c`, `C`, `x` and `X` use the proved searches, start from the cursor and
  move it to the place. So is which excluded trip `x` and `X` pick from an hour or a departure.
- It's only tested that zooming in opens the busy day's trip, the last trip selected or the row's
  fullest usable one, and that the caption names the busy day's trip.
- The rest of what the keys do, the options, the cursor and all that's drawn are only tested.

A plain model, in src/model.tests, works out from a file's text what the screen should show, and
shares only the balancing with the program. On made-up surveys and on the sample, the tests compare
it with the figures, bars, colors, ✗ marks and captions after each key, and with where the jumps
land. On made-up surveys, they compare it with the report too, and with the trip that zooming in
opens. Screens and reports are compared with and without `--trust-ons`.

### Checked at run time

The program checks for overflow and bad indexes as it runs, and that a trip's stops are in rising
order. A failure there is a panic, and not a wrong figure.
