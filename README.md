# Bus Load Landscape

A full-screen terminal viewer for a month of boarding counts. It balances each trip with small
proportional corrections, colors the load between every pair of stops, and shows how much of each
load rests on those corrections.

    stet build -o tmp/busload
    tmp/busload --sample > tmp/march.csv     # a made-up month
    tmp/busload tmp/march.csv
    tmp/busload --allow 5 --crowded 40 tmp/march.csv

`--allow` is the allowed correction, as a percentage of a trip's ons and offs (10 by default).
`--crowded` is the load from which a bus is crowded (50 by default).

## The screen

    Route 7 (1/2)  6 trips, 2 excluded (over 10%)
    Stops 1-5 of 5         ┌Depot      ┌School
    Trip 1 of 6                ┌Mill       ┌Quay
                correction         ┌Market
    Mon  2 Mar 07:10        10  20  15  10   ·
    Mon  2 Mar 07:40    6%  57▁ 25▂ 49▁ 53▁  ·
    Mon  2 Mar 08:10 ✗ 34%  60▄ 80▄ 53▇ 27█  ·

Each cell is the load leaving a stop, colored from blue to red. The bar beside the figure is the
share of it that rests on corrections. A trip marked ✗ needs more than the allowed correction. It's
drawn in gray, and is left out of the averages.

| Keys | What they do |
|-|-|
| arrows or `h` `j` `k` `l`, PgUp, PgDn | Pan across stops and departures |
| Home, End, `g`, `G` | The first or last stop, or row |
| `[` `]` | The same time on the day before or after |
| Tab, Shift-Tab | The next or previous route |
| `-` or Esc | Zoom out, to typical hours on weekdays, Saturdays and Sundays |
| `+` or Enter | Zoom in, to one trip's raw and corrected figures |
| `c` `C` | The next or previous crowded stretch |
| `x` `X` | The next or previous excluded trip |
| `v` | Color by load, or by the percentage that rests on corrections |
| `<` `>` | Allow less or more correction |
| `?`, `q` | Help, quit |

## The counts

Give it one or more CSV files in UTF-8, with a row for each stop of each trip, in any order.

    route,date,departure,sequence,stop,on,off
    7,2026-03-02,07:10,1,Depot,10,0
    7,2026-03-02,07:10,2,Mill,4,3
    7,2026-03-02,07:10,3,Quay,0,10

`departure` is when the trip began, so it's the same in all of a trip's rows. `sequence` is the
stop's number along the route, and is the same on every trip. An optional `direction` column splits
a route in two, and an optional `trip` column tells apart buses that leave together. Other columns
are ignored. The files are never changed.

## How a trip is balanced

The ons and the offs are both scaled, by the same percentage, until their totals meet, and are
rounded to whole people. Where that would leave a negative load, the trip is cut at that point, and
each part is scaled by itself.

## What's proved, and what's only tested

Proved, for any counts:
- Corrected counts are whole people, the load never goes negative, and everyone who boards gets off.
- A trip that's already consistent is left alone, and a count of 0 stays 0.
- No smaller correction would make the trip consistent. A trip is excluded exactly when that least
  correction is over the allowance.
- The load after each stop is the corrected ons so far, less the corrected offs.
- An average takes in each usable trip of those that it's given that runs on the leg, and no
  excluded one. Grouping the trips into hours, and matching a trip's stops to the route's legs, are
  only tested.
- Scaling a list of counts leaves each less than one person from its exact share. That a whole
  trip's ons and offs move by the same percentage is only tested.

Reading the files, the cursor, the jumps and all that's drawn are only tested. Overflow and indexes
are checked at run time. Five million rows load in under 2 seconds, and take about 700 MB.
