# Reviews

The bugs below are fixed, and the owner has settled the questions. README.md and NOTES.md say what
holds today.

## 2027-01-07, at 4be0c30, after `--trust-ons`

I found one cosmetic bug, and no panic or wrong load, average, exclusion or jump.

### What I tried
All of it was on the built program.
- `--report` on the sample and 600 random surveys, with and without `--trust-ons`, against a model
  of my own that also does its own balancing. They had ties, zeros, skipped stops, one-stop trips,
  shuffled rows, counts up to 50 million, and allowances from 0 to 100%. All 96,570 rows agreed.
- 3,600 random keys in a terminal, half with `--trust-ons`. After each, the grid's figures, one
  trip's ons and offs, the cursor and the count of excluded trips agreed with that model.
- About 60 odd files: other separators and encodings, quotes, repeated headings, files cut short,
  and the edges of dates, times and counts. Also the same file twice, a link, a pipe, a file emptied
  while it was shown, and a full disk.
- Wide letters and control codes in names, and screens from 1 by 1 to 300 by 100.
- 5.2 million rows on one route. The report took 1.4 to 3 s and 840 MB, and the slowest key 0.3 s.

### Bugs
1. **On a very narrow screen, the counts above the grid are cut off with no `…`** (cosmetic).
   - Input: open the sample on a terminal 14 columns wide, and press `G`. Or at 17 columns, `t` `G`.
   - Right answer: the cut counts end in `…`. NOTES.md says so of any "load, count or percentage
     that's cut off by the screen's edge". The route has 18 stops, 901 trips and 68 departures.
   - It showed `Stops 1-1 of 1` and `Trip 901 of 90`, and at 17 columns, `Departure 68 of 6`. No
     load fits on a screen that narrow.

### For the owner to decide
These follow the rules as they're written, but could mislead an analyst. Counts are on/off.
1. **A usable trip can lose a whole busload of trusted ons.** This is the open question in NOTES.md,
   and it doesn't touch only excluded trips. Take eight stops: 45/0, five of 45/45, 55/45 and 0/0.
   With `--trust-ons`, the trip needs 10%, so it's in the averages. Its last leg shows 0, though 55
   were ticketed, and `c` says "Nothing here is crowded". The 0 is marked as resting wholly on
   corrections. If the last stop is 0/1, the leg shows 55 and is crowded. Should such riders stay on
   to the last stop, or such a trip be excluded?
2. **A trip with 0/0 at every stop is averaged as an empty bus.** Beside one trip of 60, it makes the
   average 30, with nothing marked. Would a canceled or unsurveyed trip ever be written that way?
3. **Ditto marks in an ignored column can swallow a row.** Take Depot 40/0, Mill 5/0, Market 8/0 and
   Quay 0/53, with a `note` column in which Mill and Market each have a bare `"`. That's valid CSV
   for one note of two lines, so Market vanishes with no warning, and its crowded 53 with it. It
   takes a file typed by hand. Should a cell with a line break be refused?
4. **A public holiday counts as a weekday.** A holiday's 10 and a working day's 60 average 35, which
   isn't crowded. Only NOTES.md says so. Should the analyst be told to remove those dates?
5. **Real departure times split a departure.** Trips at 07:10 and 07:11 get separate rows, each with
   only some of the crowded trips. README.md warns of this, but the program doesn't. Is that enough?
6. **The report passes formulas through.** A route named `=1+1` is printed unchanged, as NOTES.md
   says, and a spreadsheet may run it. Do counts ever come from people who aren't trusted?

## 2027-01-07, at 70e4232, a second look

I looked where the review above didn't, and found one minor bug in where the cursor lands. I saw no
panic and no wrong figure. The code hasn't changed, so that review's bug and questions still stand.

### What I tried
All of it was on the built program.
- A real terminal: resizing, Ctrl-Z and `fg`, Ctrl-C, three signals, a paste, stray bytes, the help
  on a short screen, 16 colors and none, and redirected input and output.
- Twelve runs of 80 random keys, sent one at a time and then all at once. The screens ended the same.
- Five of the sample's screens at every width from 20 to 84, with and without `--trust-ons`. No
  figure was cut off without its `…`.
- Leaving a trip and coming back, across days, routes and zooms, with gaps in the survey and with
  buses that leave together.
- About 50 odd files and options: blank rows and columns, half-filled optional columns, separators
  inside cells, and `--crowded` from 1 to the largest integer. The sample, dealt into 2,000 files
  with mixed separators and orders of columns, gave the same report.
- 100,000 routes, 100,000 trips in one departure, and 20,000 stops in one trip. Each report and key
  took under half a second. With 3,000 trips over 90,000 stops, `c` took 2 s.

### Bugs
1. **Among hours or departures, Tab replaces the last trip, so zooming in opens the wrong one**
   (minor: the trip that opens is labeled and shown correctly).
   - Input: open these counts, and press `j` `-` Tab Shift-Tab `+`.

         route,date,departure,sequence,stop,on,off
         7,2026-03-02,07:10,1,Depot,20,0
         7,2026-03-02,07:10,2,Mill,0,20
         7,2026-03-03,07:10,1,Depot,80,0
         7,2026-03-03,07:10,2,Mill,0,80
         8,2026-03-02,07:10,1,Depot,40,0
         8,2026-03-02,07:10,2,Mill,0,40

   - Right answer: route 7's trip of Tue 3 March, with 80 aboard. NOTES.md says that zooming in from
     an average "returns to the last trip if that's in the row, and otherwise opens the row's
     fullest usable trip". That trip is both the last one selected and the fullest.
   - It selected Mon 2 March, with 20 aboard.
   - It also happens without coming back. Give route 8 a second 07:10 trip, of 80 on 3 March, and
     press `-` Tab `c` `+`. From the crowded average of 60, it opened the trip of 40, which had never
     been selected, and not the fullest.

### For the owner to decide
No written rule plainly forbids these, but they could mislead or hinder an analyst. Counts are on/off.
1. **One blank `direction` cell can hide a crowded bus.** Take Depot 45/0, Mill 8/0 and Quay 0/53,
   all `out`, but with Mill's direction left blank. That row becomes a route of its own, and the rest
   needs 9%, so it's usable. The crowded 53 turns into 49, and `c` finds nothing. The screen lists a
   second route, but the report has no trace of Mill, and exits with 0. Should a route be refused if
   only some of its rows have a direction?
2. **The same trip is counted twice if just one of two files has a `trip` column.** One bus of 60,
   in both files, is reported as 2 trips and 2 crowded trips. Should a trip with no label be refused
   beside a labeled one that leaves at the same moment?
3. **On a route with branches, crowding shows on a branch that the buses never took.** Number the
   stops Depot, Farm, Village and Quay. Three trips carry 60 straight from Depot to Quay, and one
   small bus serves Farm and Village. Since loads are carried past stops with no row, Farm → Village
   shows 60 and "3 of 3 trips crowded on this leg", though its only bus carried 3. Should README.md
   say to give each branch its own route or direction?
4. **`[` and `]` don't always keep "the same time".** From Monday's 07:10, if Tuesday has only a
   17:00, `]` `]` lands on Wednesday's 17:00, though Wednesday has a 07:10. From the second of two
   buses that leave together, `]` lands on the next day's first. Should they keep the time and label?
5. **`v` in one trip's figures changes nothing there, but switches the grid.** After `+` `v` `-`, the
   cells hold percentages where they held loads, and only the legend and the colors say so. Should
   `v` do nothing there, like `b`?
6. **Two kinds of good counts are refused, with messages that point elsewhere.** Should they load?
   - `busload --sample | busload /dev/stdin`, in a working terminal, says "can't use the terminal:
     the path or the operation is invalid". With `--report` it works.
   - A spreadsheet's empty row, `,,,,,,`, above the headings gives "there's no column called route",
     though an empty line there is skipped.
