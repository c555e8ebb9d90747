# Reviews

## 2027-01-07, at 4be0c30, after `--trust-ons`

I found one cosmetic bug, and no panic or wrong load, average, exclusion or jump.

### What I tried
All of it was on the built program.
- `--report` on the sample and 600 random surveys, with and without `--trust-ons`, against a model
  of my own that also does its own balancing. They had ties, zeros, skipped stops, one-stop trips,
  shuffled rows, counts up to 50 million, and allowances from 0 to 100%. All 96,570 rows agreed.
- 3,600 random keys in a terminal, half with `--trust-ons`. After each, the grid's figures, one
  trip's ons and offs, the cursor and the count of excluded trips agreed with that model.
- About 60 odd files: other separators and encodings, quotes, repeated headings, files cut short,
  and the edges of dates, times and counts. Also the same file twice, a link, a pipe, a file emptied
  while it was shown, and a full disk.
- Wide letters and control codes in names, and screens from 1 by 1 to 300 by 100.
- 5.2 million rows on one route. The report took 1.4 to 3 s and 840 MB, and the slowest key 0.3 s.

### Bugs
1. **On a very narrow screen, the counts above the grid are cut off with no `…`** (cosmetic).
   - Input: open the sample on a terminal 14 columns wide, and press `G`. Or at 17 columns, `t` `G`.
   - Right answer: the cut counts end in `…`. NOTES.md says so of any "load, count or percentage
     that's cut off by the screen's edge". The route has 18 stops, 901 trips and 68 departures.
   - It showed `Stops 1-1 of 1` and `Trip 901 of 90`, and at 17 columns, `Departure 68 of 6`. No
     load fits on a screen that narrow.

### For the owner to decide
These follow the rules as they're written, but could mislead an analyst. Counts are on/off.
1. **A usable trip can lose a whole busload of trusted ons.** This is the open question in NOTES.md,
   and it doesn't touch only excluded trips. Take eight stops: 45/0, five of 45/45, 55/45 and 0/0.
   With `--trust-ons`, the trip needs 10%, so it's in the averages. Its last leg shows 0, though 55
   were ticketed, and `c` says "Nothing here is crowded". The 0 is marked as resting wholly on
   corrections. If the last stop is 0/1, the leg shows 55 and is crowded. Should such riders stay on
   to the last stop, or such a trip be excluded?
2. **A trip with 0/0 at every stop is averaged as an empty bus.** Beside one trip of 60, it makes the
   average 30, with nothing marked. Would a canceled or unsurveyed trip ever be written that way?
3. **Ditto marks in an ignored column can swallow a row.** Take Depot 40/0, Mill 5/0, Market 8/0 and
   Quay 0/53, with a `note` column in which Mill and Market each have a bare `"`. That's valid CSV
   for one note of two lines, so Market vanishes with no warning, and its crowded 53 with it. It
   takes a file typed by hand. Should a cell with a line break be refused?
4. **A public holiday counts as a weekday.** A holiday's 10 and a working day's 60 average 35, which
   isn't crowded. Only NOTES.md says so. Should the analyst be told to remove those dates?
5. **Real departure times split a departure.** Trips at 07:10 and 07:11 get separate rows, each with
   only some of the crowded trips. README.md warns of this, but the program doesn't. Is that enough?
6. **The report passes formulas through.** A route named `=1+1` is printed unchanged, as NOTES.md
   says, and a spreadsheet may run it. Do counts ever come from people who aren't trusted?
