import time
import ./balance { Trust }
import ./helpers { app_of, counts_of, small_app, ticket_machine_counts }
import ./model
import ./sample
import ./screens { Screen, small_screen, timetable_screen, trusted_screen }

test "the landscape has every trip, with its loads and how much of them is corrected" {
  expect small_screen().lines()[..10].join("\n") == """
    Route 7 (1/2)  6 trips, 2 excluded (over 10%)
    Stops 1-5 of 5         ┌Depot      ┌School
    Trip 1 of 6                ┌Mill       ┌Quay
                correction         ┌Market
    Mon  2 Mar 07:10        10  20  15  10   ·
    Mon  2 Mar 07:40    6%  57▁ 25▂ 49▁ 53▁  ·
    Mon  2 Mar 08:10 ✗ 34%  60▄ 80▄ 53▇ 27█  ·
    Wed  4 Mar 07:15        50  70  40  20   ·
    Wed  4 Mar 08:05         4   2   ·   ·   ·
    Sat  7 Mar 09:00 ✗100%   0   0█  0   0   ·
    """
}

test "zooming out shows typical hours, without the excluded trips" {
  expect small_screen().after("-").lines()[2..7].join("\n") == """
    Hour 1 of 3                ┌Mill       ┌Quay
    Average     trips used         ┌Market
    Mon-Fri 07:00      3/3  39▁ 38▁ 35▁ 28▁  ·
    Mon-Fri 08:00      1/2   4   2   ·   ·   ·
    Sat     09:00      0/1   ·   ·   ·   ·   ·
    """
}

test "zooming in shows one trip's raw and corrected figures" {
  expect small_screen((66, 16)).after("j+").lines()[1..9].join("\n") == """
    Mon  2 Mar 07:40                raw        corrected
    Stop                   on  off load     on  off load
    Whole trip            100   90          95   95
     1 Depot               60    0   60     57    0   57  ███████████·
     2 Mill                 5   35   30      5   37   25  █████·
     3 Market              25    0   55     24    0   49  █████████··
     4 School              10    5   60      9    5   53  ██████████··
     5 Quay                 0   50   10      0   53    0  ··
    """
}

test "a trip's sheet marks a negative raw load, a changed figure and a stop that wasn't served" {
  expect small_screen().after("G+").style_of(5, "-6") == palette.warning
  expect small_screen().after("j+").style_of(4, "57") == palette.changed
  expect small_screen().after("Gk+").lines()[7] == " 4 School              not served"
}

fn caption_after(typed: Str) -> List<Text> { small_screen().after(typed).lines()[12..14] }

test "the caption says what the selected load rests on" {
  expect caption_after("") == [
    "10 aboard, raw 10, as counted: Depot → Mill",
    "2026-03-02 07:10: consistent, and left alone",
  ]
  expect caption_after("jl") == [
    "25 aboard, raw 30, 20% rests on corrections: Mill → Market",
    "2026-03-02 07:40: balanced by changing 10 of 190 ons and offs (6%)",
  ]
  expect caption_after("jj")[1]
    == "2026-03-02 08:10: excluded, as it needs 60 of 180 ons and offs (34%) changed"
  expect small_screen().after("-").lines()[11..14] == [
    "39 aboard over 3 trips, 3% rests on corrections: Depot → Mill",
    "Mon-Fri 07:00: averages 3 trips, and leaves out 0",
    "2 of 3 trips crowded on this leg, and 2 of 3 anywhere",
  ]
}

test "the caption says why a cell is empty" {
  expect caption_after("llll")[0] == "The end of the route: Quay"
  expect caption_after("Gkll")[0] == "This trip doesn't run here: Market → School"
  expect small_screen().after("G-").lines()[11] == "No usable trip runs here: Depot → Mill"
}

test "a crowded load is red, unless its trip is excluded" {
  screen = small_screen()
  expect screen.style_of(7, "70")?.background == :numbered(160)
  expect screen.style_of(6, "60") == palette.excluded
}

test "a jump says what it found, until the next key" {
  expect small_screen().after("cc").lines()[15] == "Crowded stretch 2 of 3"
  expect small_screen().after("X").lines()[15] == "Excluded trip 2 of 2"
  expect small_screen().after("cj").lines()[15].starts_with("arrows pan")
}

test "v shows the percentage of each load that rests on corrections" {
  expect small_screen().after("v").lines()[5] == "Mon  2 Mar 07:40    6%   6▁ 20▂ 13▁ 14▁  ·"
  expect small_screen().after("v").style_of(5, "20")?.background == :numbered(127)
  expect small_screen().after("vv").lines() == small_screen().lines()
}

test "lowering the allowance takes a trip out of the averages, and raising it puts it back" {
  expect small_screen().after("-<<<<").lines()[4].starts_with("Mon-Fri 07:00      3/3  39")
  expect small_screen().after("-<<<<<").lines()[4].starts_with("Mon-Fri 07:00      2/3  30")
  expect small_screen().after("-<<<<<>").lines() == small_screen().after("-<<<<").lines()
  expect small_screen().after("<".repeat(12)).lines()[0].ends_with("3 excluded (over 0%)")
  expect small_screen().after(">".repeat(95)).lines()[0].ends_with("0 excluded (over 100%)")
}

test "? lists the keys, Esc closes the list, and a listed key works at once" {
  expect small_screen().after("?").text().contains("the next or previous crowded stretch")
  expect small_screen().after("?\x1b").lines() == small_screen().lines()
    and small_screen().after("??").lines() == small_screen().lines()
  expect small_screen().after("?c").lines() == small_screen().after("c").lines()
}

test "on a short screen, Page Down scrolls to the end of the help" {
  expect not small_screen((60, 14)).after("?").text().contains("Esc to close")
  expect small_screen((60, 14)).after("?\x1b[6~").text().contains("Esc to close")
}

test "q quits on a screen of any size, even from the help" {
  size = each((80, 24), (20, 3), (1, 1))
  expect Screen.new(small_app(), size, typed_ahead: each("q", "?q")).has_quit()
}

test "a stop name that's cut off by the screen's edge says so" {
  expect small_screen((40, 16)).lines()[1].ends_with("┌Sch…")
}

test "so does a figure, so that it can't be read as a smaller one" {
  expect small_screen((51, 12)).after("j+").lines()[4]
    == " 1 Depot               60    0   60     57    0   …"
  expect small_screen((25, 12)).after("j").lines()[5] == "Mon  2 Mar 07:40    6%  …"
  expect small_screen((20, 12)).after("j").lines()[6] == "Mon  2 Mar 08:10 ✗ …"
  expect small_screen((20, 12)).after("-").lines()[4] == "Mon-Fri 07:00      …"
}

test "so do the counts above the grid" {
  month = app_of(sample.month())
  for (typed, columns, stops, rows) in [
    ("G", 14, "Stops 1-1 of …", "Trip 901 of 9…"),
    ("G", 15, "Stops 1-1 of 18", "Trip 901 of 901"),
    ("tG", 17, "Stops 1-1 of 18", "Departure 68 of …"),
    ("tG", 18, "Stops 1-1 of 18", "Departure 68 of 68"),
  ] {
    expect Screen.new(month, (columns, 24)).after(typed).lines()[1..3] == [stops, rows]
  }
}

// Does the line have just a row's date and time, or a stop's number? Those name it, and aren't
// loads, counts or percentages.
fn is_row_name(line: Str) -> Bool {
  line.to_int() is not none
    or (line.size <= 16 and ["Mon", "Thu", "Fri", "Sat", "Sun"].any(day => line.starts_with(day)))
}

fn ends_in_digit(text: Str) -> Bool { text.bytes.last() is some(last) and last.is_digit() }

test "at any width, a line that leaves off in a figure, or before its total, ends in …" (
  seed: u64,
) {
  survey = app_of(model.drawn_survey(seed), crowded: 40)
  for typed in ["Gc", "-G", "tbv", "x+"] {
    var narrower = List<Text>()
    for columns in 1..=60 {
      lines = Screen.new(survey, (columns, 12), typed_ahead: typed).lines()
      for at, cut in narrower {
        // A line that ended in … isn't the start of the wider one.
        added = lines[at].strip_prefix(cut) else continue

        // After a whole figure comes a space, or the … of the next one.
        is_whole = added.starts_with(" ") or added == "…"
        is_in_figure = ends_in_digit(cut) and not is_whole and not is_row_name(cut)
        lacks_total = cut.strip_suffix(" of") is some(before) and ends_in_digit(before)
        if is_in_figure or lacks_total { expect lines[at] == cut }
      }

      narrower = lines
    }
  }
}

// A trip that needs 50% changed, with these names.
fn named_app(direction: Str, label: Str, stop: Str = "Mill") -> App {
  trip = "7,{direction},{label},2026-03-02,07:00"
  header = "route,direction,trip,date,departure,sequence,stop,on,off"
  app_of("{header}\n{trip},1,{stop},90,0\n{trip},2,{stop},0,30")
}

test "long names don't hide that a trip is excluded, or the allowance" {
  state = named_app(
    "to the Airport's North Terminal via the General Hospital and Harbor Road",
    "Northern-Depot-Spring-Timetable-Weekday-042000-block-4411-run-17",
  )

  screen = Screen.new(state).after("+").text()
  expect screen.contains("excluded, as it needs 60 of 120 ons and offs (50%)")
  expect screen.contains("1 trip, 1 excluded (over 10%)")
}

test "a label that the caption has to shorten is also above the trip's figures" {
  screen = Screen.new(named_app("out", "Weekday-042000-run-17")).after("+").text()
  expect screen.contains("07:00 Weekday…: excluded") and screen.contains("Weekday-042000-run-17")
}

test "no name pushes a figure off a screen of 80 columns" (letter: Char, size: u8) {
  // Combining marks join the B into one character, which is left out whole if it's too wide.
  name = `"AB` + "{letter}".repeat(Size(size)).replace(`"`, `""`) + `z"`
  var screen = Screen.new(named_app(name, name, name), (80, 12))
  leg = "45 aboard, raw 90, 100% rests on corrections"
  verdict = "excluded, as it needs 60 of 120 ons and offs (50%)"
  steps: List<(Text, List<Text>)> = [
    ("-", ["0/1   ·   ·", "averages 0 trips, and leaves out 1"]),
    ("+", ["✗ 50%  45█  ·", leg, verdict]),
    ("+", ["90    0   90     45    0   45", leg, verdict]),
  ]

  for (key, figures) in steps {
    screen = screen.after(key)
    text = screen.text()
    expect text.starts_with("Route 7 A") and text.contains("1 trip, 1 excluded (over 10%)")
    for figure in figures { expect text.contains(figure) }
  }
}

test "a load of 1,000 doesn't spill into the next cell, and the caption has its figure" {
  text = counts_of(["A", "B", "C"], [("7,2026-03-02,8:00", "1000/0 0/1 0/999")])
  screen = Screen.new(app_of(text)).text()
  expect screen.contains("1k+ 999   ·") and screen.contains("1000 aboard")
}

// The landscape's line for an hour that has this many trips.
fn busy_hour_line(usable: Size, excluded: Size) -> Text {
  var text = "route,trip,date,departure,sequence,stop,on,off\n"
  for bus in 0..usable + excluded {
    text.add("7,{bus},2026-03-02,07:00,1,Mill,{if bus < usable { 0 } else { 1 }},0\n")
  }

  Screen.new(app_of(text), (80, 12)).after("-").lines()[4]
}

test "an hour's thousand trips don't run into its time" {
  expect busy_hour_line(1012, 0).starts_with("Mon-Fri 07:00 ")
}

test "an hour's counts of any width stay between its time and its cells" {
  sizes = [(1, "1"), (99, "99"), (999, "999"), (1000, "1k+"), (10_000, "1k+")]
  (total, total_text) = sizes[each(0..sizes.size)]
  (used, used_text) = each((total, total_text), (0, "0"))
  expect busy_hour_line(used, total - used)
    == "Mon-Fri 07:00 {"{used_text}/{total_text}".pad_start(8)}   ·"
}

test "a cell with no gauge is colored across its whole width" {
  expect small_screen().style_of(7, " 50  70 ")?.background == :numbered(160)
}

test "a small screen follows the cursor" {
  lines = small_screen((32, 10)).after("Glll").lines()
  expect lines[1].starts_with("Stops 3-4 of 5") and lines[2].starts_with("Trip 6 of 6")
  expect lines.any(line => line.starts_with("Sat  7 Mar 09:00"))
}

test "Page Down moves by the rows on the screen" {
  expect small_screen((80, 12)).after("\x1b[6~").lines()[2].starts_with("Trip 5 of 6")
  expect small_screen((80, 12)).after("t\x1b[6~").lines()[2].starts_with("Departure 4 of 6")
}

test "Tab and Shift-Tab change the route" {
  expect small_screen().after("\t").lines()[0].starts_with("Route 9 (2/2)  2 trips, 0 excluded")
  expect small_screen().after("\t\x1b[Z").lines()[0].starts_with("Route 7")
}

test "each key does what the help says" {
  for (typed, trip, leg) in [
    ("jjk", 2, "Depot → Mill"),
    ("\x1b[B\x1b[B\x1b[A", 2, "Depot → Mill"),
    ("llh", 1, "Mill → Market"),
    ("\x1b[C\x1b[C\x1b[D", 1, "Mill → Market"),
    ("\x1b[F", 1, "route: Quay"),
    ("ll\x1b[H", 1, "Depot → Mill"),
    ("Gg", 1, "Depot → Mill"),
    ("G\x1b[5~", 1, "Depot → Mill"),
    ("]", 4, "Depot → Mill"),
    ("G[", 5, "Depot → Mill"),
    ("c", 2, "Depot → Mill"),
    ("C", 4, "Mill → Market"),
    ("x", 3, "Depot → Mill"),
    ("X", 6, "Depot → Mill"),
  ] {
    lines = small_screen().after(typed).lines()
    expect lines[2].starts_with("Trip {trip} of 6") and lines[12].ends_with(leg)
  }

  expect small_screen().after("\r").lines() == small_screen().after("+").lines()
    and small_screen().after("\x1b").lines() == small_screen().after("-").lines()
}

test "t shows a row for each departure" {
  expect timetable_screen().after("t").lines()[2..8].join("\n").trim_end() == """
    Departure 1 of 3           ┌Mill
    Average     trips used         ┌Quay
    Mon-Fri 07:10      7/8  45▁ 33▁  ·
    Mon-Fri 07:40      1/1   ·   8   ·
    Sat     07:10      0/1   ·   ·   ·
    """
  expect timetable_screen()
    .after("t")
    .lines()
    .has("Mon-Fri 07:10: averages 7 trips, and leaves out 1")
}

test "zooming out returns to hours or departures, whichever she used last" {
  expect timetable_screen().after("t+-").lines() == timetable_screen().after("t").lines()
  expect timetable_screen().after("tt+-").lines() == timetable_screen().after("-").lines()
}

test "b shows busy-day loads, and names the earliest trip that carried one" {
  lines = timetable_screen().after("tb").lines()
  expect lines[3].starts_with("Busy day") and lines[4] == "Mon-Fri 07:10      7/8  52▁ 40   ·"
  expect lines.has("52 aboard on 2026-03-04 07:10, 4% rests on corrections: Depot → Mill")
  expect timetable_screen().after("tbv").lines()[4] == "Mon-Fri 07:10      7/8   4▁  0   ·"
  expect timetable_screen().after("tbb").lines() == timetable_screen().after("t").lines()
}

test "the colors and c go by the load that's chosen" {
  expect timetable_screen().after("tbl").style_of(4, "52")?.background == :numbered(160)
  expect timetable_screen().after("tbc").lines()[23] == "Crowded stretch 1 of 1"
  expect timetable_screen().after("tc").lines()[23] == "Nothing here is crowded"
}

test "+ selects the busy day's trip, and - returns to the busy days" {
  expect timetable_screen().after("tbc+").lines()[21].starts_with("2026-03-04 07:10: balanced")
  expect timetable_screen().after("tbc+-").lines() == timetable_screen().after("tb").lines()
}

test "busy-day loads follow the allowance" {
  expect timetable_screen().after("tb>>>").lines()[4] == "Mon-Fri 07:10      8/8  60  45▃  ·"
  expect timetable_screen()
    .after("tb>>>")
    .lines()
    .has("60 aboard on 2026-03-03 07:10, as counted: Depot → Mill")
  expect timetable_screen()
    .after("tb>>>l")
    .lines()
    .has("45 aboard on 2026-03-06 07:10, 34% rests on corrections: Mill → Quay")
  expect timetable_screen().after("tb>>>b").lines()[4] == "Mon-Fri 07:10      8/8  49▁ 35▁  ·"
}

test "hours have busy days too, and t keeps that choice and the stop" {
  expect timetable_screen().after("-").lines()[4] == "Mon-Fri 07:00      8/9  45▁ 30▁  ·"
  expect timetable_screen().after("-b").lines()[4] == "Mon-Fri 07:00      8/9  52▁ 40   ·"
  expect timetable_screen().after("-blt").lines() == timetable_screen().after("tbl").lines()
  expect timetable_screen().after("-bltjx").lines()[21].starts_with("2026-03-07 07:10: excluded")
}

test "among trips, and in one trip, b does nothing" {
  before = each("c", "+", "tb+", "tb++")
  after = each("", "--")
  expect timetable_screen().after("{before}b{after}").lines()
    == timetable_screen().after("{before}{after}").lines()
}

test "the captions say how often the usable trips were crowded, on the leg and anywhere" {
  for (typed, expected) in [
    ("t", "3 of 7 trips crowded on this leg, and 4 of 7 anywhere"),
    ("tl", "1 of 7 trips crowded on this leg, and 4 of 7 anywhere"),
    ("tll", "4 of 7 trips crowded anywhere"),
    ("tj", "0 of 0 trips crowded on this leg, and 0 of 1 anywhere"),
    ("tb>>>", "4 of 8 trips crowded on this leg, and 5 of 8 anywhere"),
    ("-bl", "1 of 8 trips crowded on this leg, and 4 of 8 anywhere"),
  ] {
    expect timetable_screen().after(typed).lines()[21] == expected
  }
}

test "at 80 by 24, the captions of the sample's 17:00 to Heath Gate can be read, and all the help" {
  screen = Screen.new(app_of(sample.month())).after("\ttg{"j".repeat(22)}bc")
  expect screen.lines()[19..22].all(line => not line.contains("…"))
  expect screen.text().contains("Mon-Fri 17:00: ") and screen.text().contains("15 of 21 anywhere")

  help = screen.after("?").text()
  for (key, meaning) in keys.help { expect help.contains(key.pad_end(17) + meaning) }
  expect help.contains("timetabled departures") and help.contains("busy-day loads")
  expect help.contains("Esc to close this.")
}

// The route and the date of the trip that these keys select.
fn trip_after(typed: Str) -> Text {
  text = counts_of(
    ["Depot", "Mill"],
    [
      ("7,2026-03-02,07:10", "20/0 0/20"),
      ("7,2026-03-03,07:10", "80/0 0/80"),
      ("7,2026-03-04,07:10", "30/0 0/30"),
      ("8,2026-03-02,07:10", "40/0 0/40"),
      ("8,2026-03-03,07:10", "80/0 0/80"),
    ],
  )

  lines = Screen.new(app_of(text)).after(typed).lines()
  "{lines[0][..7]}, {lines[21][..10]}"
}

test "after Tab among slots, zooming in opens the fullest trip" {
  expect trip_after(each("-\tc+", "t\t+")) == "Route 8, 2026-03-03"
}

test "going to another route's slots and back keeps the last trip" {
  expect trip_after(each("jj-\t\x1b[Z+", "jjt\t\t+")) == "Route 7, 2026-03-04"
}

test "among trips, Tab selects one" { expect trip_after("\t-+") == "Route 8, 2026-03-02" }

test "with the ons trusted, the offs take the whole correction" {
  expect trusted_screen().lines()[4..10].join("\n") == """
    Mon  2 Mar 07:10    8%  40  52  31▁  ·
    Tue  3 Mar 07:10    4%  50  41▁ 25▁  ·
    Wed  4 Mar 07:10   10%  10  30▁ 16▁  ·
    Thu  5 Mar 07:10    2%  20▁ 17▁ 10▁  ·
    Fri  6 Mar 07:10 ✗ 13%  90  51▁ 26▄  ·
    Mon  9 Mar 07:10        30  25  20   ·
    """
  expect trusted_screen().after("l").lines()[20] == "52 aboard, raw 52, as counted: Mill → Market"
  expect trusted_screen().after("ll").lines()[20]
    == "31 aboard, raw 34, 10% rests on corrections: Market → Quay"
  expect trusted_screen()
    .after("jj")
    .lines()[21]
    .ends_with("balanced by changing 8 of 80 ons and offs (10%)")
}

test "c and one trip's figures follow the trusted ons" {
  expect trusted_screen().after("c").lines()[20].starts_with("52 aboard")
  expect trusted_screen().after("c").lines()[23] == "Crowded stretch 1 of 2"
  for (typed, offs) in [
    ("c+", [0, 0, 21, 31]),
    ("j+", [0, 9, 16, 25]),
    ("jj+", [0, 10, 14, 16]),
    ("jjj+", [0, 8, 7, 10]),
  ] {
    expect trusted_screen()
        .after(typed)
        .lines()[4..8]
        .filter_map(line => line[42..47].trim().to_int())
      == offs
  }
}

test "averages, busy days and the counts of crowded trips follow the trusted ons" {
  expect trusted_screen().after("t").lines()[4..6] == ["Mon-Fri 07:10      5/6  30▁ 33▁ 20▁  ·", ""]
  expect trusted_screen().after("tb").lines()[4] == "Mon-Fri 07:10      5/6  50  52  31▁  ·"
  expect trusted_screen().after("tl").lines()[21]
    == "1 of 5 trips crowded on this leg, and 2 of 5 anywhere"
}

test "the top line says that the ons are trusted, at every zoom" {
  expect trusted_screen().after(each("", "+", "-", "t", "tb")).lines()[0]
    == "Route 7 (1/1)  ons trusted  6 trips, 1 excluded (over 10%)"
}

test "unless the ons are trusted, they share the correction, and the top line has no mark" {
  lines = Screen.new(app_of(ticket_machine_counts())).lines()
  expect lines[0] == "Route 7 (1/1)  6 trips, 1 excluded (over 10%)"
  expect lines[4] == "Mon  2 Mar 07:10    8%  37▁ 48▁ 29▁  ·"
}

test "at 80 columns, the sample's top line loses nothing to the mark" {
  typed = each("", "\t") + each("", "<", ">").repeat(90)
  expect Screen.new(app_of(sample.month(), trust: :ons)).after(typed).lines()[0]
    == Screen.new(app_of(sample.month())).after(typed).lines()[0].replace(")  ", ")  ons trusted  ")
}

test "a long route name makes room for the mark and for large figures" {
  var text = "route,trip,date,departure,sequence,stop,on,off\n"
  for bus in 0..1000 {
    text.add("7 to the Airport's North Terminal,{bus},2026-03-02,7:00,1,A,1,0\n")
  }

  expect Screen.new(app_of(text, trust: :ons)).lines()[0]
    == "Route 7 to the Airpo… (1/1)  ons trusted  1,000 trips, 1,000 excluded (over 10%)"
}

test "keys that arrive before the first screen is drawn do the same" {
  typed = each("jl", "tbc+", "\t-", "x+?")
  expect Screen.new(small_app(), (80, 16), typed_ahead: typed).lines()
    == small_screen().after(typed).lines()
}

const all_keys = "hjklgG[]\t +-cCxXtbv<>?"

test "any keys can be typed on a screen of any size" (choices: List<u8>, columns: u8, rows: u8) {
  var typed = Text()
  for choice in choices { typed.push(all_keys[choice % all_keys.size]) }
  _ = small_screen((Int(columns % 100), Int(rows % 30))).after(typed)
}

// This includes routes with one stop, trips with gaps, and counts from a jammed clicker.
test "any survey can be explored" (
  rows: Map<(Bool, time.Day, Bool, u8), (u16, u16)>,
  choices: List<u8>,
  crowded: app.CrowdedLoad,
) {
  var text = "route,date,departure,sequence,stop,on,off\n0,2026-03-01,0:00,0,駅,999999999,1\n"
  for (route, day, is_late, stop), (on, off) in rows {
    text.add("{route},2026-03-{day.zero_pad(2)},{if is_late { "47:59" } else { "8:00" }},")
    text.add("{stop},Stop\t{stop},{on},{off}\n")
  }

  var screen = Screen.new(app_of(text, crowded), (60, 14))
  for choice in choices {
    screen = screen.after(all_keys[choice % all_keys.size..][..1])
    expect screen.text().starts_with(if screen.state.is_showing_help { "╭ Keys" } else { "Route " })
  }
}

test "the highest limit for crowding can be drawn at every zoom" {
  text = counts_of(["A", "B"], [("7,2026-03-02,8:00", "9/0 0/8")])
  screen = Screen.new(app_of(text, Int.max_value())).after(each("c", "-c", "tc", "+c"))
  expect screen.text().contains("Nothing here is crowded")
}

// The tests below compare the screen with what ./model works out from the file.

// What the keys so far should have chosen.
type Choices {
  route: Size = 0,
  allowance: Int = 10,
  shows_corrections: Bool = false,
  summary: model.Summary = model.Summary {},
}

fn Choices.follow(edit self, key: Str, route_count: Size, is_zoomed_out: Bool) {
  match key {
    "\t" => @route = (@route + 1) % route_count
    "<" => @allowance = max(@allowance - 1, 0)
    ">" => @allowance = min(@allowance + 1, 100)
    "t" => @summary.by_departure = not (is_zoomed_out and @summary.by_departure)
    "b" if is_zoomed_out => @summary.by_busy_day = not @summary.by_busy_day
    "v" => @shows_corrections = not @shows_corrections
    else => {}
  }
}

fn styles_in(frame: tui.Frame, y: Size) -> List<tui.Style> {
  frame.runs()[y].flat_map(run => List.filled(run.text.char_count(), run.style))
}

// The first of the rows that are shown, given that `selected` is the one with the cursor on it.
fn top_row(frame: tui.Frame, selected: Size) -> Int {
  cursor_line = frame.runs()[4..].find_where(runs => runs.first()?.style == palette.cursor)
  selected - (cursor_line else panic("the cursor isn't on the screen"))
}

fn label_for(row: model.Row, is_slot: Bool, chosen: Choices) -> Text {
  trip = row.trips[0]
  weekday = trip.date.weekday()
  if is_slot {
    used = row.trips.count(one => one.percent_changed() <= chosen.allowance)
    days = ["Mon-Fri", "Sat    ", "Sun    "][max(weekday - 5, 0)]
    start = if chosen.summary.by_departure { trip.clock() } else { "{trip.clock()[..2]}:00" }
    return "{days} {start}" + "{used}/{row.trips.size} ".pad_start(10)
  }

  day = "MonTueWedThuFriSatSun"[3 * weekday - 3..3 * weekday] + "{trip.date.day}".pad_start(3)
  mark = if row.is_excluded { "✗" } else { " " }
  percent = if trip.percent_changed() > 0 { "{trip.percent_changed()}%" } else { "" }
  "{day} Mar {trip.clock()} {mark}{percent.pad_start(4)} "
}

fn text_for(cell: model.Cell?, chosen: Choices) -> Text {
  shown = cell else return "  · "
  eighths = [1, 19, 32, 44, 57, 69, 82, 94].count(from => shown.percent >= from)
  figure = if chosen.shows_corrections { shown.percent } else { shown.load }
  "{"{figure}".pad_start(3)}{" ▁▂▃▄▅▆▇█".char_list()[eighths]}"
}

// Loads have five even steps, and are red only from the limit for crowding.
fn color_for_load(load: Int, crowded: Int) -> tui.Color {
  :numbered([u8(17), 24, 30, 71, 185, 160][min(5 * load / crowded, 5)])
}

fn color_for_percent(percent: Int) -> tui.Color {
  :numbered([u8(234), 53, 90, 127, 170, 219][[1, 5, 10, 25, 50].count(from => percent >= from)])
}

fn expect_landscape(frame: tui.Frame, state: App, rows: [model.Row], chosen: Choices) {
  lines = frame.text().lines()
  end = rows[0].cells.size
  left = (lines[1]["Stops ".size..].cut('-').0.to_int() else panic("it has no first stop")) - 1
  top = top_row(frame, state.row())
  width = min(end, (frame.columns - 23) / 4)
  expect lines[1].starts_with("Stops {left + 1}-{left + width} of {end}")
  expect left <= state.stop < left + width
  if state.zoom is :slots {
    noun = if chosen.summary.by_departure { "Departure" } else { "Hour" }
    expect lines[2].starts_with("{noun} {state.row() + 1} of {rows.size}")
    expect lines[3].starts_with(if chosen.summary.by_busy_day { "Busy day" } else { "Average" })
  }

  for stop in left..left + width {
    heading = lines[1 + stop % 3].char_list()[23 + 4 * (stop - left)..]
    room = min(frame.columns - 23 - 4 * (stop - left), 12)
    name = tui.truncate("┌{state.route().stops[stop].name}", room)
    expect heading.first_items(name.char_count()) == name.char_list()
  }

  room = frame.rows - if state.zoom is :slots { 9 } else { 8 }
  for down in 0..room {
    if down >= rows.size {
      expect lines[4 + down].is_blank()
      continue
    }

    row = rows[top + down]
    cells = row.cells[left..left + width]
    label = label_for(row, state.zoom is :slots, chosen)
    expect lines[4 + down].trim_end()
      == (label + cells.map(cell => text_for(cell, chosen)).join("")).trim_end()

    styles = styles_in(frame, 4 + down)
    for across, cell in cells {
      style = styles[23 + 4 * across + 2]
      is_selected = top + down == state.row() and left + across == state.stop
      is_colored = cell is not none and not is_selected
      is_crowded = not row.is_excluded and (cell?.load else 0) >= state.limits.crowded
      expect (style == palette.cursor) == is_selected
      expect (style == palette.excluded) == (is_colored and row.is_excluded)
      expect (style.background == :numbered(160))
        == (is_colored and is_crowded and not chosen.shows_corrections)
      if cell is some(shown) and is_colored and not row.is_excluded {
        expect style.background
          == if chosen.shows_corrections {
            color_for_percent(shown.percent)
          } else {
            color_for_load(shown.load, state.limits.crowded)
          }
      }
    }
  }
}

// The whole bar, and its part that rests on corrections, are to scale and rounded up to a cell.
fn expect_bar(line: Str, load: Int, raw: Int, full_bar: Int, room: Int) {
  (solid, added, taken) = (line.count("█"), line.count("▒"), line.count("·"))
  counted = max(raw, 0)
  for (cells, people) in [
    (solid + added + taken, max(load, counted)),
    (added, max(load - counted, 0)),
    (taken, max(counted - load, 0)),
  ] {
    expect (cells - 1) * full_bar < people * room <= cells * full_bar
  }
}

fn expect_sheet(frame: tui.Frame, state: App, route: model.Route, is_excluded: Bool) {
  lines = frame.text().lines()
  trip = route.trips[state.row()]
  totals = [
    trip.visits.sum(visit => visit.on),
    trip.visits.sum(visit => visit.off),
    trip.visits.sum(visit => visit.new_on),
    trip.visits.sum(visit => visit.new_off),
  ]

  expect lines[3].words().filter_map(word => word.to_int()) == totals.map(total => Int(total))
  loads = route.sequences.map(sequence => trip.loads_after(sequence))
  full_bar = max(loads.map(both => max(both.0, both.1)).max() else 0, state.limits.crowded)
  top = top_row(frame, state.stop)
  for down in 0..min(frame.rows - 8, route.sequences.size) {
    sequence = route.sequences[top + down]
    expect lines[4 + down].words().first() == "{sequence}"

    figures = lines[4 + down][20..]
    visit = trip.visits.first_where(one => one.sequence == sequence) else {
      expect figures.trim() == "not served"
      continue
    }

    (load, raw) = trip.loads_after(sequence)
    counted = [Int(visit.on), visit.off, raw].map(figure => "{figure}".pad_start(5))
    corrected = [Int(visit.new_on), visit.new_off, load].map(figure => "{figure}".pad_start(5))
    expected = "{counted.join("")}  {corrected.join("")}"
    expect figures.starts_with(tui.truncate(expected, frame.columns - 20))

    styles = styles_in(frame, 4 + down)
    expect (styles[34] == palette.warning) == (raw < 0)
    for at in 0..3 {
      expect (styles[38 + 5 * at] == palette.changed) == (corrected[at] != counted[at])
    }

    // The bar begins in this column, if there's room for one.
    expect_bar(figures, load, raw, full_bar, max(frame.columns - 54, 0))
    if frame.columns > 54 and max(load, raw) > 0 {
      color = color_for_load(load, state.limits.crowded)
      expect styles[54].color == if is_excluded { palette.excluded.color } else { color }
    }
  }
}

fn verdict_for(row: model.Row, is_slot: Bool, chosen: Choices) -> Text {
  if is_slot {
    left_out = row.trips.count(trip => trip.percent_changed() > chosen.allowance)
    used = (row.trips.size - left_out).with_noun("trip", "trips")
    verb = if chosen.summary.by_busy_day { "takes the busy-day load of" } else { "averages" }
    return "{verb} {used}, and leaves out {left_out}"
  }

  trip = row.trips[0]
  if trip.people_changed() == 0 { return "consistent, and left alone" }
  size =
    "{trip.people_changed()} of {trip.people_counted()} ons and offs ({trip.percent_changed()}%)"
  if row.is_excluded {
    "excluded, as it needs {size} changed"
  } else {
    "balanced by changing {size}"
  }
}

fn expect_caption(frame: tui.Frame, state: App, row: model.Row, chosen: Choices) {
  screen = frame.text()
  top = frame.rows - if state.zoom is :slots { 5 } else { 4 }
  (leg, verdict) = (screen.lines()[top], screen.lines()[top + 1].trim_end())
  name = verdict.cut_text(": ").0
  expect verdict
    == tui.truncate("{name}: {verdict_for(row, state.zoom is :slots, chosen)}", frame.columns)

  cell = row.cells[state.stop] else {
    expect not leg.contains("aboard")
    return
  }

  share = if cell.percent == 0 { "as counted" } else { "{cell.percent}% rests on corrections" }
  source = if cell.busy_trip is some(busy) {
    " on {busy.date} {busy.clock()}"
  } else if state.zoom is :slots {
    " over {cell.trips.with_noun("trip", "trips")}"
  } else {
    ", raw {row.trips[0].loads_after(state.route().stops[state.stop].sequence).1}"
  }

  stops = state.route().stops
  between = "{stops[state.stop].name} → {stops[state.stop + 1].name}"
  expect leg.trim_end()
    == tui.truncate("{cell.load} aboard{source}, {share}: {between}", frame.columns)
}

fn expect_how_often(
  frame: tui.Frame,
  state: App,
  route: model.Route,
  row: model.Row,
  chosen: Choices,
) {
  crowded = state.limits.crowded
  (here, on_leg) = row.crowded_on_leg(route.sequences[state.stop], chosen.allowance, crowded)
  anywhere = row.crowded_anywhere(chosen.allowance, crowded)
  usable = row.usable_trips(chosen.allowance).size
  expected = if state.stop == route.sequences.size - 1 {
    "{anywhere} of {usable.with_noun("trip", "trips")} crowded anywhere"
  } else {
    "{here} of {on_leg.with_noun("trip", "trips")} crowded on this leg, "
      + "and {anywhere} of {usable} anywhere"
  }

  expect frame.text().lines()[frame.rows - 3].trim_end() == tui.truncate(expected, frame.columns)
}

// Types each key in turn, and checks all the figures, marks and red cells that it leads to.
fn expect_true_screens(
  text: Str,
  crowded: app.CrowdedLoad,
  typed: Str,
  size: (Int, Int),
  trust: Trust,
) {
  routes = model.routes_in(text, trust)
  var screen = Screen.new(app_of(text, crowded, trust), size), chosen = Choices {}
  for at in 0..typed.size {
    chosen.follow(typed[at..at + 1], routes.size, screen.state.zoom is :slots)
    screen = screen.after(typed[at..at + 1])
    frame = screen.frame
    state = screen.state

    route = routes[chosen.route]
    trips = route.trip_rows(chosen.allowance)
    rows = if state.zoom is :slots {
      route.slot_rows(chosen.summary, chosen.allowance)
    } else {
      trips
    }

    name = "Route {route.name} ({chosen.route + 1}/{routes.size})"
    figures =
      "{trips.size.with_noun("trip", "trips")}, {trips.count(row => row.is_excluded)} excluded"
        + " (over {chosen.allowance}%)"
    expect frame.text().lines()[0].trim_end() == match trust {
      :neither => "{name}  {figures}"
      :ons => tui.truncate("{name}  ons trusted  {figures}", frame.columns)
    }

    expect_caption(frame, state, rows[state.row()], chosen)
    if state.zoom is :slots {
      expect_how_often(frame, state, route, rows[state.row()], chosen)
    }

    if state.zoom is :one_trip {
      expect_sheet(frame, state, route, rows[state.row()].is_excluded)
    } else {
      expect_landscape(frame, state, rows, chosen)
    }
  }
}

type Presses = List<u8> where it.size <= 20

test "after any keys, the screen agrees with the counts in the file" (seed: u64, presses: Presses) {
  var typed = Text()
  for press in presses { typed.push("hjklgG[]\t+-cCxXtbv<>"[press % 20]) }

  // Whatever was drawn, it ends by visiting each zoom. The small screen has to pan both ways.
  for size in [(80, 24), (51, 12)] {
    for trust in Trust.all {
      expect_true_screens(model.drawn_survey(seed), 40, typed + "--l<+jv+jtjbvt", size, trust)
    }
  }
}

test "the sample month's screens agree with its counts" {
  expect_true_screens(sample.month(), 50, "c]x+X--cv<G\tv+Ctcbc]\tvtx", (100, 60), each(Trust.all))
}

test "going down the landscape shows every trip, whatever is excluded" (seed: u64) {
  text = model.drawn_survey(seed)
  trips = model.routes_in(text)[0].trip_rows(10)
  var screen = Screen.new(app_of(text), (80, 10))
  for at, trip in trips {
    expect screen.text().contains("Trip {at + 1} of {trips.size}")
    expect screen.text().contains(label_for(trip, false, Choices {}))
    screen = screen.after("j")
  }
}
