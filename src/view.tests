import time
import ./helpers { app_of, counts_of, small_app, ticket_machine_counts }
import ./model
import ./sample
import ./screens { Screen, small_screen, timetable_screen, trusted_screen }

test "the landscape has every trip, with its loads and how much of them is corrected" {
  expect small_screen().lines()[..10].join("\n") == """
    Route 7 (1/2)  6 trips, 2 excluded (over 10%)
    Stops 1-5 of 5         ┌Depot      ┌School
    Trip 1 of 6                ┌Mill       ┌Quay
                correction         ┌Market
    Mon  2 Mar 07:10        10  20  15  10   ·
    Mon  2 Mar 07:40    6%  57▁ 25▂ 49▁ 53▁  ·
    Mon  2 Mar 08:10 ✗ 34%  60▄ 80▄ 53▇ 27█  ·
    Wed  4 Mar 07:15        50  70  40  20   ·
    Wed  4 Mar 08:05         4   2   ·   ·   ·
    Sat  7 Mar 09:00 ✗100%   0   0█  0   0   ·
    """
}

test "zooming out shows typical hours, without the excluded trips" {
  expect small_screen().after("-").lines()[2..7].join("\n") == """
    Hour 1 of 3                ┌Mill       ┌Quay
    Average     trips used         ┌Market
    Mon-Fri 07:00      3/3  39▁ 38▁ 35▁ 28▁  ·
    Mon-Fri 08:00      1/2   4   2   ·   ·   ·
    Sat     09:00      0/1   ·   ·   ·   ·   ·
    """
}

test "zooming in shows one trip's raw and corrected figures" {
  expect small_screen((66, 16)).after("j+").lines()[1..9].join("\n") == """
    Mon  2 Mar 07:40                raw        corrected
    Stop                   on  off load     on  off load
    Whole trip            100   90          95   95
     1 Depot               60    0   60     57    0   57  ███████████·
     2 Mill                 5   35   30      5   37   25  █████·
     3 Market              25    0   55     24    0   49  █████████··
     4 School              10    5   60      9    5   53  ██████████··
     5 Quay                 0   50   10      0   53    0  ··
    """
}

test "a trip's sheet marks a negative raw load, a changed figure and a stop that wasn't served" {
  expect small_screen().after("G+").style_of(5, "-6") == palette.warning
  expect small_screen().after("j+").style_of(4, "57") == palette.changed
  expect small_screen().after("Gk+").lines()[7] == " 4 School              not served"
}

fn caption_after(typed: Str) -> List<Text> { small_screen().after(typed).lines()[12..14] }

test "the caption says what the selected load rests on" {
  expect caption_after("") == [
    "10 aboard, raw 10, as counted: Depot → Mill",
    "2026-03-02 07:10: consistent, and left alone",
  ]
  expect caption_after("jl") == [
    "25 aboard, raw 30, 20% rests on corrections: Mill → Market",
    "2026-03-02 07:40: balanced by changing 10 of 190 ons and offs (6%)",
  ]
  expect caption_after("jj")[1]
    == "2026-03-02 08:10: excluded, as it needs 60 of 180 ons and offs (34%) changed"
  expect small_screen().after("-").lines()[11..14] == [
    "39 aboard over 3 trips, 3% rests on corrections: Depot → Mill",
    "Mon-Fri 07:00: averages 3 trips, and leaves out 0",
    "2 of 3 trips crowded on this leg, and 2 of 3 anywhere",
  ]
}

test "the caption says why a cell is empty" {
  expect caption_after("llll")[0] == "The end of the route: Quay"
  expect caption_after("Gkll")[0] == "This trip doesn't run here: Market → School"
  expect small_screen().after("G-").lines()[11] == "No usable trip runs here: Depot → Mill"
}

test "a crowded load is red, unless its trip is excluded" {
  screen = small_screen()
  expect screen.style_of(7, "70")?.background == :numbered(160)
  expect screen.style_of(6, "60") == palette.excluded
}

test "a jump says what it found, until the next key" {
  expect small_screen().after("cc").lines()[15] == "Crowded stretch 2 of 3"
  expect small_screen().after("X").lines()[15] == "Excluded trip 2 of 2"
  expect small_screen().after("cj").lines()[15].starts_with("arrows pan")
}

test "v shows the percentage of each load that rests on corrections" {
  expect small_screen().after("v").lines()[5] == "Mon  2 Mar 07:40    6%   6▁ 20▂ 13▁ 14▁  ·"
  expect small_screen().after("v").style_of(5, "20")?.background == :numbered(127)
  expect small_screen().after("vv").lines() == small_screen().lines()
}

test "lowering the allowance takes a trip out of the averages, and raising it puts it back" {
  expect small_screen().after("-<<<<").lines()[4].starts_with("Mon-Fri 07:00      3/3  39")
  expect small_screen().after("-<<<<<").lines()[4].starts_with("Mon-Fri 07:00      2/3  30")
  expect small_screen().after("-<<<<<>").lines() == small_screen().after("-<<<<").lines()
  expect small_screen().after("<".repeat(12)).lines()[0].ends_with("3 excluded (over 0%)")
  expect small_screen().after(">".repeat(95)).lines()[0].ends_with("0 excluded (over 100%)")
}

test "? lists the keys, Esc closes the list, and a listed key works at once" {
  expect small_screen().after("?").text().contains("the next or previous crowded stretch")
  expect small_screen().after("?\x1b").lines() == small_screen().lines()
    and small_screen().after("??").lines() == small_screen().lines()
  expect small_screen().after("?c").lines() == small_screen().after("c").lines()
}

test "on a short screen, Page Down scrolls to the end of the help" {
  expect not small_screen((60, 14)).after("?").text().contains("Esc to close")
  expect small_screen((60, 14)).after("?\x1b[6~").text().contains("Esc to close")
}

test "q quits on a screen of any size, even from the help" {
  size = each((80, 24), (20, 3), (1, 1))
  expect Screen.new(small_app(), size, typed_ahead: each("q", "?q")).has_quit()
}

test "a stop name that's cut off by the screen's edge says so" {
  expect small_screen((40, 16)).lines()[1].ends_with("┌Sch…")
}

test "so does a figure, so that it can't be read as a smaller one" {
  expect small_screen((51, 12)).after("j+").lines()[4]
    == " 1 Depot               60    0   60     57    0   …"
  expect small_screen((25, 12)).after("j").lines()[5] == "Mon  2 Mar 07:40    6%  …"
  expect small_screen((20, 12)).after("j").lines()[6] == "Mon  2 Mar 08:10 ✗ …"
  expect small_screen((20, 12)).after("-").lines()[4] == "Mon-Fri 07:00      …"
}

test "so do the counts above the grid" {
  month = app_of(sample.month())
  for (typed, columns, stops, rows) in [
    ("G", 14, "Stops 1-1 of …", "Trip 901 of 9…"),
    ("G", 15, "Stops 1-1 of 18", "Trip 901 of 901"),
    ("tG", 17, "Stops 1-1 of 18", "Departure 68 of …"),
    ("tG", 18, "Stops 1-1 of 18", "Departure 68 of 68"),
  ] {
    expect Screen.new(month, (columns, 24)).after(typed).lines()[1..3] == [stops, rows]
  }
}

// Does the line have just a row's date and time, or a stop's number? Those name it, and aren't
// loads, counts or percentages.
fn is_row_name(line: Str) -> Bool {
  line.to_int() is not none
    or (line.size <= 16 and ["Mon", "Thu", "Fri", "Sat", "Sun"].any(day => line.starts_with(day)))
}

fn ends_in_digit(text: Str) -> Bool { text.bytes.last() is some(last) and last.is_digit() }

test "at any width, a line that leaves off in a figure, or before its total, ends in …" (
  seed: u64,
) {
  survey = app_of(model.drawn_survey(seed), crowded: 40)
  for typed in ["Gc", "-G", "tbv", "x+"] {
    var narrower = List<Text>()
    for columns in 1..=60 {
      lines = Screen.new(survey, (columns, 12), typed_ahead: typed).lines()
      for at, cut in narrower {
        // A line that ended in … isn't the start of the wider one.
        added = lines[at].strip_prefix(cut) else continue

        // After a whole figure comes a space, or the … of the next one.
        is_whole = added.starts_with(" ") or added == "…"
        is_in_figure = ends_in_digit(cut) and not is_whole and not is_row_name(cut)
        lacks_total = cut.strip_suffix(" of") is some(before) and ends_in_digit(before)
        if is_in_figure or lacks_total { expect lines[at] == cut }
      }

      narrower = lines
    }
  }
}

// A trip that needs 50% changed, with these names.
fn named_app(direction: Str, label: Str, stop: Str = "Mill") -> App {
  trip = "7,{direction},{label},2026-03-02,07:00"
  header = "route,direction,trip,date,departure,sequence,stop,on,off"
  app_of("{header}\n{trip},1,{stop},90,0\n{trip},2,{stop},0,30")
}

test "long names don't hide that a trip is excluded, or the allowance" {
  state = named_app(
    "to the Airport's North Terminal via the General Hospital and Harbor Road",
    "Northern-Depot-Spring-Timetable-Weekday-042000-block-4411-run-17",
  )

  screen = Screen.new(state).after("+").text()
  expect screen.contains("excluded, as it needs 60 of 120 ons and offs (50%)")
  expect screen.contains("1 trip, 1 excluded (over 10%)")
}

test "a label that the caption has to shorten is also above the trip's figures" {
  screen = Screen.new(named_app("out", "Weekday-042000-run-17")).after("+").text()
  expect screen.contains("07:00 Weekday…: excluded") and screen.contains("Weekday-042000-run-17")
}

test "no name pushes a figure off a screen of 80 columns" (letter: Char, size: u8) {
  // Combining marks join the B into one character, which is left out whole if it's too wide.
  name = `"AB` + "{letter}".repeat(Size(size)).replace(`"`, `""`) + `z"`
  var screen = Screen.new(named_app(name, name, name), (80, 12))
  leg = "45 aboard, raw 90, 100% rests on corrections"
  verdict = "excluded, as it needs 60 of 120 ons and offs (50%)"
  steps: List<(Text, List<Text>)> = [
    ("-", ["0/1   ·   ·", "averages 0 trips, and leaves out 1"]),
    ("+", ["✗ 50%  45█  ·", leg, verdict]),
    ("+", ["90    0   90     45    0   45", leg, verdict]),
  ]

  for (key, figures) in steps {
    screen = screen.after(key)
    text = screen.text()
    expect text.starts_with("Route 7 A") and text.contains("1 trip, 1 excluded (over 10%)")
    for figure in figures { expect text.contains(figure) }
  }
}

test "a load of 1,000 doesn't spill into the next cell, and the caption has its figure" {
  text = counts_of(["A", "B", "C"], [("7,2026-03-02,8:00", "1000/0 0/1 0/999")])
  screen = Screen.new(app_of(text)).text()
  expect screen.contains("1k+ 999   ·") and screen.contains("1000 aboard")
}

// The landscape's line for an hour that has this many trips.
fn busy_hour_line(usable: Size, excluded: Size) -> Text {
  var text = "route,trip,date,departure,sequence,stop,on,off\n"
  for bus in 0..usable + excluded {
    text.add("7,{bus},2026-03-02,07:00,1,Mill,{if bus < usable { 0 } else { 1 }},0\n")
  }

  Screen.new(app_of(text), (80, 12)).after("-").lines()[4]
}

test "an hour's thousand trips don't run into its time" {
  expect busy_hour_line(1012, 0).starts_with("Mon-Fri 07:00 ")
}

test "an hour's counts of any width stay between its time and its cells" {
  sizes = [(1, "1"), (99, "99"), (999, "999"), (1000, "1k+"), (10_000, "1k+")]
  (total, total_text) = sizes[each(0..sizes.size)]
  (used, used_text) = each((total, total_text), (0, "0"))
  expect busy_hour_line(used, total - used)
    == "Mon-Fri 07:00 {"{used_text}/{total_text}".pad_start(8)}   ·"
}

test "a cell with no gauge is colored across its whole width" {
  expect small_screen().style_of(7, " 50  70 ")?.background == :numbered(160)
}

test "a small screen follows the cursor" {
  lines = small_screen((32, 10)).after("Glll").lines()
  expect lines[1].starts_with("Stops 3-4 of 5") and lines[2].starts_with("Trip 6 of 6")
  expect lines.any(line => line.starts_with("Sat  7 Mar 09:00"))
}

test "Page Down moves by the rows on the screen" {
  expect small_screen((80, 12)).after("\x1b[6~").lines()[2].starts_with("Trip 5 of 6")
  expect small_screen((80, 12)).after("t\x1b[6~").lines()[2].starts_with("Departure 4 of 6")
}

test "Tab and Shift-Tab change the route" {
  expect small_screen().after("\t").lines()[0].starts_with("Route 9 (2/2)  2 trips, 0 excluded")
  expect small_screen().after("\t\x1b[Z").lines()[0].starts_with("Route 7")
}

test "each key does what the help says" {
  for (typed, trip, leg) in [
    ("jjk", 2, "Depot → Mill"),
    ("\x1b[B\x1b[B\x1b[A", 2, "Depot → Mill"),
    ("llh", 1, "Mill → Market"),
    ("\x1b[C\x1b[C\x1b[D", 1, "Mill → Market"),
    ("\x1b[F", 1, "route: Quay"),
    ("ll\x1b[H", 1, "Depot → Mill"),
    ("Gg", 1, "Depot → Mill"),
    ("G\x1b[5~", 1, "Depot → Mill"),
    ("]", 4, "Depot → Mill"),
    ("G[", 5, "Depot → Mill"),
    ("c", 2, "Depot → Mill"),
    ("C", 4, "Mill → Market"),
    ("x", 3, "Depot → Mill"),
    ("X", 6, "Depot → Mill"),
  ] {
    lines = small_screen().after(typed).lines()
    expect lines[2].starts_with("Trip {trip} of 6") and lines[12].ends_with(leg)
  }

  expect small_screen().after("\r").lines() == small_screen().after("+").lines()
    and small_screen().after("\x1b").lines() == small_screen().after("-").lines()
}

test "t shows a row for each departure" {
  expect timetable_screen().after("t").lines()[2..8].join("\n").trim_end() == """
    Departure 1 of 3           ┌Mill
    Average     trips used         ┌Quay
    Mon-Fri 07:10      7/8  45▁ 33▁  ·
    Mon-Fri 07:40      1/1   ·   8   ·
    Sat     07:10      0/1   ·   ·   ·
    """
  expect timetable_screen()
    .after("t")
    .lines()
    .has("Mon-Fri 07:10: averages 7 trips, and leaves out 1")
}

test "zooming out returns to hours or departures, whichever she used last" {
  expect timetable_screen().after("t+-").lines() == timetable_screen().after("t").lines()
  expect timetable_screen().after("tt+-").lines() == timetable_screen().after("-").lines()
}

test "b shows busy-day loads, and names the earliest trip that carried one" {
  lines = timetable_screen().after("tb").lines()
  expect lines[3].starts_with("Busy day") and lines[4] == "Mon-Fri 07:10      7/8  52▁ 40   ·"
  expect lines.has("52 aboard on 2026-03-04 07:10, 4% rests on corrections: Depot → Mill")
  expect timetable_screen().after("tbv").lines()[4] == "Mon-Fri 07:10      7/8   4▁  0   ·"
  expect timetable_screen().after("tbb").lines() == timetable_screen().after("t").lines()
}

test "the colors and c go by the load that's chosen" {
  expect timetable_screen().after("tbl").style_of(4, "52")?.background == :numbered(160)
  expect timetable_screen().after("tbc").lines()[23] == "Crowded stretch 1 of 1"
  expect timetable_screen().after("tc").lines()[23] == "Nothing here is crowded"
}

test "+ selects the busy day's trip, and - returns to the busy days" {
  expect timetable_screen().after("tbc+").lines()[21].starts_with("2026-03-04 07:10: balanced")
  expect timetable_screen().after("tbc+-").lines() == timetable_screen().after("tb").lines()
}

test "busy-day loads follow the allowance" {
  expect timetable_screen().after("tb>>>").lines()[4] == "Mon-Fri 07:10      8/8  60  45▃  ·"
  expect timetable_screen()
    .after("tb>>>")
    .lines()
    .has("60 aboard on 2026-03-03 07:10, as counted: Depot → Mill")
  expect timetable_screen()
    .after("tb>>>l")
    .lines()
    .has("45 aboard on 2026-03-06 07:10, 34% rests on corrections: Mill → Quay")
  expect timetable_screen().after("tb>>>b").lines()[4] == "Mon-Fri 07:10      8/8  49▁ 35▁  ·"
}

test "hours have busy days too, and t keeps that choice and the stop" {
  expect timetable_screen().after("-").lines()[4] == "Mon-Fri 07:00      8/9  45▁ 30▁  ·"
  expect timetable_screen().after("-b").lines()[4] == "Mon-Fri 07:00      8/9  52▁ 40   ·"
  expect timetable_screen().after("-blt").lines() == timetable_screen().after("tbl").lines()
  expect timetable_screen().after("-bltjx").lines()[21].starts_with("2026-03-07 07:10: excluded")
}

test "among trips, and in one trip, b does nothing" {
  before = each("c", "+", "tb+", "tb++")
  after = each("", "--")
  expect timetable_screen().after("{before}b{after}").lines()
    == timetable_screen().after("{before}{after}").lines()
}

test "the captions say how often the usable trips were crowded, on the leg and anywhere" {
  for (typed, expected) in [
    ("t", "3 of 7 trips crowded on this leg, and 4 of 7 anywhere"),
    ("tl", "1 of 7 trips crowded on this leg, and 4 of 7 anywhere"),
    ("tll", "4 of 7 trips crowded anywhere"),
    ("tj", "0 of 0 trips crowded on this leg, and 0 of 1 anywhere"),
    ("tb>>>", "4 of 8 trips crowded on this leg, and 5 of 8 anywhere"),
    ("-bl", "1 of 8 trips crowded on this leg, and 4 of 8 anywhere"),
  ] {
    expect timetable_screen().after(typed).lines()[21] == expected
  }
}

test "at 80 by 24, the captions of the sample's 17:00 to Heath Gate can be read, and all the help" {
  screen = Screen.new(app_of(sample.month())).after("\ttg{"j".repeat(22)}bc")
  expect screen.lines()[19..22].all(line => not line.contains("…"))
  expect screen.text().contains("Mon-Fri 17:00: ") and screen.text().contains("15 of 21 anywhere")

  help = screen.after("?").text()
  for (key, meaning) in keys.help { expect help.contains(key.pad_end(17) + meaning) }
  expect help.contains("timetabled departures") and help.contains("busy-day loads")
  expect help.contains("Esc to close this.")
}

// The route and the date of the trip that these keys select.
fn trip_after(typed: Str) -> Text {
  text = counts_of(
    ["Depot", "Mill"],
    [
      ("7,2026-03-02,07:10", "20/0 0/20"),
      ("7,2026-03-03,07:10", "80/0 0/80"),
      ("7,2026-03-04,07:10", "30/0 0/30"),
      ("8,2026-03-02,07:10", "40/0 0/40"),
      ("8,2026-03-03,07:10", "80/0 0/80"),
    ],
  )

  lines = Screen.new(app_of(text)).after(typed).lines()
  "{lines[0][..7]}, {lines[21][..10]}"
}

test "after Tab among slots, zooming in opens the fullest trip" {
  expect trip_after(each("-\tc+", "t\t+")) == "Route 8, 2026-03-03"
}

test "going to another route's slots and back keeps the last trip" {
  expect trip_after(each("jj-\t\x1b[Z+", "jjt\t\t+")) == "Route 7, 2026-03-04"
}

test "among trips, Tab selects one" { expect trip_after("\t-+") == "Route 8, 2026-03-02" }

test "with the ons trusted, the offs take the whole correction" {
  expect trusted_screen().lines()[4..10].join("\n") == """
    Mon  2 Mar 07:10    8%  40  52  31▁  ·
    Tue  3 Mar 07:10    4%  50  41▁ 25▁  ·
    Wed  4 Mar 07:10   10%  10  30▁ 16▁  ·
    Thu  5 Mar 07:10    2%  20▁ 17▁ 10▁  ·
    Fri  6 Mar 07:10 ✗ 13%  90  51▁ 26▄  ·
    Mon  9 Mar 07:10        30  25  20   ·
    """
  expect trusted_screen().after("l").lines()[20] == "52 aboard, raw 52, as counted: Mill → Market"
  expect trusted_screen().after("ll").lines()[20]
    == "31 aboard, raw 34, 10% rests on corrections: Market → Quay"
  expect trusted_screen()
    .after("jj")
    .lines()[21]
    .ends_with("balanced by changing 8 of 80 ons and offs (10%)")
}

test "c and one trip's figures follow the trusted ons" {
  expect trusted_screen().after("c").lines()[20].starts_with("52 aboard")
  expect trusted_screen().after("c").lines()[23] == "Crowded stretch 1 of 2"
  for (typed, offs) in [
    ("c+", [0, 0, 21, 31]),
    ("j+", [0, 9, 16, 25]),
    ("jj+", [0, 10, 14, 16]),
    ("jjj+", [0, 8, 7, 10]),
  ] {
    expect trusted_screen()
        .after(typed)
        .lines()[4..8]
        .filter_map(line => line[42..47].trim().to_int())
      == offs
  }
}

test "averages, busy days and the counts of crowded trips follow the trusted ons" {
  expect trusted_screen().after("t").lines()[4..6] == ["Mon-Fri 07:10      5/6  30▁ 33▁ 20▁  ·", ""]
  expect trusted_screen().after("tb").lines()[4] == "Mon-Fri 07:10      5/6  50  52  31▁  ·"
  expect trusted_screen().after("tl").lines()[21]
    == "1 of 5 trips crowded on this leg, and 2 of 5 anywhere"
}

test "the top line says that the ons are trusted, at every zoom" {
  expect trusted_screen().after(each("", "+", "-", "t", "tb")).lines()[0]
    == "Route 7 (1/1)  ons trusted  6 trips, 1 excluded (over 10%)"
}

test "unless the ons are trusted, they share the correction, and the top line has no mark" {
  lines = Screen.new(app_of(ticket_machine_counts())).lines()
  expect lines[0] == "Route 7 (1/1)  6 trips, 1 excluded (over 10%)"
  expect lines[4] == "Mon  2 Mar 07:10    8%  37▁ 48▁ 29▁  ·"
}

test "at 80 columns, the sample's top line loses nothing to the mark" {
  typed = each("", "\t") + each("", "<", ">").repeat(90)
  expect Screen.new(app_of(sample.month(), trust: :ons)).after(typed).lines()[0]
    == Screen.new(app_of(sample.month())).after(typed).lines()[0].replace(")  ", ")  ons trusted  ")
}

test "a long route name makes room for the mark and for large figures" {
  var text = "route,trip,date,departure,sequence,stop,on,off\n"
  for bus in 0..1000 {
    text.add("7 to the Airport's North Terminal,{bus},2026-03-02,7:00,1,A,1,0\n")
  }

  expect Screen.new(app_of(text, trust: :ons)).lines()[0]
    == "Route 7 to the Airpo… (1/1)  ons trusted  1,000 trips, 1,000 excluded (over 10%)"
}

test "keys that arrive before the first screen is drawn do the same" {
  typed = each("jl", "tbc+", "\t-", "x+?")
  expect Screen.new(small_app(), (80, 16), typed_ahead: typed).lines()
    == small_screen().after(typed).lines()
}

const all_keys = "hjklgG[]\t +-cCxXtbv<>?"

test "any keys can be typed on a screen of any size" (choices: List<u8>, columns: u8, rows: u8) {
  var typed = Text()
  for choice in choices { typed.push(all_keys[choice % all_keys.size]) }
  _ = small_screen((Int(columns % 100), Int(rows % 30))).after(typed)
}

// This includes routes with one stop, trips with gaps, and counts from a jammed clicker.
test "any survey can be explored" (
  rows: Map<(Bool, time.Day, Bool, u8), (u16, u16)>,
  choices: List<u8>,
  crowded: app.CrowdedLoad,
) {
  var text = "route,date,departure,sequence,stop,on,off\n0,2026-03-01,0:00,0,駅,999999999,1\n"
  for (route, day, is_late, stop), (on, off) in rows {
    text.add("{route},2026-03-{day.zero_pad(2)},{if is_late { "47:59" } else { "8:00" }},")
    text.add("{stop},Stop\t{stop},{on},{off}\n")
  }

  var screen = Screen.new(app_of(text, crowded), (60, 14))
  for choice in choices {
    screen = screen.after(all_keys[choice % all_keys.size..][..1])
    expect screen.text().starts_with(if screen.state.is_showing_help { "╭ Keys" } else { "Route " })
  }
}

test "the highest limit for crowding can be drawn at every zoom" {
  text = counts_of(["A", "B"], [("7,2026-03-02,8:00", "9/0 0/8")])
  screen = Screen.new(app_of(text, Int.max_value())).after(each("c", "-c", "tc", "+c"))
  expect screen.text().contains("Nothing here is crowded")
}
