import ./helpers { app_of, counts_of }
import ./screens { Screen, small_screen, timetable_screen, trusted_screen }

// Trips

test "the landscape has every trip, with its loads and how much of them is corrected" {
  expect small_screen().lines()[..10].join("\n") == """
    Route 7 (1/2)  6 trips, 2 excluded (over 10%)
    Stops 1-5 of 5         ┌Depot      ┌School
    Trip 1 of 6                ┌Mill       ┌Quay
                correction         ┌Market
    Mon  2 Mar 07:10        10  20  15  10   ·
    Mon  2 Mar 07:40    6%  57▁ 25▂ 49▁ 53▁  ·
    Mon  2 Mar 08:10 ✗ 34%  60▄ 80▄ 53▇ 27█  ·
    Wed  4 Mar 07:15        50  70  40  20   ·
    Wed  4 Mar 08:05         4   2   ·   ·   ·
    Sat  7 Mar 09:00 ✗100%   0   0█  0   0   ·
    """
}

test "with the ons trusted, the offs take the whole correction" {
  expect trusted_screen().lines()[4..10].join("\n") == """
    Mon  2 Mar 07:10    8%  40  52  31▁  ·
    Tue  3 Mar 07:10    4%  50  41▁ 25▁  ·
    Wed  4 Mar 07:10   10%  10  30▁ 16▁  ·
    Thu  5 Mar 07:10    2%  20▁ 17▁ 10▁  ·
    Fri  6 Mar 07:10 ✗ 13%  90  51▁ 26▄  ·
    Mon  9 Mar 07:10        30  25  20   ·
    """
  expect trusted_screen().after("l").lines()[20] == "52 aboard, raw 52, as counted: Mill → Market"
  expect trusted_screen().after("ll").lines()[20]
    == "31 aboard, raw 34, 10% rests on corrections: Market → Quay"

  third_trip = trusted_screen().after("jj").lines()
  expect third_trip[21].ends_with("balanced by changing 8 of 80 ons and offs (10%)")
}

test "a small screen follows the cursor" {
  lines = small_screen((32, 10)).after("Glll").lines()
  expect lines[1].starts_with("Stops 3-4 of 5") and lines[2].starts_with("Trip 6 of 6")
  expect lines.any(line => line.starts_with("Sat  7 Mar 09:00"))
}

test "a load of 1,000 doesn't spill into the next cell, and the caption has its figure" {
  text = counts_of(["A", "B", "C"], [("7,2026-03-02,8:00", "1000/0 0/1 0/999")])
  screen = Screen.new(app_of(text)).text()
  expect screen.contains("1k+ 999   ·") and screen.contains("1000 aboard")
}

// Hours and departures

test "zooming out shows typical hours, without the excluded trips" {
  expect small_screen().after("-").lines()[2..7].join("\n") == """
    Hour 1 of 3                ┌Mill       ┌Quay
    Average     trips used         ┌Market
    Mon-Fri 07:00      3/3  39▁ 38▁ 35▁ 28▁  ·
    Mon-Fri 08:00      1/2   4   2   ·   ·   ·
    Sat     09:00      0/1   ·   ·   ·   ·   ·
    """
}

test "t shows a row for each departure" {
  lines = timetable_screen().after("t").lines()
  expect lines[2..8].join("\n").trim_end() == """
    Departure 1 of 3           ┌Mill
    Average     trips used         ┌Quay
    Mon-Fri 07:10      7/8  45▁ 33▁  ·
    Mon-Fri 07:40      1/1   ·   8   ·
    Sat     07:10      0/1   ·   ·   ·
    """
  expect lines.has("Mon-Fri 07:10: averages 7 trips, and leaves out 1")
}

test "lowering the allowance takes a trip out of the averages, and raising it puts it back" {
  expect small_screen().after("-<<<<").lines()[4].starts_with("Mon-Fri 07:00      3/3  39")
  expect small_screen().after("-<<<<<").lines()[4].starts_with("Mon-Fri 07:00      2/3  30")
  expect small_screen().after("-<<<<<>").lines() == small_screen().after("-<<<<").lines()
  expect small_screen().after("<".repeat(12)).lines()[0].ends_with("3 excluded (over 0%)")
  expect small_screen().after(">".repeat(95)).lines()[0].ends_with("0 excluded (over 100%)")
}

// The landscape's line for an hour that has this many trips.
fn busy_hour_line(usable: Size, excluded: Size) -> Text {
  var text = "route,trip,date,departure,sequence,stop,on,off\n"
  for bus in 0..usable + excluded {
    text.add("7,{bus},2026-03-02,07:00,1,Mill,{if bus < usable { 0 } else { 1 }},0\n")
  }

  Screen.new(app_of(text), (80, 12)).after("-").lines()[4]
}

test "an hour's thousand trips don't run into its time" {
  expect busy_hour_line(1012, 0).starts_with("Mon-Fri 07:00 ")
}

test "an hour's counts of any width stay between its time and its cells" {
  sizes = [(1, "1"), (99, "99"), (999, "999"), (1000, "1k+"), (10_000, "1k+")]
  (total, total_text) = sizes[each(0..sizes.size)]
  (used, used_text) = each((total, total_text), (0, "0"))
  expect busy_hour_line(used, total - used)
    == "Mon-Fri 07:00 {"{used_text}/{total_text}".pad_start(8)}   ·"
}

// Busy days

test "b shows busy-day loads, and names the earliest trip that carried one" {
  lines = timetable_screen().after("tb").lines()
  expect lines[3].starts_with("Busy day") and lines[4] == "Mon-Fri 07:10      7/8  52▁ 40   ·"
  expect lines.has("52 aboard on 2026-03-04 07:10, 4% rests on corrections: Depot → Mill")
  expect timetable_screen().after("tbv").lines()[4] == "Mon-Fri 07:10      7/8   4▁  0   ·"
  expect timetable_screen().after("tbb").lines() == timetable_screen().after("t").lines()
}

test "busy-day loads follow the allowance" {
  screen = timetable_screen().after("tb>>>")
  expect screen.lines()[4] == "Mon-Fri 07:10      8/8  60  45▃  ·"
  expect screen.lines().has("60 aboard on 2026-03-03 07:10, as counted: Depot → Mill")
  expect screen.after("b").lines()[4] == "Mon-Fri 07:10      8/8  49▁ 35▁  ·"

  next_leg = screen.after("l").lines()
  expect next_leg.has("45 aboard on 2026-03-06 07:10, 34% rests on corrections: Mill → Quay")
}

test "hours have busy days too, and t keeps that choice and the stop" {
  expect timetable_screen().after("-").lines()[4] == "Mon-Fri 07:00      8/9  45▁ 30▁  ·"
  expect timetable_screen().after("-b").lines()[4] == "Mon-Fri 07:00      8/9  52▁ 40   ·"
  expect timetable_screen().after("-blt").lines() == timetable_screen().after("tbl").lines()
  expect timetable_screen().after("-bltjx").lines()[21].starts_with("2026-03-07 07:10: excluded")
}

test "averages, busy days and the counts of crowded trips follow the trusted ons" {
  expect trusted_screen().after("t").lines()[4..6] == ["Mon-Fri 07:10      5/6  30▁ 33▁ 20▁  ·", ""]
  expect trusted_screen().after("tb").lines()[4] == "Mon-Fri 07:10      5/6  50  52  31▁  ·"
  expect trusted_screen().after("tl").lines()[21]
    == "1 of 5 trips crowded on this leg, and 2 of 5 anywhere"
}

// Colors

test "a crowded load is red, unless its trip is excluded" {
  screen = small_screen()
  expect screen.style_of(7, "70")?.background == :numbered(160)
  expect screen.style_of(6, "60") == palette.excluded
}

test "a cell with no gauge is colored across its whole width" {
  expect small_screen().style_of(7, " 50  70 ")?.background == :numbered(160)
}

test "the colors and c go by the load that's chosen" {
  expect timetable_screen().after("tbl").style_of(4, "52")?.background == :numbered(160)
  expect timetable_screen().after("tbc").lines()[23] == "Crowded stretch 1 of 1"
  expect timetable_screen().after("tc").lines()[23] == "Nothing here is crowded"
}

test "v shows the percentage of each load that rests on corrections" {
  expect small_screen().after("v").lines()[5] == "Mon  2 Mar 07:40    6%   6▁ 20▂ 13▁ 14▁  ·"
  expect small_screen().after("v").style_of(5, "20")?.background == :numbered(127)
  expect small_screen().after("vv").lines() == small_screen().lines()
}
