// Types each key on a screen. What the actions do in detail is in app.tests.
import ./helpers { app_of, counts_of, small_app }
import ./sample
import ./screens { Screen, small_screen, timetable_screen }

// Moving

test "each key does what the help says" {
  for (typed, trip, leg) in [
    ("jjk", 2, "Depot → Mill"),
    ("\x1b[B\x1b[B\x1b[A", 2, "Depot → Mill"),
    ("llh", 1, "Mill → Market"),
    ("\x1b[C\x1b[C\x1b[D", 1, "Mill → Market"),
    ("\x1b[F", 1, "route: Quay"),
    ("ll\x1b[H", 1, "Depot → Mill"),
    ("Gg", 1, "Depot → Mill"),
    ("G\x1b[5~", 1, "Depot → Mill"),
    ("]", 4, "Depot → Mill"),
    ("G[", 5, "Depot → Mill"),
    ("c", 2, "Depot → Mill"),
    ("C", 4, "Mill → Market"),
    ("x", 3, "Depot → Mill"),
    ("X", 6, "Depot → Mill"),
  ] {
    lines = small_screen().after(typed).lines()
    expect lines[2].starts_with("Trip {trip} of 6") and lines[12].ends_with(leg)
  }

  expect small_screen().after("\r").lines() == small_screen().after("+").lines()
  expect small_screen().after("\x1b").lines() == small_screen().after("-").lines()
}

test "Page Down moves by the rows on the screen" {
  expect small_screen((80, 12)).after("\x1b[6~").lines()[2].starts_with("Trip 5 of 6")
  expect small_screen((80, 12)).after("t\x1b[6~").lines()[2].starts_with("Departure 4 of 6")
}

test "= is the same as +, and Space as Page Down" {
  screen = Screen.new(app_of(sample.month()))
  expect screen.after("=").frame.runs() == screen.after("+").frame.runs()
  expect screen.after(" ").frame.runs() == screen.after("\x1b[6~").frame.runs()
  expect screen.after(" ").lines()[2].starts_with("Trip 17 of 901")
}

test "[ and ] go by the selected trip's time, so they drift after a day that lacks it" {
  text = counts_of(
    ["Depot", "Mill"],
    [
      ("7,2026-03-02,07:10", "5/0 0/5"),
      ("7,2026-03-03,17:00", "5/0 0/5"),
      ("7,2026-03-04,07:10", "5/0 0/5"),
      ("7,2026-03-04,17:00", "5/0 0/5"),
    ],
  )

  screen = Screen.new(app_of(text)).after("]]")
  expect screen.lines()[21].starts_with("2026-03-04 17:00")
  expect screen.after("[[").lines()[21].starts_with("2026-03-02 07:10")
}

test "Tab and Shift-Tab change the route" {
  expect small_screen().after("\t").lines()[0].starts_with("Route 9 (2/2)  2 trips, 0 excluded")
  expect small_screen().after("\t\x1b[Z").lines()[0].starts_with("Route 7")
}

test "keys that arrive before the first screen is drawn do the same" {
  typed = each("jl", "tbc+", "\t-", "x+?")
  expect Screen.new(small_app(), (80, 16), typed_ahead: typed).lines()
    == small_screen().after(typed).lines()
}

// Zooming

test "zooming out returns to hours or departures, whichever she used last" {
  expect timetable_screen().after("t+-").lines() == timetable_screen().after("t").lines()
  expect timetable_screen().after("tt+-").lines() == timetable_screen().after("-").lines()
}

test "+ selects the busy day's trip, and - returns to the busy days" {
  expect timetable_screen().after("tbc+").lines()[21].starts_with("2026-03-04 07:10: balanced")
  expect timetable_screen().after("tbc+-").lines() == timetable_screen().after("tb").lines()
}

test "among trips, and in one trip, b does nothing" {
  before = each("c", "+", "tb+", "tb++")
  after = each("", "--")
  expect timetable_screen().after("{before}b{after}").lines()
    == timetable_screen().after("{before}{after}").lines()
}

test "in one trip, v changes nothing there, but switches the grid that - returns to" {
  screen = Screen.new(app_of(sample.month()))
  expect screen.after("+v").frame.runs() == screen.after("+").frame.runs()
  expect screen.after("+v-").frame.runs() == screen.after("v").frame.runs()
}

// The route and the date of the trip that these keys select.
fn trip_after(typed: Str) -> Text {
  text = counts_of(
    ["Depot", "Mill"],
    [
      ("7,2026-03-02,07:10", "20/0 0/20"),
      ("7,2026-03-03,07:10", "80/0 0/80"),
      ("7,2026-03-04,07:10", "30/0 0/30"),
      ("8,2026-03-02,07:10", "40/0 0/40"),
      ("8,2026-03-03,07:10", "80/0 0/80"),
    ],
  )

  lines = Screen.new(app_of(text)).after(typed).lines()
  "{lines[0][..7]}, {lines[21][..10]}"
}

test "after Tab among slots, zooming in opens the fullest trip" {
  expect trip_after(each("-\tc+", "t\t+")) == "Route 8, 2026-03-03"
}

test "going to another route's slots and back keeps the last trip" {
  expect trip_after(each("jj-\t\x1b[Z+", "jjt\t\t+")) == "Route 7, 2026-03-04"
}

test "among trips, Tab selects one" { expect trip_after("\t-+") == "Route 8, 2026-03-02" }
