// What's cut off or shortened, anywhere on a screen that's too narrow for it.
import ./app { App }
import ./helpers { app_of }
import ./model
import ./sample
import ./screens { Screen, small_screen }

// The screen's edge

test "a stop name that's cut off ends in …" {
  expect small_screen((40, 16)).lines()[1].ends_with("┌Sch…")
}

test "a figure that's cut off ends in …, so that it can't be read as a smaller one" {
  expect small_screen((51, 12)).after("j+").lines()[4]
    == " 1 Depot               60    0   60     57    0   …"
  expect small_screen((25, 12)).after("j").lines()[5] == "Mon  2 Mar 07:40    6%  …"
  expect small_screen((20, 12)).after("j").lines()[6] == "Mon  2 Mar 08:10 ✗ …"
  expect small_screen((20, 12)).after("-").lines()[4] == "Mon-Fri 07:00      …"
}

test "the counts above the grid end in … when they're cut off" {
  month = app_of(sample.month())
  for (typed, columns, stops, rows) in [
    ("G", 14, "Stops 1-1 of …", "Trip 901 of 9…"),
    ("G", 15, "Stops 1-1 of 18", "Trip 901 of 901"),
    ("tG", 17, "Stops 1-1 of 18", "Departure 68 of …"),
    ("tG", 18, "Stops 1-1 of 18", "Departure 68 of 68"),
  ] {
    expect Screen.new(month, (columns, 24)).after(typed).lines()[1..3] == [stops, rows]
  }
}

// Does the line have just a row's date and time, or a stop's number? Those name it, and aren't
// loads, counts or percentages.
fn is_row_name(line: Str) -> Bool {
  line.to_int() is not none
    or (line.size <= 16 and ["Mon", "Thu", "Fri", "Sat", "Sun"].any(day => line.starts_with(day)))
}

fn ends_in_digit(text: Str) -> Bool { text.bytes.last() is some(last) and last.is_digit() }

test "at any width, a line that leaves off in a figure, or before its total, ends in …" (
  seed: u64,
) {
  survey = app_of(model.drawn_survey(seed), crowded: 40)
  for typed in ["Gc", "-G", "tbv", "x+"] {
    var narrower = List<Text>()
    for columns in 1..=60 {
      lines = Screen.new(survey, (columns, 12), typed_ahead: typed).lines()
      for at, cut in narrower {
        // A line that ended in … isn't the start of the wider one.
        added = lines[at].strip_prefix(cut) else continue

        // After a whole figure comes a space, or the … of the next one.
        is_whole = added.starts_with(" ") or added == "…"
        is_in_figure = ends_in_digit(cut) and not is_whole and not is_row_name(cut)
        lacks_total = cut.strip_suffix(" of") is some(before) and ends_in_digit(before)
        if is_in_figure or lacks_total { expect lines[at] == cut }
      }

      narrower = lines
    }
  }
}

// Long names

// A trip that needs 50% changed, with these names.
fn named_app(direction: Str, label: Str, stop: Str = "Mill") -> App {
  trip = "7,{direction},{label},2026-03-02,07:00"
  header = "route,direction,trip,date,departure,sequence,stop,on,off"
  app_of("{header}\n{trip},1,{stop},90,0\n{trip},2,{stop},0,30")
}

test "long names don't hide that a trip is excluded, or the allowance" {
  state = named_app(
    "to the Airport's North Terminal via the General Hospital and Harbor Road",
    "Northern-Depot-Spring-Timetable-Weekday-042000-block-4411-run-17",
  )

  screen = Screen.new(state).after("+").text()
  expect screen.contains("excluded, as it needs 60 of 120 ons and offs (50%)")
  expect screen.contains("1 trip, 1 excluded (over 10%)")
}

test "a label that the caption has to shorten is also above the trip's figures" {
  screen = Screen.new(named_app("out", "Weekday-042000-run-17")).after("+").text()
  expect screen.contains("07:00 Weekday…: excluded") and screen.contains("Weekday-042000-run-17")
}

test "no name pushes a figure off a screen of 80 columns" (letter: Char, size: u8) {
  // Combining marks join the B into one character, which is left out whole if it's too wide.
  name = `"AB` + "{letter}".repeat(Size(size)).replace(`"`, `""`) + `z"`
  var screen = Screen.new(named_app(name, name, name), (80, 12))
  leg = "45 aboard, raw 90, 100% rests on corrections"
  verdict = "excluded, as it needs 60 of 120 ons and offs (50%)"
  steps: List<(Text, List<Text>)> = [
    ("-", ["0/1   ·   ·", "averages 0 trips, and leaves out 1"]),
    ("+", ["✗ 50%  45█  ·", leg, verdict]),
    ("+", ["90    0   90     45    0   45", leg, verdict]),
  ]

  for (key, figures) in steps {
    screen = screen.after(key)
    text = screen.text()
    expect text.starts_with("Route 7 A") and text.contains("1 trip, 1 excluded (over 10%)")
    for figure in figures { expect text.contains(figure) }
  }
}
