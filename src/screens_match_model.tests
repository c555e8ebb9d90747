// Compares whole screens with what ./model works out from the file.
import extra/tui
import ./app { App }
import ./balance { Trust }
import ./helpers { app_of }
import ./limits { CrowdedLoad }
import ./model
import ./palette
import ./sample
import ./screens { Screen }

// What the keys so far should have chosen.
type Choices {
  route: Size = 0,
  allowance: Int = 10,
  shows_corrections: Bool = false,
  summary: model.Summary = model.Summary {},
}

fn Choices.follow(edit self, key: Str, route_count: Size, is_zoomed_out: Bool) {
  match key {
    "\t" => @route = (@route + 1) % route_count
    "<" => @allowance = max(@allowance - 1, 0)
    ">" => @allowance = min(@allowance + 1, 100)
    "t" => @summary.by_departure = not (is_zoomed_out and @summary.by_departure)
    "b" if is_zoomed_out => @summary.by_busy_day = not @summary.by_busy_day
    "v" => @shows_corrections = not @shows_corrections
    else => {}
  }
}

fn styles_in(frame: tui.Frame, y: Size) -> List<tui.Style> {
  frame.runs()[y].flat_map(run => List.filled(run.text.char_count(), run.style))
}

// The first of the rows that are shown, given that `selected` is the one with the cursor on it.
fn top_row(frame: tui.Frame, selected: Size) -> Int {
  cursor_line = frame.runs()[4..].find_where(runs => runs.first()?.style == palette.cursor)
  selected - (cursor_line else panic("the cursor isn't on the screen"))
}

fn label_for(row: model.Row, is_slot: Bool, chosen: Choices) -> Text {
  trip = row.trips[0]
  weekday = trip.date.weekday()
  if is_slot {
    used = row.trips.count(one => one.percent_changed() <= chosen.allowance)
    days = ["Mon-Fri", "Sat    ", "Sun    "][max(weekday - 5, 0)]
    start = if chosen.summary.by_departure { trip.clock() } else { "{trip.clock()[..2]}:00" }
    return "{days} {start}" + "{used}/{row.trips.size} ".pad_start(10)
  }

  day = "MonTueWedThuFriSatSun"[3 * weekday - 3..3 * weekday] + "{trip.date.day}".pad_start(3)
  mark = if row.is_excluded { "✗" } else { " " }
  percent = if trip.percent_changed() > 0 { "{trip.percent_changed()}%" } else { "" }
  "{day} Mar {trip.clock()} {mark}{percent.pad_start(4)} "
}

fn text_for(cell: model.Cell?, chosen: Choices) -> Text {
  shown = cell else return "  · "
  eighths = [1, 19, 32, 44, 57, 69, 82, 94].count(from => shown.percent >= from)
  figure = if chosen.shows_corrections { shown.percent } else { shown.load }
  "{"{figure}".pad_start(3)}{" ▁▂▃▄▅▆▇█".char_list()[eighths]}"
}

// Loads have five even steps, and are red only from the limit for crowding.
fn color_for_load(load: Int, crowded: Int) -> tui.Color {
  :numbered([u8(17), 24, 30, 71, 185, 160][min(5 * load / crowded, 5)])
}

fn color_for_percent(percent: Int) -> tui.Color {
  :numbered([u8(234), 53, 90, 127, 170, 219][[1, 5, 10, 25, 50].count(from => percent >= from)])
}

fn expect_landscape(frame: tui.Frame, state: App, rows: [model.Row], chosen: Choices) {
  lines = frame.text().lines()
  end = rows[0].cells.size
  left = (lines[1]["Stops ".size..].cut('-').0.to_int() else panic("it has no first stop")) - 1
  top = top_row(frame, state.row())
  width = min(end, (frame.columns - 23) / 4)
  expect lines[1].starts_with("Stops {left + 1}-{left + width} of {end}")
  expect left <= state.stop < left + width
  if state.zoom is :slots {
    noun = if chosen.summary.by_departure { "Departure" } else { "Hour" }
    expect lines[2].starts_with("{noun} {state.row() + 1} of {rows.size}")
    expect lines[3].starts_with(if chosen.summary.by_busy_day { "Busy day" } else { "Average" })
  }

  for stop in left..left + width {
    heading = lines[1 + stop % 3].char_list()[23 + 4 * (stop - left)..]
    room = min(frame.columns - 23 - 4 * (stop - left), 12)
    name = tui.truncate("┌{state.route().stops[stop].name}", room)
    expect heading.first_items(name.char_count()) == name.char_list()
  }

  room = frame.rows - if state.zoom is :slots { 9 } else { 8 }
  for down in 0..room {
    if down >= rows.size {
      expect lines[4 + down].is_blank()
      continue
    }

    row = rows[top + down]
    cells = row.cells[left..left + width]
    label = label_for(row, state.zoom is :slots, chosen)
    expect lines[4 + down].trim_end()
      == (label + cells.map(cell => text_for(cell, chosen)).join("")).trim_end()

    styles = styles_in(frame, 4 + down)
    for across, cell in cells {
      style = styles[23 + 4 * across + 2]
      is_selected = top + down == state.row() and left + across == state.stop
      is_colored = cell is not none and not is_selected
      is_crowded = not row.is_excluded and (cell?.load else 0) >= state.limits.crowded
      expect (style == palette.cursor) == is_selected
      expect (style == palette.excluded) == (is_colored and row.is_excluded)
      expect (style.background == :numbered(160))
        == (is_colored and is_crowded and not chosen.shows_corrections)
      if cell is some(shown) and is_colored and not row.is_excluded {
        expect style.background
          == if chosen.shows_corrections {
            color_for_percent(shown.percent)
          } else {
            color_for_load(shown.load, state.limits.crowded)
          }
      }
    }
  }
}

// The whole bar, and its part that rests on corrections, are to scale and rounded up to a cell.
fn expect_bar(line: Str, load: Int, raw: Int, full_bar: Int, room: Int) {
  (solid, added, taken) = (line.count("█"), line.count("▒"), line.count("·"))
  counted = max(raw, 0)
  for (cells, people) in [
    (solid + added + taken, max(load, counted)),
    (added, max(load - counted, 0)),
    (taken, max(counted - load, 0)),
  ] {
    expect (cells - 1) * full_bar < people * room <= cells * full_bar
  }
}

fn expect_sheet(frame: tui.Frame, state: App, route: model.Route, is_excluded: Bool) {
  lines = frame.text().lines()
  trip = route.trips[state.row()]
  totals = [
    trip.visits.sum(visit => visit.on),
    trip.visits.sum(visit => visit.off),
    trip.visits.sum(visit => visit.new_on),
    trip.visits.sum(visit => visit.new_off),
  ]

  expect lines[3].words().filter_map(word => word.to_int()) == totals.map(total => Int(total))
  loads = route.sequences.map(sequence => trip.loads_after(sequence))
  full_bar = max(loads.map(both => max(both.0, both.1)).max() else 0, state.limits.crowded)
  top = top_row(frame, state.stop)
  for down in 0..min(frame.rows - 8, route.sequences.size) {
    sequence = route.sequences[top + down]
    expect lines[4 + down].words().first() == "{sequence}"

    figures = lines[4 + down][20..]
    visit = trip.visits.first_where(one => one.sequence == sequence) else {
      expect figures.trim() == "not served"
      continue
    }

    (load, raw) = trip.loads_after(sequence)
    counted = [Int(visit.on), visit.off, raw].map(figure => "{figure}".pad_start(5))
    corrected = [Int(visit.new_on), visit.new_off, load].map(figure => "{figure}".pad_start(5))
    expected = "{counted.join("")}  {corrected.join("")}"
    expect figures.starts_with(tui.truncate(expected, frame.columns - 20))

    styles = styles_in(frame, 4 + down)
    expect (styles[34] == palette.warning) == (raw < 0)
    for at in 0..3 {
      expect (styles[38 + 5 * at] == palette.changed) == (corrected[at] != counted[at])
    }

    // The bar begins in this column, if there's room for one.
    expect_bar(figures, load, raw, full_bar, max(frame.columns - 54, 0))
    if frame.columns > 54 and max(load, raw) > 0 {
      color = color_for_load(load, state.limits.crowded)
      expect styles[54].color == if is_excluded { palette.excluded.color } else { color }
    }
  }
}

fn verdict_for(row: model.Row, is_slot: Bool, chosen: Choices) -> Text {
  if is_slot {
    left_out = row.trips.count(trip => trip.percent_changed() > chosen.allowance)
    used = (row.trips.size - left_out).with_noun("trip", "trips")
    verb = if chosen.summary.by_busy_day { "takes the busy-day load of" } else { "averages" }
    return "{verb} {used}, and leaves out {left_out}"
  }

  trip = row.trips[0]
  if trip.people_changed() == 0 { return "consistent, and left alone" }
  size =
    "{trip.people_changed()} of {trip.people_counted()} ons and offs ({trip.percent_changed()}%)"
  if row.is_excluded {
    "excluded, as it needs {size} changed"
  } else {
    "balanced by changing {size}"
  }
}

fn expect_caption(frame: tui.Frame, state: App, row: model.Row, chosen: Choices) {
  screen = frame.text()
  top = frame.rows - if state.zoom is :slots { 5 } else { 4 }
  (leg, verdict) = (screen.lines()[top], screen.lines()[top + 1].trim_end())
  name = verdict.cut_text(": ").0
  expect verdict
    == tui.truncate("{name}: {verdict_for(row, state.zoom is :slots, chosen)}", frame.columns)

  cell = row.cells[state.stop] else {
    expect not leg.contains("aboard")
    return
  }

  share = if cell.percent == 0 { "as counted" } else { "{cell.percent}% rests on corrections" }
  source = if cell.busy_trip is some(busy) {
    " on {busy.date} {busy.clock()}"
  } else if state.zoom is :slots {
    " over {cell.trips.with_noun("trip", "trips")}"
  } else {
    ", raw {row.trips[0].loads_after(state.route().stops[state.stop].sequence).1}"
  }

  stops = state.route().stops
  between = "{stops[state.stop].name} → {stops[state.stop + 1].name}"
  expect leg.trim_end()
    == tui.truncate("{cell.load} aboard{source}, {share}: {between}", frame.columns)
}

fn expect_how_often(
  frame: tui.Frame,
  state: App,
  route: model.Route,
  row: model.Row,
  chosen: Choices,
) {
  crowded = state.limits.crowded
  (here, on_leg) = row.crowded_on_leg(route.sequences[state.stop], chosen.allowance, crowded)
  anywhere = row.crowded_anywhere(chosen.allowance, crowded)
  usable = row.usable_trips(chosen.allowance).size
  expected = if state.stop == route.sequences.size - 1 {
    "{anywhere} of {usable.with_noun("trip", "trips")} crowded anywhere"
  } else {
    "{here} of {on_leg.with_noun("trip", "trips")} crowded on this leg, "
      + "and {anywhere} of {usable} anywhere"
  }

  expect frame.text().lines()[frame.rows - 3].trim_end() == tui.truncate(expected, frame.columns)
}

// Types each key in turn, and checks all the figures, marks and red cells that it leads to.
fn expect_true_screens(
  text: Str,
  crowded: CrowdedLoad,
  typed: Str,
  size: (Int, Int),
  trust: Trust,
) {
  routes = model.routes_in(text, trust)
  var screen = Screen.new(app_of(text, crowded, trust), size), chosen = Choices {}
  for at in 0..typed.size {
    chosen.follow(typed[at..at + 1], routes.size, screen.state.zoom is :slots)
    screen = screen.after(typed[at..at + 1])
    frame = screen.frame
    state = screen.state

    route = routes[chosen.route]
    trips = route.trip_rows(chosen.allowance)
    rows = if state.zoom is :slots {
      route.slot_rows(chosen.summary, chosen.allowance)
    } else {
      trips
    }

    name = "Route {route.name} ({chosen.route + 1}/{routes.size})"
    figures =
      "{trips.size.with_noun("trip", "trips")}, {trips.count(row => row.is_excluded)} excluded"
        + " (over {chosen.allowance}%)"
    expect frame.text().lines()[0].trim_end() == match trust {
      :neither => "{name}  {figures}"
      :ons => tui.truncate("{name}  ons trusted  {figures}", frame.columns)
    }

    expect_caption(frame, state, rows[state.row()], chosen)
    if state.zoom is :slots {
      expect_how_often(frame, state, route, rows[state.row()], chosen)
    }

    if state.zoom is :one_trip {
      expect_sheet(frame, state, route, rows[state.row()].is_excluded)
    } else {
      expect_landscape(frame, state, rows, chosen)
    }
  }
}

type Presses = List<u8> where it.size <= 20

test "after any keys, the screen agrees with the counts in the file" (seed: u64, presses: Presses) {
  var typed = Text()
  for press in presses { typed.push("hjklgG[]\t+-cCxXtbv<>"[press % 20]) }

  // Whatever was drawn, it ends by visiting each zoom. The small screen has to pan both ways.
  for size in [(80, 24), (51, 12)] {
    for trust in Trust.all {
      expect_true_screens(model.drawn_survey(seed), 40, typed + "--l<+jv+jtjbvt", size, trust)
    }
  }
}

test "the sample month's screens agree with its counts" {
  expect_true_screens(sample.month(), 50, "c]x+X--cv<G\tv+Ctcbc]\tvtx", (100, 60), each(Trust.all))
}

test "going down the landscape shows every trip, whatever is excluded" (seed: u64) {
  text = model.drawn_survey(seed)
  trips = model.routes_in(text)[0].trip_rows(10)
  var screen = Screen.new(app_of(text), (80, 10))
  for at, trip in trips {
    expect screen.text().contains("Trip {at + 1} of {trips.size}")
    expect screen.text().contains(label_for(trip, false, Choices {}))
    screen = screen.after("j")
  }
}
