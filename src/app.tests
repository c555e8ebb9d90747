import random
import ./helpers { app_of, counts_of, small_app }
import ./model
import ./sample
import ./trip { Allowance }

fn after(actions: [Action]) -> App {
  var state = small_app()
  for action in actions { state.act(action) }
  state
}

fn cursor_after(actions: [Action]) -> (Size, Size) {
  state = after(actions)
  (state.row(), state.stop)
}

test "the cursor pans, and stops at the edges" {
  expect cursor_after([:down(2), :across(:forward)]) == (2, 1)
  expect cursor_after([:down(-1), :across(:back)]) == (0, 0)
  expect cursor_after([:down(99), :end_of_route(:forward), :across(:forward)]) == (5, 4)
  expect cursor_after([:end_of_rows(:forward), :down(-1)]) == (4, 0)
}

test "the next day that was surveyed opens at the nearest time" {
  expect after([:down(2), :day(:forward)]).row() == 4
  expect after([:down(3), :day(:back)]).row() == 0
  expect after([:down(1), :day(:back)]).row() == 1
}

test "another route opens at the nearest departure, and the routes wrap around" {
  state = after([:down(4), :end_of_route(:forward), :route(:back)])
  expect state.route().name() == "9" and (state.row(), state.stop) == (1, 1)
  expect after([:route(:forward), :route(:forward)]).route().name() == "7"
}

test "zooming out and back in returns to the same trip" {
  row = each(0..6)
  expect after([:down(i32(row)), :zoom_out, :zoom_in]).row() == row
}

test "another hour opens at its fullest usable trip, or an excluded one if that's all it has" {
  expect after([:down(5), :zoom_out, :down(-2), :zoom_in]).row() == 1
  expect after([:down(5), :zoom_out, :down(-2), :across(:forward), :zoom_in]).row() == 3
  expect after([:zoom_out, :down(1), :zoom_in]).row() == 4
  expect after([:zoom_out, :down(2), :zoom_in]).row() == 5
}

test "which trip is an hour's fullest usable one depends on the allowance in force" {
  var state = after([:down(5), :zoom_out, :down(-1)])
  state.limits.allowance = 34
  state.act(:zoom_in)
  expect state.row() == 2
}

test "among hours, the next day is the next kind of day, and another route keeps the hour" {
  expect after([:zoom_out, :day(:forward)]).slot().days == :saturdays
  expect after([:zoom_out, :day(:forward), :day(:back)]).slot().start == 8 * 3600
  expect after([:zoom_out, :down(1), :route(:forward)]).slot().start == 8 * 3600
}

test "among departures, the next day and another route keep the nearest minute" {
  expect after([:switch_grouping, :day(:forward)]).slot().days == :saturdays
  expect after([:switch_grouping, :day(:forward), :day(:back)]).slot().start == 8 * 3600 + 600

  // 07:40 is nearer to 08:00 than to the 07:00 in its own hour.
  expect after([:down(1), :switch_grouping, :route(:forward)]).slot().start == 8 * 3600
}

test "within one trip, down moves along its stops and across moves to other trips" {
  expect cursor_after([:zoom_in, :down(2), :across(:forward)]) == (1, 2)
  expect cursor_after([:zoom_in, :end_of_rows(:forward)]) == (0, 4)
  expect after([:zoom_in, :zoom_in, :zoom_out]).zoom == :trips
}

const next_crowded = Action.jump(:crowded, :forward)
const next_excluded = Action.jump(:excluded, :forward)

fn tour(take state: App, action: Action, steps: Size) -> List<(Size, Size)> {
  var visited = List<(Size, Size)>()
  for _ in 0..steps {
    state.act(action)
    visited.push((state.row(), state.stop))
  }

  visited
}

test "crowded stretches are visited in a ring, skipping the excluded trip" {
  expect tour(small_app(), next_crowded, 4) == [(1, 0), (1, 3), (3, 1), (1, 0)]
  expect tour(small_app(), :jump(:crowded, :back), 4) == [(3, 1), (1, 3), (1, 0), (3, 1)]
}

test "excluded trips are visited in a ring, also from one trip's sheet" {
  start = after(if each(true, false) { [:zoom_in] } else { [:across(:back)] })
  expect tour(start, next_excluded, 3) == [(2, 0), (5, 0), (2, 0)]
  expect tour(start, :jump(:excluded, :back), 3) == [(5, 0), (2, 0), (5, 0)]
}

test "among hours, it's the average that has to be crowded" {
  var state = after([:zoom_out, next_crowded])
  expect state.notice == "Nothing here is crowded"
  state.limits.crowded = 39
  state.act(:down(2))
  expect tour(state, next_crowded, 1) == [(0, 0)]
}

test "from an hour, the jump zooms in on a trip that it left out, or else the next" {
  in_hour = after([:zoom_out, :down(2), next_excluded])
  expect in_hour.zoom == :trips and in_hour.row() == 5
  elsewhere = after([:zoom_out, next_excluded])
  expect elsewhere.zoom == :trips and elsewhere.row() == 2
}

test "from an hour that left nothing out, the jump counts from that hour" {
  var state = app_of(
    counts_of(
      ["Mill", "Quay"],
      [
        ("7,2026-03-02,6:00", "9/0 0/9"),
        ("7,2026-03-02,7:00", "9/0 0/1"),
        ("7,2026-03-02,8:00", "9/0 0/9"),
        ("7,2026-03-02,9:00", "9/0 0/1"),
      ],
    )
  )

  (direction, expected) = each((Direction.forward, 9), (Direction.back, 7))
  for action in [Action.zoom_out, :down(2), :jump(:excluded, direction)] { state.act(action) }
  expect state.trip().departure.time / 3600 == expected
}

test "with nothing to jump to, the cursor stays" {
  state = after([:route(:forward), :down(1), :zoom_out, next_excluded])
  expect state.zoom == :slots and state.row() == 1
  expect state.notice == "No trip on this route is excluded"
}

test "in a whole month, the jumps reach every excluded and every crowded trip, and no other" {
  state = app_of(sample.month())
  var excluded = Set<Size>(), crowded = Set<Size>()
  for row, one in state.route().trips {
    if 10 * one.people_changed > one.people_counted {
      excluded.add(row)
    } else if one.loads.any(load => load.people >= 50) {
      crowded.add(row)
    }
  }

  expect Set.of(tour(state, next_excluded, excluded.size).map(place => place.0)) == excluded
  expect Set.of(tour(state, next_crowded, 2 * crowded.size).map(place => place.0)) == crowded
}

fn peaks_in(rows: [model.Row], crowded: Int) -> List<(Size, Size)> {
  var peaks = List<(Size, Size)>()
  for at, row in rows {
    for stop in 0..row.cells.size {
      if row.has_peak_at(stop, crowded) { peaks.push((at, stop)) }
    }
  }

  peaks
}

fn App.summarize(edit self, summary: model.Summary) {
  @grouping = if summary.by_departure { :departures } else { :hours }
  @statistic = if summary.by_busy_day { :busy_day } else { :average }
}

fn rows_of(
  route: model.Route,
  zoom: Zoom,
  summary: model.Summary,
  allowance: Allowance,
) -> List<model.Row> {
  if zoom is :slots { route.slot_rows(summary, allowance) } else { route.trip_rows(allowance) }
}

test "in a whole month, c and C go round every crowded stretch in order, among trips or slots" {
  text = sample.month()
  zoom = each(Zoom.trips, Zoom.slots)
  crowded = if zoom is :slots { 20 } else { 35 }
  var state = app_of(text, crowded)
  summary = model.Summary {
    by_departure: zoom is :slots and each(false, true),
    by_busy_day: zoom is :slots and each(false, true),
  }

  state.zoom = zoom
  state.summarize(summary)
  peaks = peaks_in(rows_of(model.routes_in(text)[0], zoom, summary, 10), crowded)
  expect peaks.size > 2

  // Some trip has a second stretch.
  if zoom is :trips { expect Set.of(peaks.map(peak => peak.0)).size < peaks.size }

  expect tour(state, next_crowded, peaks.size + 1) == peaks + [peaks[0]]
  expect tour(state, :jump(:crowded, :back), peaks.size + 1)
    == peaks.reversed() + [peaks[peaks.size - 1]]
}

// Steps from cell to cell, as the landscape is read, until it's on a target. It gives up once it
// has been all the way round.
fn walk(
  rows: [model.Row],
  from: (Size, Size),
  direction: Direction,
  targets: [(Size, Size)],
) -> (Size, Size)? {
  width = rows[0].cells.size
  for steps in 1..=rows.size * width {
    at = (from.0 * width + from.1 + steps * direction.step).floor_mod(rows.size * width)
    place = (Size(at / width), Size(at % width))
    if targets.has(place) { return place }
  }

  none
}

fn excluded_in(rows: [model.Row], stop: Size) -> List<(Size, Size)> {
  List.filled_by(rows.size, row => (Size(row), stop)).filter(place => rows[place.0].is_excluded)
}

fn expect_jump(take state: App, rows: [model.Row], target: Target, direction: Direction) {
  zoom = state.zoom
  from = (state.row(), state.stop)
  targets = match target {
    :crowded => peaks_in(rows, state.limits.crowded)
    :excluded => excluded_in(rows, state.stop)
  }

  to = walk(rows, from, direction, targets) else from
  state.act(:jump(target, direction))
  expect (state.row(), state.stop) == to and state.zoom == zoom
  expect state.notice
    == if targets.find(to) is some(found) {
      "{target.title} {found + 1} of {targets.size}"
    } else {
      Text(target.absence)
    }
}

test "from any cell, a jump lands on the nearest target in its direction" (
  seed: u64,
  allowance: Allowance,
  summary: model.Summary,
) {
  text = model.drawn_survey(seed)
  var state = app_of(text, crowded: 40)
  state.limits.allowance = allowance % 25
  state.summarize(summary)
  for route in model.routes_in(text) {
    for zoom in Zoom.all {
      rows = rows_of(route, zoom, summary, state.limits.allowance)
      state.zoom = zoom
      for cell in 0..rows.size * route.sequences.size {
        state.select_row(cell / route.sequences.size)
        state.select_stop(cell % route.sequences.size)
        for direction in Direction.all {
          expect_jump(state, rows, :crowded, direction)
          if zoom is not :slots { expect_jump(state, rows, :excluded, direction) }
        }
      }
    }

    state.act(:route(:forward))
  }
}

test "among slots, x and X open the nearest one that left a trip out, wherever she was before" (
  seed: u64,
  direction: Direction,
  summary: model.Summary,
) {
  text = model.drawn_survey(seed)
  route = model.routes_in(text)[0]
  slots = route.slot_rows(summary, 10)
  left_out = slots.map(slot => {
    route.trips.find_where(trip => trip.percent_changed() > 10 and slot.trips.has(trip))
  })

  for row, trip in route.trips {
    var zoomed_out = app_of(text)
    zoomed_out.summarize(summary)
    for action in [Action.down(i32(row)), :zoom_out] { zoomed_out.act(action) }
    expect slots[zoomed_out.row()].trips.has(trip)

    for slot in 0..slots.size {
      var state = copy zoomed_out
      state.select_row(slot)
      state.act(:jump(:excluded, direction))
      ahead = List.filled_by(slots.size, steps => slot + steps * direction.step)
      if ahead.filter_map(at => left_out[at.floor_mod(slots.size)]).first() is some(expected) {
        excluded = excluded_in(route.trip_rows(10), 0)
        position = excluded.count(place => place.0 <= expected)
        expect state.zoom == :trips and state.row() == expected
        expect state.notice == "Excluded trip {position} of {excluded.size}"
      } else {
        expect state.zoom == :slots and state.row() == slot
      }
    }
  }
}

test "t goes from a trip to its departure, then to its hour, and then to that hour's first" (
  seed: u64,
  is_in_one_trip: Bool,
) {
  text = model.drawn_survey(seed)
  route = model.routes_in(text)[0]
  hours = route.slot_rows(model.Summary {}, 10)
  departures = route.slot_rows(model.Summary { by_departure: true }, 10)
  for row, trip in route.trips {
    var state = app_of(text)
    for action in [Action.down(i32(row)), :end_of_route(:forward)] { state.act(action) }
    if is_in_one_trip { state.act(:zoom_in) }

    state.act(:switch_grouping)
    expect state.grouping == :departures and departures[state.row()].trips.has(trip)

    state.act(:switch_grouping)
    hour = hours[state.row()]
    expect state.grouping == :hours and hour.trips.has(trip)

    state.act(:switch_grouping)
    expect departures.find_where(departure => hour.trips.has(departure.trips[0])) == state.row()
    expect state.zoom == :slots and state.stop == route.sequences.size - 1
  }
}

test "zooming in selects a busy day's trip, and from an empty cell, the trip that an average would" (
  seed: u64,
  by_departure: Bool,
) {
  text = model.drawn_survey(seed)
  route = model.routes_in(text)[0]
  summary = model.Summary { by_departure, by_busy_day: true }
  var zoomed_out = app_of(text)
  zoomed_out.summarize(summary)
  zoomed_out.zoom = :slots
  for row, slot in route.slot_rows(summary, 10) {
    for stop, cell in slot.cells {
      for remembered in 0..route.trips.size {
        last_trip = TripId { route: 0, position: remembered }
        var state = App { ..zoomed_out, slot_index: row, stop, last_trip }
        var averaged = App { ..state, statistic: :average }
        state.act(:zoom_in)
        averaged.act(:zoom_in)
        expect state.zoom == :trips and state.stop == stop
        expect route.trips[state.row()] == (cell?.busy_trip else route.trips[averaged.row()])
      }
    }
  }
}

// The first of the fullest, among the row's usable trips if it has any.
fn fullest_in(slot: model.Row, route: model.Route, stop: Size, allowance: Int) -> model.Trip {
  var rows = route.trip_rows(allowance).filter(row => slot.trips.has(row.trips[0]))
  if rows.any(row => not row.is_excluded) { rows.retain(row => not row.is_excluded) }
  rows.sorted_by(row => -(row.cells[stop]?.load else -1))[0].trips[0]
}

test "whatever came before, zooming in opens the last trip she was on, or else the fullest" (
  seed: u64,
  actions: List<Action>,
) {
  text = model.drawn_survey(seed)
  routes = model.routes_in(text)
  moves = [Action.zoom_in, :zoom_out, :route(:forward), :route(:back)]
  var state = app_of(text), rng = random.new(seed), last_route = 0, last_trip = routes[0].trips[0]
  for drawn in actions {
    // By themselves, the drawn actions would seldom change the route between two zooms.
    for action in [drawn, moves[rng.below(4)], moves[rng.below(4)]] {
      route = routes[state.route_index]
      var expected: model.Trip? = none
      if action is :zoom_in and state.zoom is :slots {
        summary = model.Summary {
          by_departure: state.grouping is :departures,
          by_busy_day: state.statistic is :busy_day,
        }

        slot = route.slot_rows(summary, state.limits.allowance)[state.row()]
        expected = if slot.cells[state.stop]?.busy_trip is some(busy) {
          busy
        } else if last_route == state.route_index and slot.trips.has(last_trip) {
          last_trip
        } else {
          fullest_in(slot, route, state.stop, state.limits.allowance)
        }
      }

      state.act(action)
      if state.zoom is not :slots {
        (last_route, last_trip) = (state.route_index, routes[state.route_index].trips[state.row()])
      }

      if expected is some(opened) { expect state.zoom == :trips and last_trip == opened }
    }
  }
}

test "whatever she does, the cursor stays on the landscape" (actions: List<Action>) {
  state = after(actions)
  expect state.row() < state.row_count() and state.stop < state.route().stops.size
}
