// Reads surveyors' counts from CSV, which has a row for each stop of each trip, in any order.
import csv
import time
import unicode
import ./balance { Counts, Trust }
import ./route { Route, RouteKey, Stop }
import ./trip { Departure, Seconds, Trip, max_people }

const required_columns = ["route", "date", "departure", "sequence", "stop", "on", "off"]

// Those that `csv.guess_separator` chooses from.
const separators: [csv.Separator] = [',', ';', '\t', '|']

pub data BadRow { line: Size, problem: Problem }

pub type Problem =
  | not_csv(csv.ErrorKind)
  | missing_column(Text)
  | bad_cell(column: Text, cell: Text, expected: Expected)
  | mixed_directions(is_blank_here: Bool)
  | mixed_labels(is_blank_here: Bool)
  | renamed_stop(sequence: Int, earlier: Text, now: Text)
  | counted_twice(sequence: Int)
  | too_many_people

pub table Expected | description: LogLine {
  words            | "a name"
  date             | "a date such as 2026-03-02"
  time             | "a time from 00:00 to 47:59"
  number           | "a whole number, 0 or more"
}

pub fn BadRow.message(self) -> LogLine {
  reason: LogLine = match @problem {
    :not_csv(kind) => "{kind.message()}"
    :missing_column(name) => "there's no column called {name}"
    :bad_cell(column, cell, expected) =>
      "column {column} should be {expected.description}, not {cell}"
    :mixed_directions(true) => "this row has no direction, but an earlier row of its route has one"
    :mixed_directions(false) => "this row has a direction, but an earlier row of its route has none"
    :mixed_labels(true) =>
      "this row has no trip label, but an earlier row that leaves with it has one"
    :mixed_labels(false) =>
      "this row has a trip label, but an earlier row that leaves with it has none"
    :renamed_stop(sequence, earlier, now) =>
      "stop {sequence} of this route is {now} here, but was {earlier} before"
    :counted_twice(sequence) => "this trip already has a row for stop {sequence}"
    :too_many_people => "this trip's counts add up to more than a billion"
  }

  "line {@line}: {reason}"
}

// The rows that have been read so far, from any number of files.
pub type Survey {
  routes: Map<RouteKey, RouteRows>,
  // Whether each route's first row had a blank direction. Its other rows have to agree.
  blank_directions: Map<Text, Bool> = Map(),
}
  claim every key, _ in @routes { @blank_directions.get(key.route) == key.direction.is_empty() }

// Stops and visits are keyed by their sequence numbers.
type RouteRows {
  stops: Map<Int, Text> = Map(),
  trips: Map<Departure, TripRows> = Map(),
  // Whether the first row at each date and time had a blank label. The others have to agree.
  blank_labels: Map<(time.Date, Seconds), Bool> = Map(),
}
  claim every departure, _ in @trips {
    @blank_labels.get((departure.date, departure.time)) == departure.label.is_empty()
  }
  claim every leaves, _ in @blank_labels {
    any departure, _ in @trips { (departure.date, departure.time) == leaves }
  }
  claim every _, trip_rows in @trips {
    every sequence, _ in trip_rows.visits { @stops.has(sequence) }
  }
  claim every _, trip_rows in @trips {
    trip_rows.people == trip_rows.visits.values().sum(visit => visit.on + visit.off)
  }

type TripRows { visits: Map<Int, Visit> = Map(), people: Size = 0 }
type Visit { on: Size, off: Size }

spec fn RouteRows.visit(self, departure: Departure, sequence: Int) -> Visit? {
  (try @trips.get(departure)).visits.get(sequence)
}

// The first has no direction, though the second is the same route and has one.
spec fn is_split_off(key: RouteKey, other: RouteKey) -> Bool {
  key.route == other.route and key.direction.is_empty() and not other.direction.is_empty()
}

// They leave together, and just one of them has a label.
spec fn may_be_same_bus(one: Departure, other: Departure) -> Bool {
  one.date == other.date
    and one.time == other.time
    and one.label.is_empty() != other.label.is_empty()
}

pub fn Survey.new() -> Survey { Survey { routes: Map() } }

pub fn Survey.add_csv(edit self, text: Str) {
  skipped = empty_lines_at_top(text)
  var rest = text
  for _ in 0..skipped { rest = rest.cut('\n').1 else "" }
  @add_table(rest) catch bad { fail BadRow { ..bad, line: skipped + bad.line } }
}

// How many lines the empty rows above the headings take. Such rows could mislead a guess at the
// separator, so this tries each one.
fn empty_lines_at_top(text: Str) -> Size {
  var lines: Size = 0
  for separator in separators {
    var reader = csv.reader(text, separator)

    // A row that isn't CSV is left for `add_table` to report.
    while (reader.next() catch _ { false }) and is_empty_row(reader.row) {
      lines = max(lines, reader.line + reader.row.sum(cell => cell.count("\n")))
    }
  }

  lines
}

// Spreadsheets export an empty row as a row of empty cells.
fn is_empty_row(cells: [Text]) -> Bool { cells.all(cell => unicode.trim(cell).is_empty()) }

fn Survey.add_table(edit self, text: Str) {
  {
    var reader = csv.named_reader(text, csv.guess_separator(text))
    reader.rename_columns(name => unicode.trim(name).lower_ascii())
    for column in required_columns {
      if not reader.names.has(column) {
        fail BadRow { line: reader.line, problem: :missing_column(column) }
      }
    }

    while reader.next() {
      if is_empty_row(reader.row) { continue }
      @add_row(reader) catch problem { fail BadRow { line: reader.line, problem } }
    }
  } catch csv.ParseError(e) {
    fail BadRow { line: e.line, problem: :not_csv(e.kind) }
  }
}

fn Survey.add_row(edit self, row: csv.Reader) {
  key = RouteKey { route: name_in(row, "route"), direction: cell_in(row, "direction") }
  departure = Departure {
    date: time.Date.parse(cell_in(row, "date")) else fail bad_cell(row, "date", :date),
    time: parse_time(cell_in(row, "departure")) else fail bad_cell(row, "departure", :time),
    label: cell_in(row, "trip"),
  }

  sequence = number_in(row, "sequence")
  stop = name_in(row, "stop")
  (on, off) = (number_in(row, "on"), number_in(row, "off"))

  edit route_rows = @routes.get_or_insert_by(key, () => {
    is_blank = key.direction.is_empty()
    if @blank_directions.get_or_insert(key.route, is_blank) != is_blank {
      fail Problem.mixed_directions(is_blank)
    }

    RouteRows {}
  })

  route_rows.add(departure, sequence, stop, on, off)
}

fn RouteRows.add(edit self, departure: Departure, sequence: Int, stop: Str, on: Int, off: Int) {
  require on >= 0 and off >= 0
  claim if succeeds {
    @visit(departure, sequence) is some(kept) and kept.on == on and kept.off == off
  }

  // It's refused exactly for a second name, mixed labels, a second row or too many people.
  claim fails
    == (((old @stops).get(sequence) is some(name) and name != stop)
      or (any other, _ in old @trips { may_be_same_bus(departure, other) })
      or (old self).visit(departure, sequence) is not none
      or ((old @trips).get(departure)?.people else 0) + on + off > 1_000_000_000)

  // No row takes the place of an earlier one, or brings in any but itself.
  claim if succeeds { (old self).visit(departure, sequence) is none }
  claim every other: Departure, at: Int {
    (other == departure and at == sequence) or @visit(other, at) == (old self).visit(other, at)
  }

  earlier = @stops.get_or_insert(sequence, stop)
  if earlier != stop { fail Problem.renamed_stop(sequence, earlier, stop) }

  edit trip_rows = @trips.get_or_insert_by(departure, () => {
    is_blank = departure.label.is_empty()
    if @blank_labels.get_or_insert((departure.date, departure.time), is_blank) != is_blank {
      fail Problem.mixed_labels(is_blank)
    }

    TripRows {}
  })

  if trip_rows.visits.has(sequence) { fail Problem.counted_twice(sequence) }
  if on > max_people or off > max_people - on - trip_rows.people { fail Problem.too_many_people }
  trip_rows.visits[sequence] = Visit { on, off }
  trip_rows.people += on + off
}

// A column that's optional and left out reads as empty.
fn cell_in(row: csv.Reader, column: Str) -> Str { unicode.trim(row.get(column) else "") }

fn name_in(row: csv.Reader, column: Str) -> Str {
  name = cell_in(row, column)
  if name.is_empty() { fail bad_cell(row, column, :words) }
  name
}

fn number_in(row: csv.Reader, column: Str) -> Int {
  if cell_in(row, column).to_int() is some(number) and number >= 0 { return number }
  fail bad_cell(row, column, :number)
}

fn bad_cell(row: csv.Reader, column: Str, expected: Expected) -> Problem {
  :bad_cell(column, cell_in(row, column), expected)
}

// Reads H:MM, HH:MM or either with :SS.
fn parse_time(text: Str) -> Seconds? {
  (hours, some(rest)) = text.cut(':') else return none
  (minutes, seconds) = rest.cut(':')
  if hours.size > 2 { return none }
  hour = Int(try hours.parse_digits(10))
  Seconds.of(3600 * hour + 60 * (try sixtieths(minutes)) + (try sixtieths(seconds else "00")))
}

fn sixtieths(digits: Str) -> Int? {
  number = try digits.parse_digits(10)
  if digits.size == 2 and number < 60 { Int(number) } else { none }
}

// Each of these rows is a visit of the trip, at the same stop and with the same counts, and the
// trip has no other visits.
spec fn has_visits(one: Trip, stops: [Stop], visits: Map<Int, Visit>) -> Bool {
  one.stops.size == visits.size and every sequence, visit in visits {
    any at, position in one.stops {
      stops.get(position)?.sequence == sequence
        and one.raw.ons[at] == visit.on
        and one.raw.offs[at] == visit.off
    }
  }
}

spec fn is_in_sequence(stops: [Stop]) -> Bool {
  every at in 1..stops.size { stops[at - 1].sequence <= stops[at].sequence }
}

// The route has a trip for each departure that was counted, as it was written, and no others.
spec fn has_trips(built: Route, rows: RouteRows) -> Bool {
  built.trips.size == rows.trips.size and every departure, trip_rows in rows.trips {
    built.trips.any(one => {
      one.departure == departure and has_visits(one, built.stops, trip_rows.visits)
    })
  }
}

spec fn are_told_apart(trips: [Trip]) -> Bool {
  every one in trips {
    every other in trips { not may_be_same_bus(one.departure, other.departure) }
  }
}

// Balances every trip. The routes are in the order in which they first appeared.
pub fn Survey.into_routes(take self, trust: Trust) -> List<Route> {
  claim result.size == (old @routes).size
  claim every at, entry in (old @routes).entry_list() {
    result[at].key == entry.key and has_trips(result[at], entry.value)
  }

  claim every built in result { is_in_sequence(built.stops) }
  claim every built in result { built.trips.all(one => one.trust == trust) }

  // No blank direction has split rows off from the rest of their route.
  claim every built in result {
    every other in result { not is_split_off(built.key, other.key) }
  }

  // No blank label has split a bus, or counted it twice.
  claim every built in result { are_told_apart(built.trips) }

  @routes.map((key, rows) => build_route(key, rows, trust))
}

fn build_route(key: RouteKey, rows: RouteRows, trust: Trust) -> Route {
  claim result.key == key and is_in_sequence(result.stops) and has_trips(result, rows)
  claim result.trips.all(one => one.trust == trust)
  claim are_told_apart(result.trips)

  var stops = rows.stops.map((sequence, stop_name) => Stop { sequence, name: stop_name })
  stops.sort_by(stop => stop.sequence)
  trips = rows.trips.map((departure, trip_rows) => build_trip(departure, trip_rows, stops, trust))

  // Until they're sorted, each trip is in the same position as its rows.
  prove every at, entry in rows.trips.entry_list() {
    trips[at].departure == entry.key and has_visits(trips[at], stops, entry.value.visits)
  }

  // Trips that leave together agree with the same entry, and so with each other.
  prove every one in trips {
    rows.blank_labels.get((one.departure.date, one.departure.time))
      == one.departure.label.is_empty()
  }

  Route.new(key, stops, trips)
}

fn build_trip(departure: Departure, rows: TripRows, stops: [Stop], trust: Trust) -> Trip {
  proved require is_in_sequence(stops)
  proved require every sequence, _ in rows.visits { stops.any(stop => stop.sequence == sequence) }
  claim result.departure == departure and has_visits(result, stops, rows.visits)
  claim result.trust == trust

  visits = rows.visits.entry_list().sorted_by(visit => visit.key)
  served: List<Size> = visits.map(visit => stops.partition_point(stop => stop.sequence < visit.key))
  raw = Counts {
    ons: visits.map(visit => visit.value.on),
    offs: visits.map(visit => visit.value.off),
  }

  Trip.new(departure, served, raw, trust)
}
