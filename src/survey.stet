// Reads surveyors' counts from CSV, which has a row for each stop of each trip, in any order.
import csv
import time
import ./balance { Counts }
import ./route { Route, Stop }
import ./trip { Departure, Seconds, Trip, max_people }

const required_columns = ["route", "date", "departure", "sequence", "stop", "on", "off"]

pub data BadRow { line: Size, problem: Problem }

pub type Problem =
  | not_csv(csv.ErrorKind)
  | missing_column(Text)
  | bad_cell(column: Text, cell: Text, expected: Expected)
  | renamed_stop(sequence: Int, earlier: Text, now: Text)
  | counted_twice(sequence: Int)
  | too_many_people

pub table Expected | description: LogLine {
  words            | "a name"
  date             | "a date such as 2026-03-02"
  time             | "a time from 00:00 to 47:59"
  number           | "a whole number, 0 or more"
}

pub fn BadRow.message(self) -> LogLine {
  reason: LogLine = match @problem {
    :not_csv(kind) => "{kind.message()}"
    :missing_column(name) => "there's no column called {name}"
    :bad_cell(column, cell, expected) =>
      "column {column} should be {expected.description}, not {cell}"
    :renamed_stop(sequence, earlier, now) =>
      "stop {sequence} of this route is {now} here, but was {earlier} before"
    :counted_twice(sequence) => "this trip already has a row for stop {sequence}"
    :too_many_people => "this trip's counts add up to more than a billion"
  }

  "line {@line}: {reason}"
}

// The rows that have been read so far, from any number of files.
pub type Survey { routes: Map<Text, RouteRows> }

// Stops and visits are keyed by their sequence numbers.
type RouteRows { stops: Map<Int, Text> = Map(), trips: Map<Departure, TripRows> = Map() }
type TripRows { visits: Map<Int, Visit> = Map(), people: Size = 0 }
type Visit { on: Size, off: Size }

pub fn Survey.new() -> Survey { Survey { routes: Map() } }

pub fn Survey.add_csv(edit self, text: Str) {
  {
    var reader = csv.named_reader(text, csv.guess_separator(text))
    reader.rename_columns(name => name.trim().lower_ascii())
    for column in required_columns {
      if not reader.names.has(column) { fail BadRow { line: 1, problem: :missing_column(column) } }
    }

    while reader.next() {
      // Spreadsheets export an empty row as a row of empty cells.
      if reader.row.all(cell => cell.is_blank()) { continue }
      @add_row(reader) catch problem { fail BadRow { line: reader.line, problem } }
    }
  } catch csv.ParseError(e) {
    fail BadRow { line: e.line, problem: :not_csv(e.kind) }
  }
}

fn Survey.add_row(edit self, row: csv.Reader) {
  route_name = "{name_in(row, "route")} {cell_in(row, "direction")}"
  departure = Departure {
    date: time.Date.parse(cell_in(row, "date")) else fail bad_cell(row, "date", :date),
    time: parse_time(cell_in(row, "departure")) else fail bad_cell(row, "departure", :time),
    label: cell_in(row, "trip"),
  }

  sequence = number_in(row, "sequence")
  stop = name_in(row, "stop")
  (on, off) = (number_in(row, "on"), number_in(row, "off"))

  edit route_rows = @routes.get_or_insert_by(route_name.trim(), () => RouteRows {})
  earlier = route_rows.stops.get_or_insert(sequence, stop)
  if earlier != stop { fail Problem.renamed_stop(sequence, earlier, stop) }

  edit trip_rows = route_rows.trips.get_or_insert_by(departure, () => TripRows {})
  if trip_rows.visits.has(sequence) { fail Problem.counted_twice(sequence) }
  if on > max_people or off > max_people - on - trip_rows.people { fail Problem.too_many_people }
  trip_rows.visits[sequence] = Visit { on, off }
  trip_rows.people += on + off
}

// A column that's optional and left out reads as empty.
fn cell_in(row: csv.Reader, column: Str) -> Str { (row.get(column) else "").trim() }

fn name_in(row: csv.Reader, column: Str) -> Str {
  name = cell_in(row, column)
  if name.is_empty() { fail bad_cell(row, column, :words) }
  name
}

fn number_in(row: csv.Reader, column: Str) -> Int {
  if cell_in(row, column).to_int() is some(number) and number >= 0 { return number }
  fail bad_cell(row, column, :number)
}

fn bad_cell(row: csv.Reader, column: Str, expected: Expected) -> Problem {
  :bad_cell(column, cell_in(row, column), expected)
}

// Reads H:MM, HH:MM or either with :SS.
fn parse_time(text: Str) -> Seconds? {
  (hours, some(rest)) = text.cut(':') else return none
  (minutes, seconds) = rest.cut(':')
  if hours.size > 2 { return none }
  hour = Int(try hours.parse_digits(10))
  Seconds.of(3600 * hour + 60 * (try sixtieths(minutes)) + (try sixtieths(seconds else "00")))
}

fn sixtieths(digits: Str) -> Int? {
  number = try digits.parse_digits(10)
  if digits.size == 2 and number < 60 { Int(number) } else { none }
}

// Balances every trip. The routes are in the order in which they first appeared.
pub fn Survey.into_routes(take self) -> List<Route> {
  @routes.map((name, rows) => build_route(name, rows))
}

fn build_route(name: Str, rows: RouteRows) -> Route {
  var stops = rows.stops.map((sequence, stop_name) => Stop { sequence, name: stop_name })
  stops.sort_by(stop => stop.sequence)
  trips = rows.trips.map((departure, trip_rows) => {
    visits = trip_rows.visits.entry_list().sorted_by(visit => visit.key)
    served: List<Size> =
      visits.map(visit => stops.partition_point(stop => stop.sequence < visit.key))
    raw = Counts {
      ons: visits.map(visit => visit.value.on),
      offs: visits.map(visit => visit.value.off),
    }

    Trip.new(departure, served, raw)
  })

  Route.new(name, stops, trips)
}
