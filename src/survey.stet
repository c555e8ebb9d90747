// Reads surveyors' counts from CSV, which has a row for each stop of each trip, in any order.
part survey/build_routes

import csv
import time
import unicode
import ./balance { Counts, Trust }
import ./refusal { BadRow, Expected, Problem }
import ./route { Route, RouteKey, Stop }
import ./trip { Departure, Seconds, Trip, max_people }

const required_columns = ["route", "date", "departure", "sequence", "stop", "on", "off"]

// Those that `csv.guess_separator` chooses from.
const separators: [csv.Separator] = [',', ';', '\t', '|']

// The rows that have been read so far, from any number of files.
pub type Survey {
  routes: Map<RouteKey, RouteRows>,
  // Whether each route's first row had a blank direction. Its other rows have to agree.
  blank_directions: Map<Text, Bool> = Map(),
}
  claim every key, _ in @routes { @blank_directions.get(key.route) == key.direction.is_empty() }

// Stops and visits are keyed by their sequence numbers.
type RouteRows {
  stops: Map<Int, Text> = Map(),
  trips: Map<Departure, TripRows> = Map(),
  // Whether the first row at each date and time had a blank label. The others have to agree.
  blank_labels: Map<(time.Date, Seconds), Bool> = Map(),
}
  claim every departure, _ in @trips {
    @blank_labels.get((departure.date, departure.time)) == departure.label.is_empty()
  }
  claim every leaves, _ in @blank_labels {
    any departure, _ in @trips { (departure.date, departure.time) == leaves }
  }
  claim every _, trip_rows in @trips {
    every sequence, _ in trip_rows.visits { @stops.has(sequence) }
  }
  claim every _, trip_rows in @trips {
    trip_rows.people == trip_rows.visits.values().sum(visit => visit.on + visit.off)
  }

type TripRows { visits: Map<Int, Visit> = Map(), people: Size = 0 }
type Visit { on: Size, off: Size }

spec fn RouteRows.visit(self, departure: Departure, sequence: Int) -> Visit? {
  (try @trips.get(departure)).visits.get(sequence)
}

// They leave together, and just one of them has a label.
spec fn may_be_same_bus(one: Departure, other: Departure) -> Bool {
  one.date == other.date
    and one.time == other.time
    and one.label.is_empty() != other.label.is_empty()
}

pub fn Survey.new() -> Survey { Survey { routes: Map() } }

pub fn Survey.add_csv(edit self, text: Str) {
  skipped = empty_lines_at_top(text)
  var rest = text
  for _ in 0..skipped { rest = rest.cut('\n').1 else "" }
  @add_table(rest) catch bad { fail BadRow { ..bad, line: skipped + bad.line } }
}

// How many lines the empty rows above the headings take. Such rows could mislead a guess at the
// separator, so this tries each one.
fn empty_lines_at_top(text: Str) -> Size {
  var lines: Size = 0
  for separator in separators {
    var reader = csv.reader(text, separator)

    // A row that isn't CSV is left for `add_table` to report.
    while (reader.next() catch _ { false }) and is_empty_row(reader.row) {
      lines = max(lines, reader.line + reader.row.sum(cell => cell.count("\n")))
    }
  }

  lines
}

// Spreadsheets export an empty row as a row of empty cells.
fn is_empty_row(cells: [Text]) -> Bool { cells.all(cell => unicode.trim(cell).is_empty()) }

fn Survey.add_table(edit self, text: Str) {
  {
    var reader = csv.named_reader(text, csv.guess_separator(text))
    reader.rename_columns(name => unicode.trim(name).lower_ascii())
    for column in required_columns {
      if not reader.names.has(column) {
        fail BadRow { line: reader.line, problem: :missing_column(column) }
      }
    }

    while reader.next() {
      if is_empty_row(reader.row) { continue }
      @add_row(reader) catch problem { fail BadRow { line: reader.line, problem } }
    }
  } catch csv.ParseError(e) {
    fail BadRow { line: e.line, problem: :not_csv(e.kind) }
  }
}

fn Survey.add_row(edit self, row: csv.Reader) {
  key = RouteKey { route: name_in(row, "route"), direction: cell_in(row, "direction") }
  departure = Departure {
    date: time.Date.parse(cell_in(row, "date")) else fail bad_cell(row, "date", :date),
    time: parse_time(cell_in(row, "departure")) else fail bad_cell(row, "departure", :time),
    label: cell_in(row, "trip"),
  }

  sequence = number_in(row, "sequence")
  stop = name_in(row, "stop")
  (on, off) = (number_in(row, "on"), number_in(row, "off"))

  edit route_rows = @routes.get_or_insert_by(key, () => {
    is_blank = key.direction.is_empty()
    if @blank_directions.get_or_insert(key.route, is_blank) != is_blank {
      fail Problem.mixed_directions(is_blank)
    }

    RouteRows {}
  })

  route_rows.add(departure, sequence, stop, on, off)
}

fn RouteRows.add(edit self, departure: Departure, sequence: Int, stop: Str, on: Int, off: Int) {
  require on >= 0 and off >= 0
  claim if succeeds {
    @visit(departure, sequence) is some(kept) and kept.on == on and kept.off == off
  }

  // It's refused exactly for a second name, mixed labels, a second row or too many people.
  claim fails
    == (((old @stops).get(sequence) is some(name) and name != stop)
      or (any other, _ in old @trips { may_be_same_bus(departure, other) })
      or (old self).visit(departure, sequence) is not none
      or ((old @trips).get(departure)?.people else 0) + on + off > 1_000_000_000)

  // No row takes the place of an earlier one, or brings in any but itself.
  claim if succeeds { (old self).visit(departure, sequence) is none }
  claim every other: Departure, at: Int {
    (other == departure and at == sequence) or @visit(other, at) == (old self).visit(other, at)
  }

  earlier = @stops.get_or_insert(sequence, stop)
  if earlier != stop { fail Problem.renamed_stop(sequence, earlier, stop) }

  edit trip_rows = @trips.get_or_insert_by(departure, () => {
    is_blank = departure.label.is_empty()
    if @blank_labels.get_or_insert((departure.date, departure.time), is_blank) != is_blank {
      fail Problem.mixed_labels(is_blank)
    }

    TripRows {}
  })

  if trip_rows.visits.has(sequence) { fail Problem.counted_twice(sequence) }
  if on > max_people or off > max_people - on - trip_rows.people { fail Problem.too_many_people }
  trip_rows.visits[sequence] = Visit { on, off }
  trip_rows.people += on + off
}

// A column that's optional and left out reads as empty.
fn cell_in(row: csv.Reader, column: Str) -> Str { unicode.trim(row.get(column) else "") }

fn name_in(row: csv.Reader, column: Str) -> Str {
  name = cell_in(row, column)
  if name.is_empty() { fail bad_cell(row, column, :words) }
  name
}

fn number_in(row: csv.Reader, column: Str) -> Int {
  if cell_in(row, column).to_int() is some(number) and number >= 0 { return number }
  fail bad_cell(row, column, :number)
}

fn bad_cell(row: csv.Reader, column: Str, expected: Expected) -> Problem {
  :bad_cell(column, cell_in(row, column), expected)
}

// Reads H:MM, HH:MM or either with :SS.
fn parse_time(text: Str) -> Seconds? {
  (hours, some(rest)) = text.cut(':') else return none
  (minutes, seconds) = rest.cut(':')
  if hours.size > 2 { return none }
  hour = Int(try hours.parse_digits(10))
  Seconds.of(3600 * hour + 60 * (try sixtieths(minutes)) + (try sixtieths(seconds else "00")))
}

fn sixtieths(digits: Str) -> Int? {
  number = try digits.parse_digits(10)
  if digits.size == 2 and number < 60 { Int(number) } else { none }
}
