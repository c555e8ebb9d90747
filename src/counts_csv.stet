// Reads surveyors' counts from CSV, which has a row for each stop of each trip, in any order. It
// looks at each row by itself.
import csv
import time
import unicode
import ./refusal { BadRow, Expected, Problem }
import ./route { RouteKey }
import ./trip { Departure, Seconds }

const required_columns = ["route", "date", "departure", "sequence", "stop", "on", "off"]

// Those that `csv.guess_separator` chooses from.
const separators: [csv.Separator] = [',', ';', '\t', '|']

// The counts at one stop of one trip.
pub data Row { key: RouteKey, departure: Departure, sequence: Int, stop: Str, on: Int, off: Int }

// Stops at the first row that can't be read or that `handle` refuses, and fails with its line.
pub fn each_row(file: Str, handle: fn(Row) fails Problem) {
  sheet = Sheet.of(file)
  {
    var reader = csv.named_reader(sheet.text, csv.guess_separator(sheet.text))
    reader.rename_columns(name => unicode.trim(name).lower_ascii())
    for column in required_columns {
      if not reader.names.has(column) { fail sheet.bad_row(reader.line, :missing_column(column)) }
    }

    while reader.next() {
      if is_empty_row(reader.row) { continue }
      handle(read_row(reader)) catch problem { fail sheet.bad_row(reader.line, problem) }
    }
  } catch csv.ParseError(e) {
    fail sheet.bad_row(e.line, :not_csv(e.kind))
  }
}

// A file's text from its headings on, and how many lines the empty rows above them take.
type Sheet { text: Str, lines_above: Size }

// Empty rows could mislead a guess at the separator, so this tries each one.
fn Sheet.of(file: Str) -> Sheet {
  var lines_above: Size = 0
  for separator in separators {
    var reader = csv.reader(file, separator)

    // A row that isn't CSV is left for `each_row` to report.
    while (reader.next() catch _ { false }) and is_empty_row(reader.row) {
      lines_above = max(lines_above, reader.line + reader.row.sum(cell => cell.count("\n")))
    }
  }

  var text = file
  for _ in 0..lines_above { text = text.cut('\n').1 else "" }
  Sheet { text, lines_above }
}

// `line` counts from the top of the sheet, and a BadRow's from the top of the file.
fn Sheet.bad_row(self, line: Size, take problem: Problem) -> BadRow {
  BadRow { line: @lines_above + line, problem }
}

// Spreadsheets export an empty row as a row of empty cells.
fn is_empty_row(cells: [Text]) -> Bool { cells.all(cell => unicode.trim(cell).is_empty()) }

fn read_row(row: csv.Reader) -> Row {
  Row {
    key: RouteKey { route: name_in(row, "route"), direction: cell_in(row, "direction") },
    departure: Departure {
      date: time.Date.parse(cell_in(row, "date")) else fail bad_cell(row, "date", :date),
      time: parse_time(cell_in(row, "departure")) else fail bad_cell(row, "departure", :time),
      label: cell_in(row, "trip"),
    },
    sequence: number_in(row, "sequence"),
    stop: name_in(row, "stop"),
    on: number_in(row, "on"),
    off: number_in(row, "off"),
  }
}

// A column that's optional and left out reads as empty.
fn cell_in(row: csv.Reader, column: Str) -> Str { unicode.trim(row.get(column) else "") }

fn name_in(row: csv.Reader, column: Str) -> Str {
  name = cell_in(row, column)
  if name.is_empty() { fail bad_cell(row, column, :words) }
  name
}

fn number_in(row: csv.Reader, column: Str) -> Int {
  if cell_in(row, column).to_int() is some(number) and number >= 0 { return number }
  fail bad_cell(row, column, :number)
}

fn bad_cell(row: csv.Reader, column: Str, expected: Expected) -> Problem {
  :bad_cell(column, cell_in(row, column), expected)
}

// Reads H:MM, HH:MM or either with :SS.
fn parse_time(text: Str) -> Seconds? {
  (hours, some(rest)) = text.cut(':') else return none
  (minutes, seconds) = rest.cut(':')
  if hours.size > 2 { return none }
  hour = Int(try hours.parse_digits(10))
  Seconds.of(3600 * hour + 60 * (try sixtieths(minutes)) + (try sixtieths(seconds else "00")))
}

fn sixtieths(digits: Str) -> Int? {
  number = try digits.parse_digits(10)
  if digits.size == 2 and number < 60 { Int(number) } else { none }
}

test "only real times are read" {
  expect parse_time("47:59:59") == 48 * 3600 - 1 and parse_time("0:00") == 0
  expect parse_time(each("48:00", "8:60", "8:5", "8", ":30", "-1:00", "8:00:", "8:00:00:00"))
    is none
}
