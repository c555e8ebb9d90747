// Why a file of counts is refused, and how that's put to the analyst.
import csv

pub data BadRow { line: Size, problem: Problem }

pub type Problem =
  | not_csv(csv.ErrorKind)
  | missing_column(Text)
  | bad_cell(column: Text, cell: Text, expected: Expected)
  | mixed_directions(is_blank_here: Bool)
  | mixed_labels(is_blank_here: Bool)
  | renamed_stop(sequence: Int, earlier: Text, now: Text)
  | counted_twice(sequence: Int)
  | too_many_people

pub table Expected | description: LogLine {
  words            | "a name"
  date             | "a date such as 2026-03-02"
  time             | "a time from 00:00 to 47:59"
  number           | "a whole number, 0 or more"
}

pub fn BadRow.message(self) -> LogLine {
  reason: LogLine = match @problem {
    :not_csv(kind) => "{kind.message()}"
    :missing_column(name) => "there's no column called {name}"
    :bad_cell(column, cell, expected) =>
      "column {column} should be {expected.description}, not {cell}"
    :mixed_directions(true) => "this row has no direction, but an earlier row of its route has one"
    :mixed_directions(false) => "this row has a direction, but an earlier row of its route has none"
    :mixed_labels(true) =>
      "this row has no trip label, but an earlier row that leaves with it has one"
    :mixed_labels(false) =>
      "this row has a trip label, but an earlier row that leaves with it has none"
    :renamed_stop(sequence, earlier, now) =>
      "stop {sequence} of this route is {now} here, but was {earlier} before"
    :counted_twice(sequence) => "this trip already has a row for stop {sequence}"
    :too_many_people => "this trip's counts add up to more than a billion"
  }

  "line {@line}: {reason}"
}
