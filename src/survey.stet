// Collects the rows of surveyors' counts, and refuses one that contradicts an earlier one.
part survey/build_routes

import time
import ./balance { Counts, Trust }
import ./counts_csv { Row }
import ./refusal { Problem }
import ./route { Route, RouteKey, Stop }
import ./trip { Departure, Seconds, Trip, max_people }

// The rows that have been read so far, from any number of files.
pub type Survey {
  routes: Map<RouteKey, RouteRows>,
  // A route's rows all have a direction, or none does.
  directions: AllOrNone<Text> = AllOrNone {},
}
  claim every key, _ in @routes {
    @directions.is_blank.get(key.route) == key.direction.is_empty()
  }

// Stops and visits are keyed by their sequence numbers.
type RouteRows {
  stops: Map<Int, Text> = Map(),
  trips: Map<Departure, TripRows> = Map(),
  // The rows at one date and time all have a label, or none does.
  labels: AllOrNone<(time.Date, Seconds)> = AllOrNone {},
}
  claim every departure, _ in @trips {
    @labels.is_blank.get((departure.date, departure.time)) == departure.label.is_empty()
  }
  claim every leaves, _ in @labels.is_blank {
    any departure, _ in @trips { (departure.date, departure.time) == leaves }
  }
  claim every _, trip_rows in @trips {
    every sequence, _ in trip_rows.visits { @stops.has(sequence) }
  }
  claim every _, trip_rows in @trips {
    trip_rows.people == trip_rows.visits.values().sum(visit => visit.on + visit.off)
  }

type TripRows { visits: Map<Int, Visit> = Map(), people: Size = 0 }
type Visit { on: Size, off: Size }

// An optional column that each group of rows has to fill in throughout, or leave blank throughout.
type AllOrNone<Group: Key + Copy + Owned> { is_blank: Map<Group, Bool> = Map() }

// A group's first cell is always accepted, and decides for the rest.
fn AllOrNone.accepts(edit self, group: Group, cell: Str) -> Bool {
  @is_blank.get_or_insert(group, cell.is_empty()) == cell.is_empty()
}

spec fn RouteRows.visit(self, departure: Departure, sequence: Int) -> Visit? {
  (try @trips.get(departure)).visits.get(sequence)
}

// They leave together, and just one of them has a label.
spec fn may_be_same_bus(one: Departure, other: Departure) -> Bool {
  one.date == other.date
    and one.time == other.time
    and one.label.is_empty() != other.label.is_empty()
}

pub fn Survey.new() -> Survey { Survey { routes: Map() } }

pub fn Survey.add_csv(edit self, text: Str) { counts_csv.each_row(text, row => @add(row)) }

fn Survey.add(edit self, row: Row) {
  Row { key, departure, sequence, stop, on, off } = row
  if edit @routes.get(key) is some(known) { return known.add(departure, sequence, stop, on, off) }

  if not @directions.accepts(key.route, key.direction) {
    fail Problem.mixed_directions(key.direction.is_empty())
  }

  @routes.get_or_insert(key, RouteRows {}).add(departure, sequence, stop, on, off)
}

fn RouteRows.add(edit self, departure: Departure, sequence: Int, stop: Str, on: Int, off: Int) {
  require on >= 0 and off >= 0
  claim if succeeds {
    @visit(departure, sequence) is some(kept) and kept.on == on and kept.off == off
  }

  // It's refused exactly for a second name, mixed labels, a second row or too many people.
  claim fails
    == (((old @stops).get(sequence) is some(name) and name != stop)
      or (any other, _ in old @trips { may_be_same_bus(departure, other) })
      or (old self).visit(departure, sequence) is not none
      or ((old @trips).get(departure)?.people else 0) + on + off > 1_000_000_000)

  // No row takes the place of an earlier one, or brings in any but itself.
  claim if succeeds { (old self).visit(departure, sequence) is none }
  claim every other: Departure, at: Int {
    (other == departure and at == sequence) or @visit(other, at) == (old self).visit(other, at)
  }

  earlier = @stops.get_or_insert(sequence, stop)
  if earlier != stop { fail Problem.renamed_stop(sequence, earlier, stop) }

  if edit @trips.get(departure) is some(known) { return known.add(sequence, on, off) }

  if not @labels.accepts((departure.date, departure.time), departure.label) {
    fail Problem.mixed_labels(departure.label.is_empty())
  }

  @trips.get_or_insert(departure, TripRows {}).add(sequence, on, off)
}

fn TripRows.add(edit self, sequence: Int, on: Int, off: Int) {
  if @visits.has(sequence) { fail Problem.counted_twice(sequence) }
  if on > max_people or off > max_people - on - @people { fail Problem.too_many_people }
  @visits[sequence] = Visit { on, off }
  @people += on + off
}
