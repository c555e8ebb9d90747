// Collects the rows of surveyors' counts, and refuses one that contradicts an earlier one.
part survey/build_routes

import time
import ./balance { Counts, Trust }
import ./counts_csv { Row }
import ./refusal { Problem }
import ./route { Route, RouteKey, Stop }
import ./trip { Departure, Seconds, Trip, max_people }

// The rows that have been read so far, from any number of files.
pub type Survey {
  routes: Map<RouteKey, RouteRows>,
  // Whether each route's first row had a blank direction. Its other rows have to agree.
  blank_directions: Map<Text, Bool> = Map(),
}
  claim every key, _ in @routes { @blank_directions.get(key.route) == key.direction.is_empty() }

// Stops and visits are keyed by their sequence numbers.
type RouteRows {
  stops: Map<Int, Text> = Map(),
  trips: Map<Departure, TripRows> = Map(),
  // Whether the first row at each date and time had a blank label. The others have to agree.
  blank_labels: Map<(time.Date, Seconds), Bool> = Map(),
}
  claim every departure, _ in @trips {
    @blank_labels.get((departure.date, departure.time)) == departure.label.is_empty()
  }
  claim every leaves, _ in @blank_labels {
    any departure, _ in @trips { (departure.date, departure.time) == leaves }
  }
  claim every _, trip_rows in @trips {
    every sequence, _ in trip_rows.visits { @stops.has(sequence) }
  }
  claim every _, trip_rows in @trips {
    trip_rows.people == trip_rows.visits.values().sum(visit => visit.on + visit.off)
  }

type TripRows { visits: Map<Int, Visit> = Map(), people: Size = 0 }
type Visit { on: Size, off: Size }

spec fn RouteRows.visit(self, departure: Departure, sequence: Int) -> Visit? {
  (try @trips.get(departure)).visits.get(sequence)
}

// They leave together, and just one of them has a label.
spec fn may_be_same_bus(one: Departure, other: Departure) -> Bool {
  one.date == other.date
    and one.time == other.time
    and one.label.is_empty() != other.label.is_empty()
}

pub fn Survey.new() -> Survey { Survey { routes: Map() } }

pub fn Survey.add_csv(edit self, text: Str) { counts_csv.each_row(text, row => @add(row)) }

fn Survey.add(edit self, row: Row) {
  key = row.key
  edit route_rows = @routes.get_or_insert_by(key, () => {
    is_blank = key.direction.is_empty()
    if @blank_directions.get_or_insert(key.route, is_blank) != is_blank {
      fail Problem.mixed_directions(is_blank)
    }

    RouteRows {}
  })

  route_rows.add(row.departure, row.sequence, row.stop, row.on, row.off)
}

fn RouteRows.add(edit self, departure: Departure, sequence: Int, stop: Str, on: Int, off: Int) {
  require on >= 0 and off >= 0
  claim if succeeds {
    @visit(departure, sequence) is some(kept) and kept.on == on and kept.off == off
  }

  // It's refused exactly for a second name, mixed labels, a second row or too many people.
  claim fails
    == (((old @stops).get(sequence) is some(name) and name != stop)
      or (any other, _ in old @trips { may_be_same_bus(departure, other) })
      or (old self).visit(departure, sequence) is not none
      or ((old @trips).get(departure)?.people else 0) + on + off > 1_000_000_000)

  // No row takes the place of an earlier one, or brings in any but itself.
  claim if succeeds { (old self).visit(departure, sequence) is none }
  claim every other: Departure, at: Int {
    (other == departure and at == sequence) or @visit(other, at) == (old self).visit(other, at)
  }

  earlier = @stops.get_or_insert(sequence, stop)
  if earlier != stop { fail Problem.renamed_stop(sequence, earlier, stop) }

  edit trip_rows = @trips.get_or_insert_by(departure, () => {
    is_blank = departure.label.is_empty()
    if @blank_labels.get_or_insert((departure.date, departure.time), is_blank) != is_blank {
      fail Problem.mixed_labels(is_blank)
    }

    TripRows {}
  })

  if trip_rows.visits.has(sequence) { fail Problem.counted_twice(sequence) }
  if on > max_people or off > max_people - on - trip_rows.people { fail Problem.too_many_people }
  trip_rows.visits[sequence] = Visit { on, off }
  trip_rows.people += on + off
}
