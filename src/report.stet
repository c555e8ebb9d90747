// Writes the figures for every leg of every departure as CSV.
import csv
import io
import ./app { Limits }
import ./busy_day
import ./crowding
import ./route { Route }
import ./typical { Slot }
import ./words

// The fields' names are the report's heading.
data Row {
  route: Text,
  direction: Text,
  days: Text,
  departure: Text,
  sequence: Int,
  stop: Text,
  trips: Size,
  excluded: Size,
  average: Size?,
  corrected_percent: Size?,
  busy_day: Size?,
  crowded_trips: Size,
}

Row is csv.Csv

fn row_for(route: Route, slot: Slot, stop: Size, limits: Limits) -> Row {
  trips = route.trips
  total = typical.tally(trips, slot.trips, stop, limits.allowance)
  busy = busy_day.find_trip(trips, slot.trips, stop, limits.allowance)
  how_often = crowding.on_leg(trips, slot.trips, stop, limits.allowance, limits.crowded)
  Row {
    route: route.key.route,
    direction: route.key.direction,
    days: slot.days.title,
    departure: words.clock(slot.start),
    sequence: route.stops[stop].sequence,
    stop: route.stops[stop].name,
    trips: total.trips,
    excluded: slot.trips.count(at => not trips[at].is_usable(limits.allowance)),
    average: if total.trips > 0 { total.load() } else { none },
    corrected_percent: if total.trips > 0 { total.percent_corrected() } else { none },
    busy_day: if busy is some(at) { trips[at].load_leaving(stop)?.people } else { none },
    crowded_trips: how_often.crowded,
  }
}

// The report can be far longer than the counts, so it's passed to `add` a departure at a time.
pub fn write(routes: [Route], limits: Limits, add: fn([u8]) fails io.Error) {
  var writer = csv.Writer.for_programs(',', line_ending: :lf)
  writer.write_header<Row>()
  for route in routes {
    for slot in route.slots(:departures) {
      add(writer.take_text())

      // No leg leaves the last stop.
      for stop in 0..route.stops.size - 1 {
        writer.write_record(row_for(route, slot, stop, limits)) catch e { panic("{e}") }
      }
    }
  }

  add(writer.take_text())
}
