// Writes the figures for every leg of every departure as CSV.
import csv
import io
import ./app { App }
import ./busy_day
import ./crowding
import ./limits { Limits }
import ./route { Route }
import ./typical { Slot }
import ./words

// The fields' names are the report's heading.
data Row {
  route: Text,
  direction: Text,
  days: Text,
  departure: Text,
  sequence: Int,
  stop: Text,
  trips: Size,
  excluded: Size,
  average: Size?,
  corrected_percent: Size?,
  busy_day: Size?,
  crowded_trips: Size,
}

Row is csv.Csv

fn row_for(route: Route, slot: Slot, stop: Size, limits: Limits) -> Row {
  trips = route.trips
  total = typical.tally(trips, slot.trips, stop, limits.allowance)
  busy = busy_day.find_trip(trips, slot.trips, stop, limits.allowance)
  how_often = crowding.on_leg(trips, slot.trips, stop, limits)
  Row {
    route: route.key.route,
    direction: route.key.direction,
    days: slot.days.title,
    departure: words.clock(slot.start),
    sequence: route.stops[stop].sequence,
    stop: route.stops[stop].name,
    trips: total.trips,
    excluded: typical.count_trips(trips, slot.trips, limits.allowance).excluded,
    average: if total.trips > 0 { total.load() } else { none },
    corrected_percent: if total.trips > 0 { total.percent_corrected() } else { none },
    busy_day: if busy is some(at) { trips[at].load_leaving(stop)?.people } else { none },
    crowded_trips: how_often.crowded,
  }
}

// A row has the figures that the screen is given for that departure and leg.
pub proof fn agrees_with_screen(state: App) {
  require state.zoom is :slots
  require state.row() < state.row_count()
  claim if row_for(state.route(), state.slot(), state.stop, state.limits) returns row
      and state.cell(state.row(), state.stop) returns cell
      and state.crowding_on_leg() returns how_often
      and state.trip_counts(state.slot()) returns counts {
    row.trips == how_often.usable
      and row.crowded_trips == how_often.crowded
      and row.excluded == counts.excluded
      and row.excluded == state.slot().trips.size - counts.usable
      and match state.statistic {
        :average =>
          row.average == cell?.load() and row.corrected_percent == cell?.percent_corrected()
        :busy_day => row.busy_day == cell?.load()
      }
  }
}

// The report can be far longer than the counts, so it's passed to `add` a departure at a time.
pub fn write(routes: [Route], limits: Limits, add: fn([u8]) fails io.Error) {
  var writer = csv.Writer.for_programs(',', line_ending: :lf)
  writer.write_header<Row>()
  for route in routes {
    for slot in route.slots(:departures) {
      add(writer.take_text())

      // No leg leaves the last stop.
      for stop in 0..route.stops.size - 1 {
        writer.write_record(row_for(route, slot, stop, limits)) catch e { panic("{e}") }
      }
    }
  }

  add(writer.take_text())
}
