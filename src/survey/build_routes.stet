// Builds the routes from the rows that were kept, and balances their trips.
part of survey

// Each of these rows is a visit of the trip, at the same stop and with the same counts, and the
// trip has no other visits.
spec fn has_visits(one: Trip, stops: [Stop], visits: Map<Int, Visit>) -> Bool {
  one.stops.size == visits.size and every sequence, visit in visits {
    any at, position in one.stops {
      stops.get(position)?.sequence == sequence
        and one.raw.ons[at] == visit.on
        and one.raw.offs[at] == visit.off
    }
  }
}

spec fn is_in_sequence(stops: [Stop]) -> Bool {
  every at in 1..stops.size { stops[at - 1].sequence <= stops[at].sequence }
}

// The route has a trip for each departure that was counted, as it was written, and no others.
spec fn has_trips(built: Route, rows: RouteRows) -> Bool {
  built.trips.size == rows.trips.size and every departure, trip_rows in rows.trips {
    built.trips.any(one => {
      one.departure == departure and has_visits(one, built.stops, trip_rows.visits)
    })
  }
}

// The first has no direction, though the second is the same route and has one.
spec fn is_split_off(key: RouteKey, other: RouteKey) -> Bool {
  key.route == other.route and key.direction.is_empty() and not other.direction.is_empty()
}

spec fn are_told_apart(trips: [Trip]) -> Bool {
  every one in trips {
    every other in trips { not may_be_same_bus(one.departure, other.departure) }
  }
}

// Balances every trip. The routes are in the order in which they first appeared.
pub fn Survey.into_routes(take self, trust: Trust) -> List<Route> {
  claim result.size == (old @routes).size
  claim every at, entry in (old @routes).entry_list() {
    result[at].key == entry.key and has_trips(result[at], entry.value)
  }

  claim every built in result { is_in_sequence(built.stops) }
  claim every built in result { built.trips.all(one => one.trust == trust) }

  // No blank direction has split rows off from the rest of their route.
  claim every built in result {
    every other in result { not is_split_off(built.key, other.key) }
  }

  // No blank label has split a bus, or counted it twice.
  claim every built in result { are_told_apart(built.trips) }

  @routes.map((key, rows) => build_route(key, rows, trust))
}

fn build_route(key: RouteKey, rows: RouteRows, trust: Trust) -> Route {
  claim result.key == key and is_in_sequence(result.stops) and has_trips(result, rows)
  claim result.trips.all(one => one.trust == trust)
  claim are_told_apart(result.trips)

  var stops = rows.stops.map((sequence, stop_name) => Stop { sequence, name: stop_name })
  stops.sort_by(stop => stop.sequence)
  trips = rows.trips.map((departure, trip_rows) => build_trip(departure, trip_rows, stops, trust))

  // Until they're sorted, each trip is in the same position as its rows.
  prove every at, entry in rows.trips.entry_list() {
    trips[at].departure == entry.key and has_visits(trips[at], stops, entry.value.visits)
  }

  // Trips that leave together agree with the same entry, and so with each other.
  prove every one in trips {
    rows.labels.is_blank.get((one.departure.date, one.departure.time))
      == one.departure.label.is_empty()
  }

  Route.new(key, stops, trips)
}

fn build_trip(departure: Departure, rows: TripRows, stops: [Stop], trust: Trust) -> Trip {
  proved require is_in_sequence(stops)
  proved require every sequence, _ in rows.visits { stops.any(stop => stop.sequence == sequence) }
  claim result.departure == departure and has_visits(result, stops, rows.visits)
  claim result.trust == trust

  visits = rows.visits.entry_list().sorted_by(visit => visit.key)
  served: List<Size> = visits.map(visit => stops.partition_point(stop => stop.sequence < visit.key))
  raw = Counts {
    ons: visits.map(visit => visit.value.on),
    offs: visits.map(visit => visit.value.off),
  }

  Trip.new(departure, served, raw, trust)
}
