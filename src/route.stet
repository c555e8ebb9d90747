// One direction of one route, with all of its trips.
import ./trip { Trip }

// `sequence` is the stop's number in the file. Those rise along the route, but may have gaps.
pub data Stop { sequence: Int, name: Text }

// The trips are in order of departure.
pub type Route {
  pub readonly name: Text,
  pub readonly stops: List<Stop>,
  pub readonly trips: List<Trip>,
} where stops.size > 0 and trips.size > 0

pub fn Route.new(take name: Text, take stops: List<Stop>, take trips: List<Trip>) -> Route {
  require stops.size > 0 and trips.size > 0

  trips.sort_by(each_trip => each_trip.departure)
  Route { name, stops, trips }
}
