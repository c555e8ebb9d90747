// One direction of one route, with all of its trips.
import time
import ./trip { Seconds, Trip }
import ./typical { Days, Hour }

// `sequence` is the stop's number in the file. Those rise along the route, but may have gaps.
pub data Stop { sequence: Int, name: Text }

pub type Route {
  pub readonly name: Text,
  pub readonly stops: List<Stop>,
  pub readonly trips: List<Trip>,
  pub readonly hours: List<Hour>,
} where stops.size > 0 and trips.size > 0
  claim every at in 1..@trips.size { @trips[at - 1].departure <= @trips[at].departure }
  claim typical.are_hours_of(@hours, @trips) and typical.are_in_order(@hours)

pub fn Route.new(take name: Text, take stops: List<Stop>, take trips: List<Trip>) -> Route {
  require stops.size > 0 and trips.size > 0
  claim result.name == name and result.stops == stops
  claim is_permutation(result.trips, old trips)

  trips.sort_by(each_trip => each_trip.departure)
  Route { hours: typical.hours_of(trips), name, stops, trips }
}

pub fn Route.hour_of(self, position: Size) -> Size {
  require position < @trips.size
  claim never panics
  claim typical.begins_in(@trips[position], @hours[result].days, @hours[result].hour)

  prove every hour in @hours {
    if typical.begins_in(@trips[position], hour.days, hour.hour) { hour.trips.has(position) }
  }

  @hours.find_where(hour => hour.trips.has(position)) else panic("every trip is in an hour")
}

// The trip on the nearest date that has any, and on that date, the one nearest to this time.
pub fn Route.nearest_trip(self, date: time.Date, at: Seconds) -> Size {
  claim result < @trips.size

  @trips.find_min_by(one => {
    (time.days_between(date, one.departure.date).abs(), (one.departure.time - at).abs())
  }) else panic("a route has a trip")
}

// Skips the days that weren't surveyed. With a `step` of -1 it looks back, and if there's no such
// day, it stays where it is.
pub fn Route.same_time_next_day(self, from: Size, step: Int) -> Size {
  here = @trips[from].departure
  neighbor = if step > 0 {
    @trips.first_where(one => one.departure.date > here.date)
  } else {
    @trips.last_where(one => one.departure.date < here.date)
  }

  if neighbor is some(found) { @nearest_trip(found.departure.date, here.time) } else { from }
}

pub fn Route.nearest_hour(self, days: Days, at: Int) -> Size {
  @hours.find_min_by(hour => ((Int(hour.days) - Int(days)).abs(), (hour.hour - at).abs()))
    else panic("a route has an hour")
}

// Like `same_time_next_day`, but it moves among weekdays, Saturdays and Sundays.
pub fn Route.same_hour_next_days(self, from: Size, step: Int) -> Size {
  here = @hours[from]
  neighbor = if step > 0 {
    @hours.first_where(hour => Int(hour.days) > Int(here.days))
  } else {
    @hours.last_where(hour => Int(hour.days) < Int(here.days))
  }

  if neighbor is some(found) { @nearest_hour(found.days, here.hour) } else { from }
}
