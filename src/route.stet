// One direction of one route, with all of its trips.
import time
import ./balance { Trust }
import ./trip { Seconds, Trip }
import ./typical { Days, Grouping, Slot }

// `sequence` is the stop's number in the file. Those rise along the route, but may have gaps.
pub data Stop { sequence: Int, name: Text }

// `direction` is empty if the file doesn't give one.
pub data RouteKey { route: Text, direction: Text }

pub type Route {
  pub readonly key: RouteKey,
  pub readonly stops: List<Stop>,
  pub readonly trips: List<Trip>,
  hours: List<Slot>,
  departures: List<Slot>,
} where stops.size > 0 and trips.size > 0
  claim every at in 1..@trips.size { @trips[at - 1].departure <= @trips[at].departure }
  claim typical.are_slots_of(@hours, @trips, :hours) and typical.are_in_order(@hours)
  claim typical.are_slots_of(@departures, @trips, :departures) and typical.are_in_order(@departures)

pub fn Route.new(take key: RouteKey, take stops: List<Stop>, take trips: List<Trip>) -> Route {
  require stops.size > 0 and trips.size > 0
  claim result.key == key and result.stops == stops
  claim is_permutation(result.trips, old trips)

  trips.sort_by(each_trip => each_trip.departure)
  hours = typical.slots_of(trips, :hours)
  departures = typical.slots_of(trips, :departures)
  Route { key, stops, trips, hours, departures }
}

pub fn Route.name(self) -> Text {
  if @key.direction.is_empty() { @key.route } else { "{@key.route} {@key.direction}" }
}

// `Survey.into_routes` balances all of a route's trips with the same trust.
pub fn Route.trust(self) -> Trust { @trips[0].trust }

pub fn Route.slots(self, grouping: Grouping) -> [Slot] {
  match grouping {
    :hours => @hours
    :departures => @departures
  }
}

pub fn Route.slot_of(self, grouping: Grouping, position: Size) -> Size {
  require position < @trips.size
  claim never panics
  claim {
    slot = @slots(grouping)[result]
    typical.begins_in(@trips[position], grouping, slot.days, slot.start)
  }

  // Every trip is in exactly one slot.
  claim every at, slot in @slots(grouping) { slot.trips.has(position) == (at == result) }

  prove every slot in @slots(grouping) {
    if typical.begins_in(@trips[position], grouping, slot.days, slot.start) {
      slot.trips.has(position)
    }
  }

  @slots(grouping).find_where(slot => slot.trips.has(position))
    else panic("every trip is in a slot")
}

// The trip on the nearest date that has any, and on that date, the one nearest to this time.
pub fn Route.nearest_trip(self, date: time.Date, at: Seconds) -> Size {
  claim result < @trips.size

  @trips.find_min_by(one => {
    (time.days_between(date, one.departure.date).abs(), (one.departure.time - at).abs())
  }) else panic("a route has a trip")
}

// Skips the days that weren't surveyed. With a `step` of -1 it looks back, and if there's no such
// day, it stays where it is.
pub fn Route.same_time_next_day(self, from: Size, step: Int) -> Size {
  here = @trips[from].departure
  neighbor = if step > 0 {
    @trips.first_where(one => one.departure.date > here.date)
  } else {
    @trips.last_where(one => one.departure.date < here.date)
  }

  if neighbor is some(found) { @nearest_trip(found.departure.date, here.time) } else { from }
}

pub fn Route.nearest_slot(self, grouping: Grouping, days: Days, at: Int) -> Size {
  @slots(grouping)
      .find_min_by(slot => ((Int(slot.days) - Int(days)).abs(), (slot.start - at).abs()))
    else panic("a route has a slot")
}

// Like `same_time_next_day`, but it moves among weekdays, Saturdays and Sundays.
pub fn Route.same_slot_next_days(self, grouping: Grouping, from: Size, step: Int) -> Size {
  slots = @slots(grouping)
  here = slots[from]
  neighbor = if step > 0 {
    slots.first_where(slot => Int(slot.days) > Int(here.days))
  } else {
    slots.last_where(slot => Int(slot.days) < Int(here.days))
  }

  if neighbor is some(found) { @nearest_slot(grouping, found.days, here.start) } else { from }
}
