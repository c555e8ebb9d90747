// The lemmas that prove that a busy day's trip is the earliest with its load.
part of busy_day

pub spec fn is_in_order(trips: [Trip]) -> Bool {
  every later in 0..trips.size {
    every earlier in 0..later { trips[earlier].departure <= trips[later].departure }
  }
}

pub proof fn filter_keeps_order(trips: [Trip], keep: fn(Trip) -> Bool) {
  require is_in_order(trips)
  claim is_in_order(trips.filter(keep))

  if trips.size > 0 { filter_keeps_order(trips[..trips.size - 1], keep) }
}

// Among trips that are in order, the first is the earliest.
pub proof fn first_is_earliest(busy: Trip, trips: [Trip], stop: Size, allowance: Allowance) {
  require is_in_order(trips)
  require is_trip_of(busy, trips, stop, allowance)
  claim every other in typical.usable_on(trips, stop, allowance) {
    other.corrected_load(stop) != busy.corrected_load(stop) or busy.departure <= other.departure
  }

  filter_keeps_order(trips, one => not one.needs_more_than(allowance) and one.runs_from(stop))
}
