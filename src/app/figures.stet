// The figures for a row or a cell of the landscape.
part of app

// All the trips that begin in one slot.
spec fn App.trips_in(self, slot: Slot) -> [Trip] {
  typical.trips_in(@route().trips, @grouping, slot.days, slot.start)
}

pub fn App.is_excluded(self, row: Size) -> Bool {
  require row < @row_count()
  claim never panics
  claim result == (@zoom is not :slots and @route().trips[row].needs_more_than(@limits.allowance))

  @zoom is not :slots and not @route().trips[row].is_usable(@limits.allowance)
}

pub fn App.trip_counts(self, slot: Slot) -> TripCounts {
  typical.count_trips(@route().trips, slot.trips, @limits.allowance)
}

// The trip whose load a slot's cell shows. It's none for an average or an empty cell.
pub fn App.busy_day_trip(self, row: Size, stop: Size) -> Size? {
  claim if result is some(found) {
    busy_day.is_trip_of(@route().trips[found], @trips_in(@slots()[row]), stop, @limits.allowance)
  }

  // No usable trip with the same load left earlier.
  claim if result is some(found) {
    busy = @route().trips[found]
    every other in typical.usable_on(@trips_in(@slots()[row]), stop, @limits.allowance) {
      other.corrected_load(stop) != busy.corrected_load(stop) or busy.departure <= other.departure
    }
  }

  if @statistic is :average { return none }
  at = try busy_day.find_trip(@route().trips, @slots()[row].trips, stop, @limits.allowance)
  spec slot = @slots()[row]
  proof busy_day.filter_keeps_order(
    @route().trips,
    one => typical.begins_in(one, @grouping, slot.days, slot.start),
  )
  proof busy_day.first_is_earliest(@route().trips[at], @trips_in(slot), stop, @limits.allowance)
  at
}

// The load leaving a stop in one row, or none if there's nothing to show there.
pub fn App.cell(self, row: Size, stop: Size) -> Tally? {
  // Among trips, it's that trip's own load, whether or not it's excluded.
  claim if @zoom is not :slots {
    shown = @route().trips[row]
    if result is some(total) {
      shown.runs_from(stop)
        and total.trips == 1
        and total.people == shown.corrected_load(stop)
        and total.shift == shown.shift(stop)
    } else {
      not shown.runs_from(stop)
    }
  }

  // An average adds up all of that slot's usable trips and no others, under the allowance that's in
  // force. It's none only if there aren't any.
  claim if @zoom is :slots and @statistic is :average {
    in_slot = @trips_in(@slots()[row])
    typical.is_tally_of(result else Tally {}, in_slot, stop, @limits.allowance)
  }

  // A busy day has the figures of one of those trips.
  claim if @zoom is :slots and @statistic is :busy_day {
    in_slot = @trips_in(@slots()[row])
    if result is some(total) {
      total.trips == 1 and any busy in @route().trips {
        busy_day.is_trip_of(busy, in_slot, stop, @limits.allowance)
          and total.people == busy.corrected_load(stop)
          and total.shift == busy.shift(stop)
      }
    } else {
      typical.usable_on(in_slot, stop, @limits.allowance).size == 0
    }
  }

  claim if result is some(total) { total.trips > 0 }

  trips = @route().trips
  if @zoom is not :slots { return Tally.of(try trips[row].load_leaving(stop)) }
  if @statistic is :busy_day {
    return Tally.of(try trips[try @busy_day_trip(row, stop)].load_leaving(stop))
  }

  total = typical.tally(trips, @slots()[row].trips, stop, @limits.allowance)
  if total.trips > 0 { total } else { none }
}

pub fn App.crowding_on_leg(self) -> Crowding {
  claim crowding.is_on_leg(result, @trips_in(@slot()), @stop, @limits)

  crowding.on_leg(@route().trips, @slot().trips, @stop, @limits)
}

pub fn App.crowding_anywhere(self) -> Crowding {
  claim crowding.is_anywhere(result, @trips_in(@slot()), @limits)

  crowding.anywhere(@route().trips, @slot().trips, @limits)
}
