// Moves the cursor across stops, rows, days and routes, and from one zoom to another.
part of app

// The cursor stops at the edges of the landscape.
fn App.select_stop(edit self, stop: Int) { @stop = stop.clamp(0, @route().stops.size - 1) }

fn App.select_row(edit self, row: Int) {
  nearest = row.clamp(0, @row_count() - 1)
  if @zoom is :slots { @slot_index = nearest } else { @select_trip(@route_index, nearest) }
}

// A selected trip is always in view, so this goes to its route, and from slots it zooms in.
fn App.select_trip(edit self, route: Size, position: Size) {
  proved require route < @routes.size

  (@route_index, @last_trip) = (route, TripId { route, position })
  if @zoom is :slots { @zoom = :trips }
}

fn App.switch_day(edit self, direction: Direction) {
  if @zoom is :slots {
    @slot_index = @route().same_slot_next_days(@grouping, @slot_index, direction.step)
  } else {
    @select_row(@route().same_time_next_day(@row(), direction.step))
  }
}

// Stays at about the same date and time, so that two routes can be compared.
fn App.switch_route(edit self, direction: Direction) {
  next = (@route_index + direction.step).floor_mod(@routes.size)
  if @zoom is :slots {
    @slot_index = @routes[next].value.nearest_slot(@grouping, @slot().days, @slot().start)
    @route_index = next
  } else {
    departure = @trip().departure
    @select_trip(next, @routes[next].value.nearest_trip(departure.date, departure.time))
  }

  @select_stop(@stop)
}

fn App.zoom_out(edit self) {
  match @zoom {
    :one_trip => @zoom = :trips
    :trips => @show_slot_of(@grouping, @row())
    :slots => {}
  }
}

fn App.show_slot_of(edit self, grouping: Grouping, position: Size) {
  (@zoom, @grouping, @slot_index) = (:slots, grouping, @route().slot_of(grouping, position))
}

fn App.switch_grouping(edit self) {
  if @zoom is not :slots { return @show_slot_of(:departures, @row()) }

  // An hour's first departure needn't have run on its first date.
  first =
    @slot().trips.min_by(at => @route().trips[at].departure.time) else panic("a slot has a trip")
  @show_slot_of(if @grouping is :hours { :departures } else { :hours }, first)
}

fn App.zoom_in(edit self) {
  if @zoom is :slots { @select_trip(@route_index, @trip_to_open()) } else { @zoom = :one_trip }
}

fn App.trip_to_open(self) -> Size {
  if @busy_day_trip(@slot_index, @stop) is some(busy) { return busy }
  is_in_slot = @last_trip.route == @route_index and @slot().trips.has(@last_trip.position)
  if is_in_slot { @last_trip.position } else { @fullest_trip_in_slot() }
}

// The trip with the most aboard at the cursor. It's a usable one if the slot has any.
fn App.fullest_trip_in_slot(self) -> Size {
  trips = @route().trips
  @slot().trips.max_by(at => {
    (trips[at].is_usable(@limits.allowance), trips[at].load_leaving(@stop)?.people else -1)
  }) else panic("a slot has a trip")
}
