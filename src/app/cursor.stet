// Moves the cursor across stops, rows, days and routes, and from one zoom to another.
part of app

// The cursor stops at the edges of the landscape.
fn App.select_stop(edit self, stop: Int) { @stop = stop.clamp(0, @route().stops.size - 1) }

fn App.select_row(edit self, row: Int) {
  nearest = row.clamp(0, @row_count() - 1)
  if @zoom is :slots { @slot_index = nearest } else { @trip_index = nearest }
}

fn App.switch_day(edit self, direction: Direction) {
  if @zoom is :slots {
    @slot_index = @route().same_slot_next_days(@grouping, @slot_index, direction.step)
  } else {
    @trip_index = @route().same_time_next_day(@trip_index, direction.step)
  }
}

// Stays at about the same date and time, so that two routes can be compared.
fn App.switch_route(edit self, direction: Direction) {
  (days, start) = (@slot().days, @slot().start)
  next = (@route_index + direction.step).floor_mod(@routes.size)
  if @zoom is not :slots {
    departure = @trip().departure
    @trip_index = @routes[next].value.nearest_trip(departure.date, departure.time)
    @trip_route_index = next
  }

  @route_index = next
  @slot_index = @route().nearest_slot(@grouping, days, start)
  @select_stop(@stop)
}

fn App.zoom_out(edit self) {
  match @zoom {
    :one_trip => @zoom = :trips
    :trips => @show_slot_of(@grouping, @trip_index)
    :slots => {}
  }
}

fn App.show_slot_of(edit self, grouping: Grouping, position: Size) {
  (@zoom, @grouping, @slot_index) = (:slots, grouping, @route().slot_of(grouping, position))
}

fn App.switch_grouping(edit self) {
  if @zoom is not :slots { return @show_slot_of(:departures, @trip_index) }

  // An hour's first departure needn't have run on its first date.
  first =
    @slot().trips.min_by(at => @route().trips[at].departure.time) else panic("a slot has a trip")
  @show_slot_of(if @grouping is :hours { :departures } else { :hours }, first)
}

fn App.zoom_in(edit self) {
  if @zoom is not :slots {
    @zoom = :one_trip
  } else if @busy_day_trip(@slot_index, @stop) is some(busy) {
    @show_trip(busy)
  } else if @trip_route_index == @route_index and @slot().trips.has(@trip_index) {
    @show_trip(@trip_index)
  } else {
    @show_trip(@fullest_trip_in_slot())
  }
}

fn App.show_trip(edit self, position: Size) {
  (@zoom, @trip_route_index, @trip_index) = (:trips, @route_index, position)
}

// The trip with the most aboard at the cursor. It's a usable one if the slot has any.
fn App.fullest_trip_in_slot(self) -> Size {
  trips = @route().trips
  @slot().trips.max_by(at => {
    (trips[at].is_usable(@limits.allowance), trips[at].load_leaving(@stop)?.people else -1)
  }) else panic("a slot has a trip")
}
