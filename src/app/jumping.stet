// Moves the cursor to crowded stretches and excluded trips, and says what it found.
part of app

// The figures in one row, with 0 for an empty cell.
fn App.loads_in(self, row: Size) -> List<Size> {
  claim result.size == @route().stops.size
  claim every stop, load in result {
    if @cell(row, stop) returns cell { load == (cell?.load() else 0) }
  }

  List.filled_by(@route().stops.size, stop => @cell(row, stop)?.load() else 0)
}

// Among slots this goes by the chosen statistic. An excluded trip's loads can't be trusted, so it's
// never called crowded.
fn App.crowded_places(self) -> List<Place> {
  claim every at in 1..result.size { result[at - 1] < result[at] }
  claim every place in result { place.row < @row_count() and not @is_excluded(place.row) }

  claim every place in result {
    if @loads_in(place.row) returns loads { jumps.is_peak(loads, @limits.crowded, place.stop) }
  }

  claim every row in 0..@row_count() {
    if not @is_excluded(row) and @loads_in(row) returns loads {
      jumps.has_peaks(result, row, loads, @limits.crowded)
    }
  }

  var places = List<Place>()
  for row in 0..@row_count() {
    // The rows are read from the top, so each new place comes after all that were found before.
    invariant every place in places { place.row < row }
    invariant every at in 1..places.size { places[at - 1] < places[at] }
    invariant every done in 0..row {
      if not @is_excluded(done) and @loads_in(done) returns loads {
        jumps.has_peaks(places, done, loads, @limits.crowded)
      }
    }

    if @is_excluded(row) { continue }
    jumps.add_peaks(edit places, row, @loads_in(row), @limits.crowded)
  }

  places
}

// The positions of the route's excluded trips.
fn App.excluded_trips(self) -> List<Size> {
  claim every at in 1..result.size { result[at - 1] < result[at] }
  claim every position in result { @route().trips[position].needs_more_than(@limits.allowance) }
  claim every position, one in @route().trips {
    if one.needs_more_than(@limits.allowance) { result.has(position) }
  }

  var excluded = List<Size>()
  for position, one in @route().trips {
    if not one.is_usable(@limits.allowance) { excluded.push(position) }
  }

  excluded
}

fn App.jump_to_crowded(edit self, direction: Direction) {
  places = @crowded_places()
  found = @nearest_place(places, direction)
  @notice = notice_for(:crowded, found, places.size)
  if found is some(at) {
    @select_row(places[at].row)
    @select_stop(places[at].stop)
  }
}

// Slots don't show single trips, so from there this zooms in.
fn App.jump_to_excluded(edit self, direction: Direction) {
  excluded = @excluded_trips()
  found = if @zoom is not :slots {
    // Here each trip's position is also its row.
    @nearest_place(excluded.map(row => Place { row, stop: @stop }), direction)
  } else if @nearest_left_out(direction) is some(position) {
    excluded.find(position)
  } else {
    none
  }

  @notice = notice_for(:excluded, found, excluded.size)
  if found is some(at) { @select_trip(@route_index, excluded[at]) }
}

// Which of these places comes next from the cursor.
fn App.nearest_place(self, places: [Place], direction: Direction) -> Size? {
  here = Place { row: @row(), stop: @stop }
  if direction is :forward { jumps.next(places, here) } else { jumps.previous(places, here) }
}

// Goes round the slots, beginning with the selected one, to the first trip that any left out.
fn App.nearest_left_out(self, direction: Direction) -> Size? {
  claim if result is some(position) { @route().trips[position].needs_more_than(@limits.allowance) }

  slots = @slots()
  for steps in 0..slots.size {
    for position in slots[(@slot_index + steps * direction.step).floor_mod(slots.size)].trips {
      if not @route().trips[position].is_usable(@limits.allowance) { return position }
    }
  }

  none
}

fn notice_for(target: Target, found: Size?, count: Size) -> Text {
  if found is some(at) { "{target.title} {at + 1} of {count}" } else { Text(target.absence) }
}
