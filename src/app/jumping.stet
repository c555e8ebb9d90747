// Moves the cursor to crowded stretches and excluded trips, and says what it found.
part of app

// The figures in one row, with 0 for an empty cell.
fn App.loads_in(self, row: Size) -> List<Size> {
  claim result.size == @route().stops.size
  claim every stop, load in result {
    if @cell(row, stop) returns cell { load == (cell?.load() else 0) }
  }

  List.filled_by(@route().stops.size, stop => @cell(row, stop)?.load() else 0)
}

// Among slots this goes by the chosen statistic. An excluded trip's loads can't be trusted, so it's
// never called crowded.
fn App.crowded_places(self) -> List<Place> {
  claim every at in 1..result.size { result[at - 1] < result[at] }
  claim every place in result { place.row < @row_count() and not @is_excluded(place.row) }

  claim every place in result {
    if @loads_in(place.row) returns loads { jumps.is_peak(loads, @limits.crowded, place.stop) }
  }

  claim every row in 0..@row_count() {
    if not @is_excluded(row) and @loads_in(row) returns loads {
      jumps.has_peaks(result, row, loads, @limits.crowded)
    }
  }

  var places = List<Place>()
  for row in 0..@row_count() {
    // The rows are read from the top, so each new place comes after all that were found before.
    invariant every place in places { place.row < row }
    invariant every at in 1..places.size { places[at - 1] < places[at] }
    invariant every done in 0..row {
      if not @is_excluded(done) and @loads_in(done) returns loads {
        jumps.has_peaks(places, done, loads, @limits.crowded)
      }
    }

    if @is_excluded(row) { continue }
    jumps.add_peaks(edit places, row, @loads_in(row), @limits.crowded)
  }

  places
}

fn App.excluded_places(self) -> List<Place> {
  claim every at in 1..result.size { result[at - 1].row < result[at].row }
  claim every place in result { @route().trips[place.row].needs_more_than(@limits.allowance) }
  claim every row, one in @route().trips {
    if one.needs_more_than(@limits.allowance) { result.any(place => place.row == row) }
  }

  var places = List<Place>()
  for row, one in @route().trips {
    if not one.is_usable(@limits.allowance) { places.push(Place { row, stop: @stop }) }
  }

  places
}

fn App.jump_to_crowded(edit self, direction: Direction) {
  targets = @crowded_places()
  place = @choose(:crowded, targets, Place { row: @row(), stop: @stop }, direction) else return
  @select_row(place.row)
  @select_stop(place.stop)
}

// Slots don't show single trips, so from there this zooms in.
fn App.jump_to_excluded(edit self, direction: Direction) {
  targets = @excluded_places()
  if @zoom is :slots {
    row = @nearest_left_out(direction) else {
      @notice = Target.excluded.absence
      return
    }

    @announce(:excluded, targets.count(place => place.row < row), targets.size)
    return @select_trip(@route_index, row)
  }

  place = @choose(:excluded, targets, Place { row: @row(), stop: @stop }, direction) else return
  @select_row(place.row)
}

// Goes round the slots, beginning with the selected one, to the first trip that any left out.
fn App.nearest_left_out(self, direction: Direction) -> Size? {
  claim if result is some(row) { @route().trips[row].needs_more_than(@limits.allowance) }

  slots = @slots()
  for steps in 0..slots.size {
    for row in slots[(@slot_index + steps * direction.step).floor_mod(slots.size)].trips {
      if not @route().trips[row].is_usable(@limits.allowance) { return row }
    }
  }

  none
}

fn App.choose(
  edit self,
  target: Target,
  places: [Place],
  here: Place,
  direction: Direction,
) -> Place? {
  chosen = if direction is :forward {
    jumps.next(places, here)
  } else {
    jumps.previous(places, here)
  }

  found = chosen else {
    @notice = target.absence
    return none
  }

  @announce(target, found, places.size)
  places[found]
}

fn App.announce(edit self, target: Target, position: Size, count: Size) {
  @notice = "{target.title} {position + 1} of {count}"
}
