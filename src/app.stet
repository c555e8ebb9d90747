// What the analyst is looking at, and how she can change that. It knows nothing about the screen.
import ./busy_day
import ./crowding { Crowding }
import ./jumps { Place }
import ./route { Route }
import ./trip { Allowance, Trip }
import ./typical { Grouping, Slot, Tally }

pub type CrowdedLoad = Int where it >= 1
pub data Limits { allowance: Allowance, crowded: CrowdedLoad }

pub table Direction | step: Int {
  forward           | 1
  back              | -1
}

// The slots are hours or departures.
pub type Zoom = slots | trips | one_trip

// What the landscape's figures and colors stand for.
pub type Measure = loads | corrections

// The load that stands for all of a slot's trips.
pub table Statistic | title: Str {
  average           | "Average"
  busy_day          | "Busy day"
}

pub table Target | title: Str        | absence: Str {
  crowded        | "Crowded stretch" | "Nothing here is crowded"
  excluded       | "Excluded trip"   | "No trip on this route is excluded"
}

pub type Action =
  | across(Direction)
  | down(rows: i32)
  | end_of_route(Direction)
  | end_of_rows(Direction)
  | day(Direction)
  | route(Direction)
  | zoom_in
  | zoom_out
  | jump(Target, Direction)
  | switch_grouping
  | switch_statistic
  | switch_measure
  | allow(Direction)

// The cursor is on the leg that leaves `stop`, in one of the rows of the landscape.
pub type App {
  // The state is copied for each key, so the counts are shared.
  routes: List<Frozen<Route>>,
  pub readonly limits: Limits,
  pub readonly route_index: Size = 0,
  pub readonly zoom: Zoom = :trips,
  pub readonly grouping: Grouping = :hours,
  pub readonly statistic: Statistic = :average,
  pub readonly measure: Measure = :loads,
  // The trip is remembered while she looks at slots, even another route's, so that zooming back in
  // can return to it.
  trip_route_index: Size = 0,
  trip_index: Size = 0,
  slot_index: Size = 0,
  pub readonly stop: Size = 0,
  // What the last action found. The next one clears it.
  pub readonly notice: Text = "",
  pub is_showing_help: Bool = false,
}
  claim @route_index < @routes.size
  claim @zoom is :slots or @trip_route_index == @route_index

pub fn App.new(take routes: List<Route>, limits: Limits) -> App {
  require routes.size > 0
  claim result.limits == limits and result.routes.size == (old routes).size
  claim every at, kept in result.routes { identical(kept.value, (old routes)[at]) }

  var shared_routes = List<Frozen<Route>>()
  for one in take routes { shared_routes.push(Frozen.of(one)) }
  App { routes: shared_routes, limits }
}

pub fn App.route(self) -> read Route { @routes[@route_index].value }
pub fn App.route_count(self) -> Size { @routes.size }
pub fn App.trip(self) -> read Trip { @routes[@trip_route_index].value.trips[@trip_index] }
pub fn App.slots(self) -> [Slot] { @route().slots(@grouping) }
pub fn App.slot(self) -> read Slot { @slots()[@slot_index] }

// All the trips that begin in one slot.
spec fn App.trips_in(self, slot: Slot) -> [Trip] {
  typical.trips_in(@route().trips, @grouping, slot.days, slot.start)
}

pub fn App.row(self) -> Size {
  if @zoom is :slots { @slot_index } else { @trip_index }
}

pub fn App.row_count(self) -> Size {
  claim never panics

  if @zoom is :slots { @slots().size } else { @route().trips.size }
}

pub fn App.is_excluded(self, row: Size) -> Bool {
  require row < @row_count()
  claim never panics
  claim result == (@zoom is not :slots and @route().trips[row].needs_more_than(@limits.allowance))

  @zoom is not :slots and not @route().trips[row].is_usable(@limits.allowance)
}

pub fn App.usable_count(self, slot: Slot) -> Size {
  slot.trips.count(at => @route().trips[at].is_usable(@limits.allowance))
}

// The trip whose load a slot's cell shows. It's none for an average or an empty cell.
pub fn App.busy_day_trip(self, row: Size, stop: Size) -> Size? {
  claim if result is some(found) {
    busy_day.is_trip_of(@route().trips[found], @trips_in(@slots()[row]), stop, @limits.allowance)
  }

  // No usable trip with the same load left earlier.
  claim if result is some(found) {
    busy = @route().trips[found]
    every other in typical.usable_on(@trips_in(@slots()[row]), stop, @limits.allowance) {
      other.corrected_load(stop) != busy.corrected_load(stop) or busy.departure <= other.departure
    }
  }

  if @statistic is :average { return none }
  at = try busy_day.find_trip(@route().trips, @slots()[row].trips, stop, @limits.allowance)
  spec slot = @slots()[row]
  proof busy_day.filter_keeps_order(
    @route().trips,
    one => typical.begins_in(one, @grouping, slot.days, slot.start),
  )
  proof busy_day.first_is_earliest(@route().trips[at], @trips_in(slot), stop, @limits.allowance)
  at
}

// The load leaving a stop in one row, or none if there's nothing to show there.
pub fn App.cell(self, row: Size, stop: Size) -> Tally? {
  // Among trips, it's that trip's own load, whether or not it's excluded.
  claim if @zoom is not :slots {
    shown = @route().trips[row]
    if result is some(total) {
      shown.runs_from(stop)
        and total.trips == 1
        and total.people == shown.corrected_load(stop)
        and total.shift == shown.shift(stop)
    } else {
      not shown.runs_from(stop)
    }
  }

  // An average adds up all of that slot's usable trips and no others, under the allowance that's in
  // force. It's none only if there aren't any.
  claim if @zoom is :slots and @statistic is :average {
    in_slot = @trips_in(@slots()[row])
    typical.is_tally_of(result else Tally {}, in_slot, stop, @limits.allowance)
  }

  // A busy day has the figures of one of those trips.
  claim if @zoom is :slots and @statistic is :busy_day {
    in_slot = @trips_in(@slots()[row])
    if result is some(total) {
      total.trips == 1 and any busy in @route().trips {
        busy_day.is_trip_of(busy, in_slot, stop, @limits.allowance)
          and total.people == busy.corrected_load(stop)
          and total.shift == busy.shift(stop)
      }
    } else {
      typical.usable_on(in_slot, stop, @limits.allowance).size == 0
    }
  }

  claim if result is some(total) { total.trips > 0 }

  trips = @route().trips
  if @zoom is not :slots { return Tally.of(try trips[row].load_leaving(stop)) }
  if @statistic is :busy_day {
    return Tally.of(try trips[try @busy_day_trip(row, stop)].load_leaving(stop))
  }

  total = typical.tally(trips, @slots()[row].trips, stop, @limits.allowance)
  if total.trips > 0 { total } else { none }
}

pub fn App.crowding_on_leg(self) -> Crowding {
  claim crowding.is_on_leg(result, @trips_in(@slot()), @stop, @limits.allowance, @limits.crowded)

  crowding.on_leg(@route().trips, @slot().trips, @stop, @limits.allowance, @limits.crowded)
}

pub fn App.crowding_anywhere(self) -> Crowding {
  claim crowding.is_anywhere(result, @trips_in(@slot()), @limits.allowance, @limits.crowded)

  crowding.anywhere(@route().trips, @slot().trips, @limits.allowance, @limits.crowded)
}

pub fn App.act(edit self, action: Action) {
  // Looking never changes the counts, and only the keys for it change the allowance.
  claim identical(@routes, old @routes)
  claim action is :allow(_) or @limits == old @limits

  // No key selects a trip that she can't see.
  claim if @zoom is :slots and (old self).trip() returns last { identical(@trip(), last) }

  if action is :switch_statistic and @zoom is not :slots { return }

  @notice.clear()
  match action {
    // One trip's stops run down the screen, so the trips are to the left and right.
    :across(direction) if @zoom is :one_trip => @select_row(@row() + direction.step)
    :down(rows) if @zoom is :one_trip => @select_stop(@stop + rows)
    :end_of_rows(direction) if @zoom is :one_trip => @act(:end_of_route(direction))
    :across(direction) => @select_stop(@stop + direction.step)
    :down(rows) => @select_row(@row() + rows)
    :end_of_route(direction) => @select_stop(direction.step * @route().stops.size)
    :end_of_rows(direction) => @select_row(direction.step * @row_count())
    :day(direction) => @switch_day(direction)
    :route(direction) => @switch_route(direction)
    :zoom_in => @zoom_in()
    :zoom_out => @zoom_out()
    :jump(:crowded, direction) => @jump_to_crowded(direction)
    :jump(:excluded, direction) => @jump_to_excluded(direction)
    :switch_grouping => @switch_grouping()
    :switch_statistic => @statistic = if @statistic is :average { :busy_day } else { :average }
    :switch_measure => @measure = if @measure is :loads { :corrections } else { :loads }
    :allow(direction) => @limits.allowance = (@limits.allowance + direction.step).clamp(0, 100)
  }
}

// The cursor stops at the edges of the landscape.
fn App.select_stop(edit self, stop: Int) { @stop = stop.clamp(0, @route().stops.size - 1) }

fn App.select_row(edit self, row: Int) {
  nearest = row.clamp(0, @row_count() - 1)
  if @zoom is :slots { @slot_index = nearest } else { @trip_index = nearest }
}

fn App.switch_day(edit self, direction: Direction) {
  if @zoom is :slots {
    @slot_index = @route().same_slot_next_days(@grouping, @slot_index, direction.step)
  } else {
    @trip_index = @route().same_time_next_day(@trip_index, direction.step)
  }
}

// Stays at about the same date and time, so that two routes can be compared.
fn App.switch_route(edit self, direction: Direction) {
  (days, start) = (@slot().days, @slot().start)
  next = (@route_index + direction.step).floor_mod(@routes.size)
  if @zoom is not :slots {
    departure = @trip().departure
    @trip_index = @routes[next].value.nearest_trip(departure.date, departure.time)
    @trip_route_index = next
  }

  @route_index = next
  @slot_index = @route().nearest_slot(@grouping, days, start)
  @select_stop(@stop)
}

fn App.zoom_out(edit self) {
  match @zoom {
    :one_trip => @zoom = :trips
    :trips => @show_slot_of(@grouping, @trip_index)
    :slots => {}
  }
}

fn App.show_slot_of(edit self, grouping: Grouping, position: Size) {
  (@zoom, @grouping, @slot_index) = (:slots, grouping, @route().slot_of(grouping, position))
}

fn App.switch_grouping(edit self) {
  if @zoom is not :slots { return @show_slot_of(:departures, @trip_index) }

  // An hour's first departure needn't have run on its first date.
  first =
    @slot().trips.min_by(at => @route().trips[at].departure.time) else panic("a slot has a trip")
  @show_slot_of(if @grouping is :hours { :departures } else { :hours }, first)
}

fn App.zoom_in(edit self) {
  if @zoom is not :slots {
    @zoom = :one_trip
  } else if @busy_day_trip(@slot_index, @stop) is some(busy) {
    @show_trip(busy)
  } else if @trip_route_index == @route_index and @slot().trips.has(@trip_index) {
    @show_trip(@trip_index)
  } else {
    @show_trip(@fullest_trip_in_slot())
  }
}

fn App.show_trip(edit self, position: Size) {
  (@zoom, @trip_route_index, @trip_index) = (:trips, @route_index, position)
}

// The trip with the most aboard at the cursor. It's a usable one if the slot has any.
fn App.fullest_trip_in_slot(self) -> Size {
  trips = @route().trips
  @slot().trips.max_by(at => {
    (trips[at].is_usable(@limits.allowance), trips[at].load_leaving(@stop)?.people else -1)
  }) else panic("a slot has a trip")
}

// The figures in one row, with 0 for an empty cell.
fn App.loads_in(self, row: Size) -> List<Size> {
  claim result.size == @route().stops.size
  claim every stop, load in result {
    if @cell(row, stop) returns cell { load == (cell?.load() else 0) }
  }

  List.filled_by(@route().stops.size, stop => @cell(row, stop)?.load() else 0)
}

// Among slots this goes by the chosen statistic. An excluded trip's loads can't be trusted, so it's
// never called crowded.
fn App.crowded_places(self) -> List<Place> {
  claim every at in 1..result.size { result[at - 1] < result[at] }
  claim every place in result { place.row < @row_count() and not @is_excluded(place.row) }

  claim every place in result {
    if @loads_in(place.row) returns loads { jumps.is_peak(loads, @limits.crowded, place.stop) }
  }

  claim every row in 0..@row_count() {
    if not @is_excluded(row) and @loads_in(row) returns loads {
      jumps.has_peaks(result, row, loads, @limits.crowded)
    }
  }

  var places = List<Place>()
  for row in 0..@row_count() {
    // The rows are read from the top, so each new place comes after all that were found before.
    invariant every place in places { place.row < row }
    invariant every at in 1..places.size { places[at - 1] < places[at] }
    invariant every done in 0..row {
      if not @is_excluded(done) and @loads_in(done) returns loads {
        jumps.has_peaks(places, done, loads, @limits.crowded)
      }
    }

    if @is_excluded(row) { continue }
    jumps.add_peaks(edit places, row, @loads_in(row), @limits.crowded)
  }

  places
}

fn App.excluded_places(self) -> List<Place> {
  claim every at in 1..result.size { result[at - 1].row < result[at].row }
  claim every place in result { @route().trips[place.row].needs_more_than(@limits.allowance) }
  claim every row, one in @route().trips {
    if one.needs_more_than(@limits.allowance) { result.any(place => place.row == row) }
  }

  var places = List<Place>()
  for row, one in @route().trips {
    if not one.is_usable(@limits.allowance) { places.push(Place { row, stop: @stop }) }
  }

  places
}

fn App.jump_to_crowded(edit self, direction: Direction) {
  targets = @crowded_places()
  place = @choose(:crowded, targets, Place { row: @row(), stop: @stop }, direction) else return
  @select_row(place.row)
  @select_stop(place.stop)
}

// Slots don't show single trips, so from there this zooms in.
fn App.jump_to_excluded(edit self, direction: Direction) {
  targets = @excluded_places()
  if @zoom is :slots {
    row = @nearest_left_out(direction) else {
      @notice = Target.excluded.absence
      return
    }

    @announce(:excluded, targets.count(place => place.row < row), targets.size)
    return @show_trip(row)
  }

  place =
    @choose(:excluded, targets, Place { row: @trip_index, stop: @stop }, direction) else return
  @trip_index = place.row
}

// Goes round the slots, beginning with the selected one, to the first trip that any left out.
fn App.nearest_left_out(self, direction: Direction) -> Size? {
  claim if result is some(row) { @route().trips[row].needs_more_than(@limits.allowance) }

  slots = @slots()
  for steps in 0..slots.size {
    for row in slots[(@slot_index + steps * direction.step).floor_mod(slots.size)].trips {
      if not @route().trips[row].is_usable(@limits.allowance) { return row }
    }
  }

  none
}

fn App.choose(
  edit self,
  target: Target,
  places: [Place],
  here: Place,
  direction: Direction,
) -> Place? {
  chosen = if direction is :forward {
    jumps.next(places, here)
  } else {
    jumps.previous(places, here)
  }

  found = chosen else {
    @notice = target.absence
    return none
  }

  @announce(target, found, places.size)
  places[found]
}

fn App.announce(edit self, target: Target, position: Size, count: Size) {
  @notice = "{target.title} {position + 1} of {count}"
}
