// What the analyst is looking at, and how she can change that. It knows nothing about the screen.
part app/cursor, app/figures, app/jumping

import ./busy_day
import ./crowding { Crowding }
import ./jumps { Place }
import ./limits { Limits }
import ./route { Route }
import ./trip { Trip }
import ./typical { Grouping, Slot, Tally, TripCounts }

pub table Direction | step: Int {
  forward           | 1
  back              | -1
}

// The slots are hours or departures.
pub type Zoom = slots | trips | one_trip

// What the landscape's figures and colors stand for.
pub type Measure = loads | corrections

// The load that stands for all of a slot's trips.
pub table Statistic | title: Str {
  average           | "Average"
  busy_day          | "Busy day"
}

pub table Target | title: Str        | absence: Str {
  crowded        | "Crowded stretch" | "Nothing here is crowded"
  excluded       | "Excluded trip"   | "No trip on this route is excluded"
}

pub type Action =
  | across(Direction)
  | down(rows: i32)
  | end_of_route(Direction)
  | end_of_rows(Direction)
  | day(Direction)
  | route(Direction)
  | zoom_in
  | zoom_out
  | jump(Target, Direction)
  | switch_grouping
  | switch_statistic
  | switch_measure
  | allow(Direction)

// Which route a trip belongs to, and its position among that route's trips.
type TripId { route: Size, position: Size }

// The cursor is on the leg that leaves `stop`, in one of the rows of the landscape.
pub type App {
  // The state is copied for each key, so the counts are shared.
  routes: List<Frozen<Route>>,
  pub readonly limits: Limits,
  pub readonly route_index: Size = 0,
  pub readonly zoom: Zoom = :trips,
  pub readonly grouping: Grouping = :hours,
  pub readonly statistic: Statistic = :average,
  pub readonly measure: Measure = :loads,
  // The selected trip, which only `select_trip` sets. It's remembered while she looks at slots,
  // even another route's, so that zooming back in can return to it.
  last_trip: TripId = TripId { route: 0, position: 0 },
  slot_index: Size = 0,
  pub readonly stop: Size = 0,
  // What the last action found. The next one clears it.
  pub readonly notice: Text = "",
  pub is_showing_help: Bool = false,
}
  claim @route_index < @routes.size
  claim @zoom is :slots or @last_trip.route == @route_index

pub fn App.new(take routes: List<Route>, limits: Limits) -> App {
  require routes.size > 0
  claim result.limits == limits and result.routes.size == (old routes).size
  claim every at, kept in result.routes { identical(kept.value, (old routes)[at]) }

  var shared_routes = List<Frozen<Route>>()
  for one in take routes { shared_routes.push(Frozen.of(one)) }
  App { routes: shared_routes, limits }
}

pub fn App.route(self) -> read Route { @routes[@route_index].value }
pub fn App.route_count(self) -> Size { @routes.size }
pub fn App.slots(self) -> [Slot] { @route().slots(@grouping) }
pub fn App.slot(self) -> read Slot { @slots()[@slot_index] }

// Among slots no trip is selected, and the last one may be another route's.
pub fn App.trip(self) -> read Trip {
  require @zoom is not :slots

  @route().trips[@last_trip.position]
}

pub fn App.row(self) -> Size {
  if @zoom is :slots { @slot_index } else { @last_trip.position }
}

pub fn App.row_count(self) -> Size {
  claim never panics

  if @zoom is :slots { @slots().size } else { @route().trips.size }
}

pub fn App.act(edit self, action: Action) {
  // Looking never changes the counts, and only the keys for it change the allowance.
  claim identical(@routes, old @routes)
  claim action is :allow(_) or @limits == old @limits

  // No key selects a trip that she can't see.
  claim if @zoom is :slots { @last_trip == old @last_trip }

  // A single trip has no statistic to switch. So there `b` is like a key that has no action, which
  // doesn't even clear the notice.
  if action is :switch_statistic and @zoom is not :slots { return }

  @notice.clear()
  match action {
    // One trip's stops run down the screen, so the trips are to the left and right.
    :across(direction) if @zoom is :one_trip => @select_row(@row() + direction.step)
    :down(rows) if @zoom is :one_trip => @select_stop(@stop + rows)
    :end_of_rows(direction) if @zoom is :one_trip => @act(:end_of_route(direction))
    :across(direction) => @select_stop(@stop + direction.step)
    :down(rows) => @select_row(@row() + rows)
    :end_of_route(direction) => @select_stop(direction.step * @route().stops.size)
    :end_of_rows(direction) => @select_row(direction.step * @row_count())
    :day(direction) => @switch_day(direction)
    :route(direction) => @switch_route(direction)
    :zoom_in => @zoom_in()
    :zoom_out => @zoom_out()
    :jump(:crowded, direction) => @jump_to_crowded(direction)
    :jump(:excluded, direction) => @jump_to_excluded(direction)
    :switch_grouping => @switch_grouping()
    :switch_statistic => @statistic = if @statistic is :average { :busy_day } else { :average }
    :switch_measure => @measure = if @measure is :loads { :corrections } else { :loads }
    :allow(direction) => @limits.allowance = (@limits.allowance + direction.step).clamp(0, 100)
  }
}
