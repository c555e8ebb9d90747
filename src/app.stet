// What the analyst is looking at, and how she can change that. It knows nothing about the screen.
import ./route { Route }
import ./trip { Allowance, Trip }
import ./typical { Tally }

pub type CrowdedLoad = Int where it >= 1
pub data Limits { allowance: Allowance, crowded: CrowdedLoad }

pub table Direction | step: Int {
  forward           | 1
  back              | -1
}

pub type Action =
  | across(Direction)
  | down(rows: i32)
  | end_of_route(Direction)
  | end_of_rows(Direction)
  | day(Direction)
  | route(Direction)

// The cursor is on the leg that leaves `stop`, in one of the rows of the landscape.
pub type App {
  // The state is copied for each key, so the counts are shared.
  routes: List<Frozen<Route>>,
  pub readonly limits: Limits,
  pub readonly route_index: Size = 0,
  trip_index: Size = 0,
  pub readonly stop: Size = 0,
}

pub fn App.new(take routes: List<Route>, limits: Limits) -> App {
  require routes.size > 0

  var shared_routes = List<Frozen<Route>>()
  for one in take routes { shared_routes.push(Frozen.of(one)) }
  App { routes: shared_routes, limits }
}

pub fn App.route(self) -> read Route { @routes[@route_index].value }
pub fn App.route_count(self) -> Size { @routes.size }
pub fn App.trip(self) -> read Trip { @route().trips[@trip_index] }

pub fn App.row(self) -> Size { @trip_index }
pub fn App.row_count(self) -> Size { @route().trips.size }

pub fn App.is_excluded(self, row: Size) -> Bool {
  not @route().trips[row].is_usable(@limits.allowance)
}

// The load leaving a stop in one row, or none if there's nothing to show there.
pub fn App.cell(self, row: Size, stop: Size) -> Tally? {
  Tally.of(try @route().trips[row].load_leaving(stop))
}

pub fn App.act(edit self, action: Action) {
  match action {
    :across(direction) => @select_stop(@stop + direction.step)
    :down(rows) => @select_row(@row() + rows)
    :end_of_route(direction) => @select_stop(direction.step * @route().stops.size)
    :end_of_rows(direction) => @select_row(direction.step * @row_count())
    :day(direction) => @trip_index = @route().same_time_next_day(@trip_index, direction.step)
    :route(direction) => @switch_route(direction)
  }
}

// The cursor stops at the edges of the landscape.
fn App.select_stop(edit self, stop: Int) { @stop = stop.clamp(0, @route().stops.size - 1) }
fn App.select_row(edit self, row: Int) { @trip_index = row.clamp(0, @row_count() - 1) }

// Stays at about the same date and time, so that two routes can be compared.
fn App.switch_route(edit self, direction: Direction) {
  departure = @trip().departure
  @route_index = (@route_index + direction.step).floor_mod(@routes.size)
  @trip_index = @route().nearest_trip(departure.date, departure.time)
  @select_stop(@stop)
}
