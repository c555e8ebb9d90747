// What the analyst is looking at, and how she can change that. It knows nothing about the screen.
import ./route { Route }
import ./trip { Allowance }

pub type CrowdedLoad = Int where it >= 1
pub data Limits { allowance: Allowance, crowded: CrowdedLoad }

pub type App {
  // The state is copied for each key, so the counts are shared.
  routes: List<Frozen<Route>>,
  pub readonly route_index: Size = 0,
  pub readonly limits: Limits,
}

pub fn App.new(take routes: List<Route>, limits: Limits) -> App {
  require routes.size > 0

  var shared_routes = List<Frozen<Route>>()
  for one in take routes { shared_routes.push(Frozen.of(one)) }
  App { routes: shared_routes, limits }
}

pub fn App.route(self) -> read Route { @routes[@route_index].value }
pub fn App.route_count(self) -> Size { @routes.size }
