import ./survey { Survey }

test "the sample has consistent, corrected, excluded and crowded trips in both directions" {
  var counts = Survey.new()
  counts.add_csv(month())
  routes = counts.into_routes(:neither)
  expect routes.map(route => route.name()) == ["12 to Harbor", "12 to Heath Gate"]
  for route in routes {
    expect route.trips.size == 22 * 34 + 9 * 17
    expect route.trips.any(trip => trip.people_changed == 0)
    expect route.trips.any(trip => trip.people_changed > 0 and trip.is_usable(10))
    expect route.trips.any(trip => not trip.is_usable(10))
    expect route.trips.any(trip => trip.loads.any(load => load.people >= 50))
  }
}
