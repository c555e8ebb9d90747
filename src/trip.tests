fn trip_of(stops: List<Size>, ons: List<Size>, offs: List<Size>, trust: Trust = :neither) -> Trip {
  date = time.Date { year: 2026, month: 3, day: 2 }
  Trip.new(Departure { date, time: 0 }, stops, Counts { ons, offs }, trust)
}

test "each load is kept beside the one that the raw counts give" {
  trip = trip_of([0, 1, 2], [8, 12, 0], [0, 12, 8])
  expect trip.loads.map(load => (load.people, load.raw, load.shift()))
    == [(10, 8, 2), (10, 8, 2), (0, 0, 0)]
}

test "a trip that needs exactly the allowed correction is usable" {
  trip = trip_of([0, 1], [55, 0], [0, 45])
  expect trip.percent_changed() == 10 and trip.is_usable(10) and not trip.is_usable(9)
}

test "a trip that needs a little more isn't, and its percentage shows that" {
  trip = trip_of([0, 1], [551, 0], [0, 450])
  expect trip.percent_changed() == 11 and not trip.is_usable(10)
}

test "an empty bus needs no allowance" { expect trip_of([0, 1], [0, 0], [0, 0]).is_usable(0) }

test "a short trip has loads only where it runs, including past a stop that it skips" {
  trip = trip_of([1, 2, 4], [5, 3, 0], [0, 1, 7])
  expect List.filled_by(6, stop => trip.load_leaving(stop)?.people) == [none, 5, 7, 7, none, none]
}

test "the largest counts don't overflow" {
  on = each(0, 1, max_people / 2, max_people - 1, max_people)
  trip = trip_of([0, 1], [on, 0], [0, max_people - on], each(Trust.all))
  expect trip.people_changed == (2 * on - max_people).abs() and trip.is_usable(100)
}

type RouteStop = Int where 0 <= it < 8

test "each load is what a passenger would count, on a trip with any gaps" (
  visits: Map<RouteStop, (u8, u8)>,
) {
  served = visits.entry_list().sorted_by(visit => visit.key)
  trip = trip_of(
    served.map(visit => Size(visit.key)),
    served.map(visit => Size(visit.value.0)),
    served.map(visit => Size(visit.value.1)),
  )

  var aboard = Load { people: 0, raw: 0 }, done = 0
  for stop in 0..8 {
    if visits.get(stop) is some((on, off)) {
      aboard.raw += Int(on) - Int(off)
      aboard.people += trip.corrected.ons[done] - trip.corrected.offs[done]
      done += 1
    }

    expect trip.load_leaving(stop) == if 0 < done < visits.size { aboard } else { none }
  }
}
