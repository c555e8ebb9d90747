import time
import ./balance { Counts }

// March 2026 begins on a Sunday.
fn trip_at(day: time.Day, minute: Int, ons: List<Size>, offs: List<Size>) -> Trip {
  departure = Departure { date: time.Date { year: 2026, month: 3, day }, time: 60 * minute }
  Trip.new(departure, List.filled_by(ons.size, stop => stop), Counts { ons, offs }, :neither)
}

fn carrying(on: Size, off: Size) -> Trip { trip_at(2, 0, [on, 0], [0, off]) }

fn tally_of_all(trips: [Trip], stop: Size, allowance: Allowance) -> Tally {
  tally(trips, List.filled_by(trips.size, at => Size(at)), stop, allowance)
}

test "trips are grouped by the kind of day and the hour in which they leave" {
  trips = [(1, 480), (2, 539), (2, 540), (6, 1500), (6, 480), (7, 480)].map(
    ((day, minute)) => trip_at(day, minute, [0], [0])
  )
  expect slots_of(trips, :hours) == [
    Slot { days: :weekdays, start: 8 * 3600, trips: [1, 4] },
    Slot { days: :weekdays, start: 9 * 3600, trips: [2] },
    Slot { days: :weekdays, start: 25 * 3600, trips: [3] },
    Slot { days: :saturdays, start: 8 * 3600, trips: [5] },
    Slot { days: :sundays, start: 8 * 3600, trips: [0] },
  ]
}

test "a departure has the trips of one minute on one kind of day, whatever their seconds or labels" {
  trips = [(2, 59, ""), (2, 60, "a"), (2, 60, "b"), (3, 119, ""), (3, 120, ""), (7, 60, "a")].map(
    ((day, seconds, label)) => {
      date = time.Date { year: 2026, month: 3, day }
      Trip.new(
        Departure { date, time: seconds, label },
        [0],
        Counts { ons: [0], offs: [0] },
        :neither,
      )
    }
  )
  expect slots_of(trips, :departures) == [
    Slot { days: :weekdays, start: 0, trips: [0] },
    Slot { days: :weekdays, start: 60, trips: [1, 2, 3] },
    Slot { days: :weekdays, start: 120, trips: [4] },
    Slot { days: :saturdays, start: 60, trips: [5] },
  ]
}

test "every trip is in exactly one hour, and one departure" (
  departures: List<(time.Day, u8)>,
  grouping: Grouping,
) {
  trips = departures.map(((day, step)) => trip_at(day, 10 * Int(step), [0], [0]))
  expect slots_of(trips, grouping).flat_map(slot => slot.trips).sorted()
    == List.filled_by(trips.size, at => Size(at))
}

test "an excluded trip is left out of the average, until the allowance covers it" {
  trips = [carrying(10, 10), carrying(21, 21), carrying(150, 50)]
  expect tally_of_all(trips, 0, 49) == Tally { trips: 2, people: 31 }
  expect tally_of_all(trips, 0, 49).load() == 16
  expect tally_of_all(trips, 0, 50) == Tally { trips: 3, people: 106, shift: 75 }
}

test "a trip that turns back early doesn't count as an empty bus on the rest of the route" {
  trips = [carrying(10, 10), trip_at(2, 0, [30, 0, 0], [0, 0, 30])]
  expect tally_of_all(trips, 0, 10).load() == 20 and tally_of_all(trips, 1, 10).load() == 30
  expect tally_of_all(trips, 2, 10).trips == 0
}

test "one trip's correction doesn't hide another's" {
  both = tally_of_all([carrying(22, 18), carrying(18, 22)], 0, 10)
  expect both == Tally { trips: 2, people: 40, shift: 4 } and both.percent_corrected() == 10
}

test "a load that was corrected to nothing rests wholly on corrections" {
  expect Tally.of(Load { people: 0, raw: -3 }).percent_corrected() == 100
}

test "the share that rests on corrections rounds up, and stops at 100" {
  shares = [(0, 0), (1, 1000), (10, 1000), (11, 1000), (1, 3), (991, 1000), (7, 7), (8, 7)].map(
    ((shift, people)) => Tally { trips: 1, people, shift }.percent_corrected()
  )
  expect shares == [0, 1, 1, 2, 34, 100, 100, 100]
}
