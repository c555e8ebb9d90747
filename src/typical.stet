// Averages a route's trips into typical hours.
import ./trip { Allowance, Departure, Load, Trip }

pub table Days | title: Str {
  weekdays     | "Mon-Fri"
  saturdays    | "Sat"
  sundays      | "Sun"
}

// `trips` has the positions of all the trips that leave in this hour, including excluded ones.
pub data Hour { days: Days, hour: Int, trips: List<Size> }

// The loads of some trips on one leg, added up. Shifts in opposite directions don't cancel.
pub data Tally { trips: Size = 0, people: Size = 0, shift: Size = 0 }

pub fn Tally.of(load: Load) -> Tally {
  claim result.trips == 1 and result.people == load.people
  claim result.shift == (load.people - load.raw).abs()

  Tally { trips: 1, people: load.people, shift: load.shift() }
}

// The average load, to the nearest person. A half rounds up.
pub fn Tally.load(self) -> Size {
  require @trips > 0
  claim -@trips < 2 * (result * @trips - @people) <= @trips

  (2 * @people + @trips) / (2 * @trips)
}

// How much of the load rests on corrections. It rounds up, so only an untouched load shows 0.
pub fn Tally.percent_corrected(self) -> Size {
  claim result <= 100 and (result == 0) == (@shift == 0)

  // It never understates the share, and overstates it by less than one point.
  claim if 0 < @shift <= @people { (result - 1) * @people < 100 * @shift <= result * @people }
  claim if @shift > @people { result == 100 }

  if @shift == 0 { 0 } else { (100 * @shift).ceil_div(max(@people, @shift)) }
}

fn days_of(departure: Departure) -> Days {
  match departure.date.weekday() {
    6 => :saturdays
    7 => :sundays
    else => :weekdays
  }
}

// A trip belongs to the hour in which it began.
pub spec fn begins_in(one: Trip, days: Days, hour: Int) -> Bool {
  weekday = one.departure.date.weekday()
  3600 * hour <= one.departure.time < 3600 * (hour + 1) and match days {
    :weekdays => weekday <= 5
    :saturdays => weekday == 6
    :sundays => weekday == 7
  }
}

pub spec fn trips_in(trips: [Trip], days: Days, hour: Int) -> [Trip] {
  trips.filter(one => begins_in(one, days, hour))
}

// The positions of the trips that begin in this hour, each once.
pub spec fn positions_in(trips: [Trip], days: Days, hour: Int) -> [Int] {
  claim every at in result { 0 <= at < trips.size and begins_in(trips[at], days, hour) }
  claim every at, one in trips {
    if begins_in(one, days, hour) { result.has(at) }
  }

  claim identical(result.map(at => trips[at]), trips_in(trips, days, hour))

  last = trips.last() else return []
  before = positions_in(trips[..trips.size - 1], days, hour)
  if begins_in(last, days, hour) { before + [trips.size - 1] } else { before }
}

// Each hour has all the trips that begin in it and no others, and no trip's hour is missing.
pub spec fn are_hours_of(hours: [Hour], trips: [Trip]) -> Bool {
  (every hour in hours {
    hour.trips.size > 0 and hour.trips == positions_in(trips, hour.days, hour.hour)
  }) and every one in trips { hours.any(hour => begins_in(one, hour.days, hour.hour)) }
}

// No hour comes twice, either.
pub spec fn are_in_order(hours: [Hour]) -> Bool {
  every at in 1..hours.size {
    (Int(hours[at - 1].days), hours[at - 1].hour) < (Int(hours[at].days), hours[at].hour)
  }
}

// The hours in which any trip leaves: weekdays first, and each kind of day from morning to night.
pub fn hours_of(trips: [Trip]) -> List<Hour> {
  claim are_hours_of(result, trips)
  claim are_in_order(result)

  var by_hour = Map<(Days, Int), List<Size>>()
  for at, one in trips {
    invariant every days: Days, hour: Int {
      if by_hour.get((days, hour)) is some(positions) {
        positions.size > 0 and positions == positions_in(trips[..at], days, hour)
      } else {
        positions_in(trips[..at], days, hour).size == 0
      }
    }

    invariant every done in trips[..at] {
      by_hour.has((days_of(done.departure), done.departure.time / 3600))
    }

    by_hour.get_or_insert((days_of(one.departure), one.departure.time / 3600), []).push(at)
  }

  var hours = by_hour.map((key, positions) => Hour { days: key.0, hour: key.1, trips: positions })
  hours.sort_by(hour => (Int(hour.days), hour.hour))
  hours
}

// `total` adds up each of these trips that's usable and runs on the leg, and no others.
pub spec fn is_tally_of(total: Tally, trips: [Trip], stop: Size, allowance: Allowance) -> Bool {
  averaged = trips.filter(one => not one.needs_more_than(allowance) and one.runs_from(stop))
  total.trips == averaged.size
    and total.people == averaged.sum(one => one.corrected_load(stop))
    and total.shift == averaged.sum(one => one.shift(stop))
}

// Adds up the loads leaving a stop, of the usable trips among those at these positions.
pub fn tally(trips: [Trip], positions: [Size], stop: Size, allowance: Allowance) -> Tally {
  require positions.all(at => at < trips.size)
  claim is_tally_of(result, positions.map(at => trips[at]), stop, allowance)

  var total = Tally {}
  for done, at in positions {
    invariant is_tally_of(total, positions[..done].map(earlier => trips[earlier]), stop, allowance)

    if not trips[at].is_usable(allowance) { continue }
    load = trips[at].load_leaving(stop) else continue
    total.trips += 1
    total.people += load.people
    total.shift += load.shift()
  }

  total
}
