// Averages a route's trips into typical hours and timetabled departures.
import ./trip { Allowance, Departure, Load, Trip }

pub table Days | title: Str {
  weekdays     | "Mon-Fri"
  saturdays    | "Sat"
  sundays      | "Sun"
}

pub table Grouping | title: Str  | seconds: Int {
  hours            | "Hour"      | 3600
  departures       | "Departure" | 60
}

// An hour or a departure. `start` is its first second, and `trips` has the positions of all the
// trips that begin in it, including excluded ones.
pub data Slot { days: Days, start: Int, trips: List<Size> }

// The loads of some trips on one leg, added up. Shifts in opposite directions don't cancel.
pub data Tally { trips: Size = 0, people: Size = 0, shift: Size = 0 }

pub fn Tally.of(load: Load) -> Tally {
  claim result.trips == 1 and result.people == load.people
  claim result.shift == (load.people - load.raw).abs()

  Tally { trips: 1, people: load.people, shift: load.shift() }
}

// The average load, to the nearest person. A half rounds up.
pub fn Tally.load(self) -> Size {
  require @trips > 0
  claim -@trips < 2 * (result * @trips - @people) <= @trips

  (2 * @people + @trips) / (2 * @trips)
}

// How much of the load rests on corrections. It rounds up, so only an untouched load shows 0.
pub fn Tally.percent_corrected(self) -> Size {
  claim result <= 100 and (result == 0) == (@shift == 0)

  // It never understates the share, and overstates it by less than one point.
  claim if 0 < @shift <= @people { (result - 1) * @people < 100 * @shift <= result * @people }
  claim if @shift > @people { result == 100 }

  if @shift == 0 { 0 } else { (100 * @shift).ceil_div(max(@people, @shift)) }
}

fn days_of(departure: Departure) -> Days {
  match departure.date.weekday() {
    6 => :saturdays
    7 => :sundays
    else => :weekdays
  }
}

// The kind of day and the start of the slot that a trip belongs to.
fn slot_key(one: Trip, grouping: Grouping) -> (Days, Int) {
  (days_of(one.departure), one.departure.time - one.departure.time % grouping.seconds)
}

// A trip belongs to the hour in which it began, and to the departure for that minute.
pub spec fn begins_in(one: Trip, grouping: Grouping, days: Days, start: Int) -> Bool {
  is_at_that_time = match grouping {
    :hours => start % 3600 == 0 and start <= one.departure.time < start + 3600
    :departures => start % 60 == 0 and start <= one.departure.time < start + 60
  }

  weekday = one.departure.date.weekday()
  is_at_that_time and match days {
    :weekdays => weekday <= 5
    :saturdays => weekday == 6
    :sundays => weekday == 7
  }
}

pub spec fn trips_in(trips: [Trip], grouping: Grouping, days: Days, start: Int) -> [Trip] {
  trips.filter(one => begins_in(one, grouping, days, start))
}

// The positions of the trips that begin in this slot, each once.
pub spec fn positions_in(trips: [Trip], grouping: Grouping, days: Days, start: Int) -> [Int] {
  claim every at in result {
    0 <= at < trips.size and begins_in(trips[at], grouping, days, start)
  }

  claim every at, one in trips {
    if begins_in(one, grouping, days, start) { result.has(at) }
  }

  claim identical(result.map(at => trips[at]), trips_in(trips, grouping, days, start))

  last = trips.last() else return []
  before = positions_in(trips[..trips.size - 1], grouping, days, start)
  if begins_in(last, grouping, days, start) { before + [trips.size - 1] } else { before }
}

// Each slot has all the trips that begin in it and no others, and no trip's slot is missing.
pub spec fn are_slots_of(slots: [Slot], trips: [Trip], grouping: Grouping) -> Bool {
  (every slot in slots {
    slot.trips.size > 0 and slot.trips == positions_in(trips, grouping, slot.days, slot.start)
  })
    and every one in trips {
      slots.any(slot => begins_in(one, grouping, slot.days, slot.start))
    }
}

// No slot comes twice, either.
pub spec fn are_in_order(slots: [Slot]) -> Bool {
  every at in 1..slots.size {
    (Int(slots[at - 1].days), slots[at - 1].start) < (Int(slots[at].days), slots[at].start)
  }
}

// The slots in which any trip leaves: weekdays first, and each kind of day from morning to night.
pub fn slots_of(trips: [Trip], grouping: Grouping) -> List<Slot> {
  claim are_slots_of(result, trips, grouping)
  claim are_in_order(result)

  var by_slot = Map<(Days, Int), List<Size>>()
  for at, one in trips {
    invariant every days: Days, start: Int {
      if by_slot.get((days, start)) is some(positions) {
        positions.size > 0 and positions == positions_in(trips[..at], grouping, days, start)
      } else {
        positions_in(trips[..at], grouping, days, start).size == 0
      }
    }

    invariant every done in trips[..at] { by_slot.has(slot_key(done, grouping)) }

    by_slot.get_or_insert(slot_key(one, grouping), []).push(at)
  }

  var slots = by_slot.map((key, positions) => Slot { days: key.0, start: key.1, trips: positions })
  slots.sort_by(slot => (Int(slot.days), slot.start))
  slots
}

// How many of a slot's trips are usable and how many are excluded, wherever they run.
pub data TripCounts { usable: Size, excluded: Size }

pub fn count_trips(trips: [Trip], positions: [Size], allowance: Allowance) -> TripCounts {
  require positions.all(at => at < trips.size)
  claim result.excluded == positions.count(at => trips[at].needs_more_than(allowance))
  claim result.usable + result.excluded == positions.size

  excluded = positions.count(at => not trips[at].is_usable(allowance))
  TripCounts { usable: positions.size - excluded, excluded }
}

// The trips that are usable and run on this leg.
pub spec fn usable_on(trips: [Trip], stop: Size, allowance: Allowance) -> [Trip] {
  trips.filter(one => not one.needs_more_than(allowance) and one.runs_from(stop))
}

// Visits each usable trip at these positions that runs on the leg from a stop, with its index in
// `positions` and its load there. It makes no list, since a jump works out every cell of a route.
pub fn each_usable_load(
  trips: [Trip],
  positions: [Size],
  stop: Size,
  allowance: Allowance,
  visit: fn(Int, Load),
) {
  for index, at in positions {
    if not trips[at].is_usable(allowance) { continue }
    visit(index, trips[at].load_leaving(stop) else continue)
  }
}

// `total` adds up each of these trips that's usable and runs on the leg, and no others.
pub spec fn is_tally_of(total: Tally, trips: [Trip], stop: Size, allowance: Allowance) -> Bool {
  averaged = usable_on(trips, stop, allowance)
  total.trips == averaged.size
    and total.people == averaged.sum(one => one.corrected_load(stop))
    and total.shift == averaged.sum(one => one.shift(stop))
}

// Adds up the loads leaving a stop, of the usable trips among those at these positions.
pub fn tally(trips: [Trip], positions: [Size], stop: Size, allowance: Allowance) -> Tally {
  require positions.all(at => at < trips.size)
  claim is_tally_of(result, positions.map(at => trips[at]), stop, allowance)

  var total = Tally {}
  each_usable_load(trips, positions, stop, allowance, (done, load) => {
    invariant is_tally_of(total, positions[..done].map(earlier => trips[earlier]), stop, allowance)

    total.trips += 1
    total.people += load.people
    total.shift += load.shift()
  })

  total
}
