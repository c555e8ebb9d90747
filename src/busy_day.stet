// Finds how full an hour or a departure is on a busy day, and the trip that shows it.
part proofs/busy_day

import ./trip { Allowance, Trip }
import ./typical

// At most 15% of the loads exceed this one, and more than 15% exceed any smaller one.
pub spec fn is_load_of(load: Int, loads: [Int]) -> Bool {
  100 * loads.count(other => other > load) <= 15 * loads.size
    and 100 * loads.count(other => other >= load) > 15 * loads.size
}

// The smallest load that at least 85% of these are at or under.
fn load_of(loads: [Int]) -> Int {
  require loads.size > 0
  claim loads.has(result) and is_load_of(result, loads)

  loads.sorted()[(85 * loads.size).ceil_div(100) - 1]
}

// Of the usable trips on this leg, `busy` is the first that carried their busy-day load.
pub spec fn is_trip_of(busy: Trip, trips: [Trip], stop: Size, allowance: Allowance) -> Bool {
  usable = typical.usable_on(trips, stop, allowance)
  loads = usable.map(one => one.corrected_load(stop))
  is_load_of(busy.corrected_load(stop), loads)
    and loads.find(busy.corrected_load(stop)) is some(first)
    and identical(usable[first], busy)
}

// Which of the trips at these positions carried the busy-day load from a stop. It's none if no
// usable one runs there.
pub fn find_trip(trips: [Trip], positions: [Size], stop: Size, allowance: Allowance) -> Size? {
  require positions.all(at => at < trips.size)
  claim if result is some(found) {
    found < trips.size and is_trip_of(trips[found], positions.map(at => trips[at]), stop, allowance)
  } else {
    typical.usable_on(positions.map(at => trips[at]), stop, allowance).size == 0
  }

  var usable = List<Size>(), loads = List<Int>()
  typical.each_usable_load(trips, positions, stop, allowance, (done, load) => {
    invariant every kept in usable { kept < trips.size }
    invariant {
      so_far = typical.usable_on(positions[..done].map(earlier => trips[earlier]), stop, allowance)
      identical(usable.map(kept => trips[kept]), so_far)
        and loads == so_far.map(one => one.corrected_load(stop))
    }

    usable.push(positions[done])
    loads.push(load.people)
  })

  if loads.is_empty() { return none }
  usable[loads.find(load_of(loads)) else panic("it's one of the loads")]
}

test "the fullest trip is passed over once there are 7, and the three fullest once there are 20" {
  expect [1, 6, 7, 19, 20, 21].map(size => load_of(List.filled_by(size, at => size - at)))
    == [1, 6, 6, 17, 17, 18]
}

expect load_of([0, 0, 9, 0, 0, 0, 0]) == 0
expect load_of([0, 9, 9, 0, 0, 0, 0]) == 9
