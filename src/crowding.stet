// Counts how often the trips of an hour or a departure were crowded.
import ./limits { Limits }
import ./trip { Trip }
import ./typical

// `crowded` of the `usable` trips were crowded.
pub data Crowding { crowded: Size = 0, usable: Size = 0 }

pub spec fn is_on_leg(counts: Crowding, trips: [Trip], stop: Size, limits: Limits) -> Bool {
  usable = typical.usable_on(trips, stop, limits.allowance)
  counts.usable == usable.size
    and counts.crowded == usable.count(one => one.corrected_load(stop) >= limits.crowded)
}

// Counts the usable trips at these positions that run on the leg from a stop.
pub fn on_leg(trips: [Trip], positions: [Size], stop: Size, limits: Limits) -> Crowding {
  require positions.all(at => at < trips.size)
  claim is_on_leg(result, positions.map(at => trips[at]), stop, limits)

  var counts = Crowding {}
  typical.each_usable_load(trips, positions, stop, limits.allowance, (done, load) => {
    invariant is_on_leg(counts, positions[..done].map(earlier => trips[earlier]), stop, limits)

    counts.usable += 1
    if load.people >= limits.crowded { counts.crowded += 1 }
  })

  counts
}

pub spec fn is_anywhere(counts: Crowding, trips: [Trip], limits: Limits) -> Bool {
  usable = trips.filter(one => not one.needs_more_than(limits.allowance))
  counts.usable == usable.size
    and counts.crowded == usable.count(one => one.loads.any(load => load.people >= limits.crowded))
}

// Counts all the usable trips at these positions, wherever they run.
pub fn anywhere(trips: [Trip], positions: [Size], limits: Limits) -> Crowding {
  require positions.all(at => at < trips.size)
  claim is_anywhere(result, positions.map(at => trips[at]), limits)

  var counts = Crowding {}
  for done, at in positions {
    invariant is_anywhere(counts, positions[..done].map(earlier => trips[earlier]), limits)

    if not trips[at].is_usable(limits.allowance) { continue }
    counts.usable += 1
    if trips[at].loads.any(load => load.people >= limits.crowded) { counts.crowded += 1 }
  }

  counts
}
