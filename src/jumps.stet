// Finds the places that the jump keys go to.

// Places are ordered as the landscape is read: along each row, and then down.
pub data Place { row: Size, stop: Size }
pub Place is Ordered

// A crowded stretch is one or more crowded legs in a row.
pub spec fn is_one_stretch(loads: [Size], crowded: Int, first: Int, last: Int) -> Bool {
  0 <= first <= last < loads.size and every stop in first..=last { loads[stop] >= crowded }
}

// A stretch's peak is its fullest leg, or the first of them in a tie.
pub spec fn is_peak(loads: [Size], crowded: Int, stop: Int) -> Bool {
  0 <= stop < loads.size and loads[stop] >= crowded and every other, load in loads {
    (other >= stop or load < loads[stop] or not is_one_stretch(loads, crowded, other, stop))
      and (load <= loads[stop] or not is_one_stretch(loads, crowded, stop, other))
  }
}

fn crowded_peaks(loads: [Size], crowded: Int) -> List<Size> {
  claim every at in 1..result.size { result[at - 1] < result[at] }
  claim every peak in result { is_peak(loads, crowded, peak) }
  claim every stop in 0..loads.size {
    if is_peak(loads, crowded, stop) { result.has(stop) }
  }

  // No crowded leg is missed.
  claim every stop, load in loads {
    load < crowded or any peak in result {
      is_one_stretch(loads, crowded, min(stop, peak), max(stop, peak))
    }
  }

  var peaks = List<Size>()
  for stop, load in loads {
    invariant every at in 1..peaks.size { peaks[at - 1] < peaks[at] }
    invariant every peak in peaks { is_peak(loads[..stop], crowded, peak) }
    invariant stop == 0
      or loads[stop - 1] < crowded
      or (peaks.size > 0 and is_one_stretch(loads, crowded, peaks[peaks.size - 1], stop - 1))

    if load < crowded { continue }
    if stop == 0 or loads[stop - 1] < crowded {
      peaks.push(stop)
    } else if load > loads[peaks[peaks.size - 1]] {
      peaks[peaks.size - 1] = stop
    }
  }

  peaks
}

pub spec fn has_peaks(places: [Place], row: Int, loads: [Size], crowded: Int) -> Bool {
  every stop in 0..loads.size {
    if is_peak(loads, crowded, stop) {
      any place in places { place.row == row and place.stop == stop }
    }
  }
}

// Adds a place for each crowded stretch in one row.
pub fn add_peaks(edit places: List<Place>, row: Size, loads: [Size], crowded: Int) {
  claim (old places).is_prefix_of(places) and has_peaks(places, row, loads, crowded)

  places.append(crowded_peaks(loads, crowded).map(stop => Place { row, stop }))
}

// Returns the position of the first target after `here`, going around from the last to the first.
pub fn next(targets: [Place], here: Place) -> Size? {
  claim (result is none) == targets.is_empty()
  claim if result is some(found) {
    targets[..found].all(target => target <= here)
      and (targets[found] > here or (found == 0 and targets.all(target => target <= here)))
  }

  if targets.is_empty() { none } else { targets.find_where(target => target > here) else 0 }
}

pub fn previous(targets: [Place], here: Place) -> Size? {
  claim (result is none) == targets.is_empty()
  claim if result is some(found) {
    targets[found + 1..].all(target => target >= here)
      and (targets[found] < here
        or (found == targets.size - 1 and targets.all(target => target >= here)))
  }

  if targets.is_empty() { return none }
  targets.find_last_where(target => target < here) else targets.size - 1
}

expect crowded_peaks([50, 70, 70, 49, 50, 0, 51, 52], 50) == [1, 4, 7]
expect crowded_peaks([], 50) == []

test "each crowded stretch has one peak, which is its highest load" (loads: List<u8>, crowded: u8) {
  peaks = crowded_peaks(loads.map(load => Size(load)), Int(crowded))
  stretches = loads.split_where(load => load < crowded).filter(stretch => not stretch.is_empty())
  expect peaks.is_sorted()
  expect peaks.map(stop => loads[stop]) == stretches.filter_map(stretch => stretch.max())
}
