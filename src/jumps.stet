// Finds the places that the jump keys go to.

// Places are ordered as the landscape is read: along each row, and then down.
pub data Place { row: Size, stop: Size }
pub Place is Ordered

// A crowded stretch is one or more crowded legs in a row. Returns the fullest leg of each, or the
// first of them in a tie.
pub fn crowded_peaks(loads: [Size], crowded: Int) -> List<Size> {
  var peaks = List<Size>()
  for stop, load in loads {
    if load < crowded { continue }
    if stop == 0 or loads[stop - 1] < crowded {
      peaks.push(stop)
    } else if load > loads[peaks[peaks.size - 1]] {
      peaks[peaks.size - 1] = stop
    }
  }

  peaks
}

// Returns the position of the first target after `here`, going around from the last to the first.
pub fn next(targets: [Place], here: Place) -> Size? {
  if targets.is_empty() { none } else { targets.find_where(target => target > here) else 0 }
}

pub fn previous(targets: [Place], here: Place) -> Size? {
  if targets.is_empty() { return none }
  targets.find_last_where(target => target < here) else targets.size - 1
}

expect crowded_peaks([50, 70, 70, 49, 50, 0, 51, 52], 50) == [1, 4, 7]
expect crowded_peaks([], 50) == []

test "each crowded stretch has one peak, which is its highest load" (loads: List<u8>, crowded: u8) {
  peaks = crowded_peaks(loads.map(load => Size(load)), Int(crowded))
  stretches = loads.split_where(load => load < crowded).filter(stretch => not stretch.is_empty())
  expect peaks.is_sorted()
  expect peaks.map(stop => loads[stop]) == stretches.filter_map(stretch => stretch.max())
}
