// Reconciles one trip's counts with the smallest proportional correction.
//
// Scaling all the ons and all the offs to one total makes everyone get off, but may leave a
// negative load along the way. So the trip is cut into runs, at the points where that would happen,
// and each run is scaled by itself. The bus is empty between one run and the next.

// How many people got on and off at each of a trip's stops, in order.
pub data Counts { ons: List<Size>, offs: List<Size> } where ons.size == offs.size

pub fn balance(counted: Counts) -> Counts {
  // People get off before others get on. Pairing each stop's offs with the ons of the stop before
  // it lets a run end between the two.
  balanced = balance_pairs(Counts { ons: [0] + counted.ons, offs: counted.offs + [0] })
  Counts { ons: balanced.ons[1..], offs: balanced.offs[..counted.offs.size] }
}

// The number of people who were added to a count or taken from one.
pub fn correction(counted: Counts, corrected: Counts) -> Size {
  require counted.ons.size == corrected.ons.size

  var people: Size = 0
  for stop in 0..counted.ons.size {
    people += (corrected.ons[stop] - counted.ons[stop]).abs()
    people += (corrected.offs[stop] - counted.offs[stop]).abs()
  }

  people
}

fn balance_pairs(pairs: Counts) -> Counts {
  var ons = List<Size>(), offs = List<Size>()
  while ons.size < pairs.ons.size {
    start = ons.size
    end = start + first_run_size(pairs.ons[start..], pairs.offs[start..])
    total = agreed_total(pairs.ons[start..end].sum(), pairs.offs[start..end].sum())
    ons.append(scale(pairs.ons[start..end], total))
    offs.append(scale(pairs.offs[start..end], total))
  }

  Counts { ons, offs }
}

// The first run ends where the ratio of offs to ons so far is highest. No earlier point has a
// higher one, so once the run is scaled to a ratio of 1, the offs never get ahead of the ons.
fn first_run_size(ons: [Size], offs: [Size]) -> Size {
  var size: Size = 0, run_on = 0, run_off = 0, on = 0, off = 0
  for at in 0..ons.size {
    on += ons[at]
    off += offs[at]
    if off * run_on >= on * run_off { (size, run_on, run_off) = (at + 1, on, off) }
  }

  size
}

// The harmonic mean, which moves both totals by the same percentage. It's 0 if either of them is,
// since there's then nothing to scale up.
fn agreed_total(on: Size, off: Size) -> Size { share(2 * on, on + off, off) }

// Scales the counts so that they add up to `target`. It rounds the running total and not each
// count, so that rounding errors can't build up in the load.
fn scale(counts: [Size], target: Size) -> List<Size> {
  total = counts.sum()
  var scaled = List<Size>(), so_far: Size = 0, given: Size = 0
  for count in counts {
    so_far += count
    due = share(so_far, total, target)
    scaled.push(due - given)
    given = due
  }

  scaled
}

// `part / whole` of the target, to the nearest person.
fn share(part: Size, whole: Size, target: Size) -> Size {
  if whole == 0 { 0 } else { (2 * part * target + whole) / (2 * whole) }
}
