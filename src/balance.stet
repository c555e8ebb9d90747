// Reconciles one trip's counts with the smallest proportional correction.
//
// Scaling all the ons and all the offs to one total makes everyone get off, but may leave a
// negative load along the way. So the trip is cut into parts, at the points where that would
// happen, and each part is scaled by itself. The bus is empty between one part and the next.
part proofs/balance

// How many people got on and off at each of a trip's stops, in order.
pub data Counts { ons: List<Size>, offs: List<Size> } where ons.size == offs.size

// The counts that are taken to be right. If neither is, the ons and the offs share the correction.
pub type Trust = neither | ons

// Nobody gets off who wasn't on the bus when it arrived, and everyone who boards gets off.
pub spec fn is_consistent(trip: Counts) -> Bool {
  trip.ons.sum() == trip.offs.sum()
    and every stop in 0..trip.ons.size { trip.offs[..stop + 1].sum() <= trip.ons[..stop].sum() }
}

pub spec fn keeps_zeros(counted: [Size], corrected: [Size]) -> Bool {
  counted.size == corrected.size and every at, count in counted { count > 0 or corrected[at] == 0 }
}

// The sum of the differences between two lists, item by item.
pub spec fn distance(a: [Size], b: [Size]) -> Int {
  claim result >= 0

  if a.size == 0 or b.size == 0 { return 0 }
  distance(a[..a.size - 1], b[..b.size - 1]) + (a[a.size - 1] - b[b.size - 1]).abs()
}

pub spec fn people_changed(counted: Counts, corrected: Counts) -> Int {
  distance(counted.ons, corrected.ons) + distance(counted.offs, corrected.offs)
}

// Each count is less than one person away from its exact share of the new total.
pub spec fn keeps_shares(counted: [Size], corrected: [Size]) -> Bool {
  keeps_zeros(counted, corrected) and every at, count in counted {
    count == 0 or (corrected[at] * counted.sum() - count * corrected.sum()).abs() < counted.sum()
  }
}

// Taking some percentage off the larger total, and adding the same percentage to the smaller, makes
// them meet at 2 * on * off / (on + off). This is that, to the nearest person.
pub spec fn is_meeting_point(total: Int, on: Int, off: Int) -> Bool {
  2 * (total * (on + off) - 2 * on * off).abs() <= on + off
}

// Trusted ons keep their total, unless there are no offs to scale up to it.
pub spec fn is_agreed_total(total: Int, on: Int, off: Int, trust: Trust) -> Bool {
  match trust {
    :neither => is_meeting_point(total, on, off)
    :ons => if off > 0 { total == on } else { total == 0 }
  }
}

pub spec fn is_one_scaling(
  ons: [Size],
  offs: [Size],
  new_ons: [Size],
  new_offs: [Size],
  trust: Trust,
) -> Bool {
  opaque
  new_ons.sum() == new_offs.sum()
    and is_agreed_total(new_ons.sum(), ons.sum(), offs.sum(), trust)
    and keeps_shares(ons, new_ons)
    and keeps_shares(offs, new_offs)
}

// Scaling `from..to` as one would leave a negative load at `cut`, before rounding, since a larger
// share of its offs than of its ons come before there.
pub spec fn needs_cut(ons: [Size], offs: [Size], from: Int, cut: Int, to: Int) -> Bool {
  opaque
  0 <= from < cut < to <= ons.size == offs.size
    and offs[from..cut].sum() * ons[from..to].sum() > ons[from..cut].sum() * offs[from..to].sum()
}

// The points between a trip's parts, including its start and its end.
pub spec data Cuts { at: List<Int> }

// Each part is scaled by itself. Every cut is needed: without it there'd be a negative load there,
// whether the whole trip were scaled as one, or just the two parts beside it.
pub spec fn is_scaled_in_parts(
  ons: [Size],
  offs: [Size],
  new_ons: [Size],
  new_offs: [Size],
  cuts: [Int],
  trust: Trust,
) -> Bool {
  ons.size == offs.size >= new_ons.size == new_offs.size
    and cuts.first() == 0
    and cuts.last() == new_ons.size
    and (every part in 1..cuts.size {
      (from, to) = (cuts[part - 1], cuts[part])
      0 <= from < to <= new_ons.size
        and is_one_scaling(
          ons[from..to],
          offs[from..to],
          new_ons[from..to],
          new_offs[from..to],
          trust,
        )
    })
    and every cut in 1..cuts.size - 1 {
      needs_cut(ons, offs, 0, cuts[cut], ons.size)
        and needs_cut(ons, offs, cuts[cut - 1], cuts[cut], cuts[cut + 1])
    }
}

// A cut falls between a stop's offs and its ons, so the ons are set back by one stop here.
pub spec fn is_proportional(counted: Counts, corrected: Counts, trust: Trust) -> Bool {
  any cuts: Cuts {
    is_scaled_in_parts(
      [0] + counted.ons,
      counted.offs + [0],
      [0] + corrected.ons,
      corrected.offs + [0],
      cuts.at,
      trust,
    )
  }
}

// Each stop's ons are as counted, unless nobody was counted off at any later stop.
pub spec fn keeps_ons(counted: Counts, corrected: Counts) -> Bool {
  counted.ons.size == corrected.ons.size and every stop, on in counted.ons {
    corrected.ons[stop] == if counted.offs[stop + 1..].sum() > 0 { on } else { 0 }
  }
}

pub fn balance(counted: Counts, trust: Trust) -> Counts {
  claim result.ons.size == counted.ons.size
  claim is_consistent(result)
  claim is_proportional(counted, result, trust)
  claim if trust is :ons { keeps_ons(counted, result) }
  claim if is_consistent(counted) { result == counted }
  claim people_changed(counted, result) <= counted.ons.sum() + counted.offs.sum()

  // Nobody is made up at a stop where nobody was counted.
  claim keeps_zeros(counted.ons, result.ons) and keeps_zeros(counted.offs, result.offs)

  // There's no way to make the trip consistent that changes fewer people.
  claim every other: Counts {
    if other.ons.size == counted.ons.size and is_consistent(other) {
      people_changed(counted, result) <= people_changed(counted, other)
    }
  }

  // People get off before others get on. Pairing each stop's offs with the ons of the stop before
  // it lets a part end between the two.
  pairs = Counts { ons: [0] + counted.ons, offs: counted.offs + [0] }
  balanced = balance_pairs(pairs, trust)
  corrected = Counts { ons: balanced.ons[1..], offs: balanced.offs[..counted.offs.size] }
  prove people_changed(pairs, balanced) <= pairs.ons.sum() + pairs.offs.sum()
  proof ends_are_empty(pairs, balanced)
  proof pairing_keeps_consistency(corrected)
  proof pairing_keeps_distance(counted, corrected)
  prove every other: Counts {
    if other.ons.size == counted.ons.size and is_consistent(other) {
      people_changed(counted, corrected) <= people_changed(counted, other)
    }
  } by {
    none_is_closer(
      pairs.ons,
      pairs.offs,
      [0] + other.ons,
      other.offs + [0],
      people_changed(pairs, balanced),
    )
  }

  prove if is_consistent(counted) { corrected == counted } by {
    prove people_changed(counted, counted) == 0
    same_at_no_distance(counted.ons, corrected.ons)
    same_at_no_distance(counted.offs, corrected.offs)
  }

  corrected
}

// Trusting the ons never changes the size of a trip's correction, so the same trips are excluded.
pub proof fn trust_keeps_correction(counted: Counts) {
  claim if balance(counted, :ons) returns trusted and balance(counted, :neither) returns usual {
    people_changed(counted, trusted) == people_changed(counted, usual)
  }
}

// The number of people who were added to a count or taken from one.
pub fn correction(counted: Counts, corrected: Counts) -> Size {
  require counted.ons.size == corrected.ons.size
  claim result == people_changed(counted, corrected)

  var people: Size = 0
  for stop in 0..counted.ons.size {
    invariant people
      == distance(counted.ons[..stop], corrected.ons[..stop])
        + distance(counted.offs[..stop], corrected.offs[..stop])

    people += (corrected.ons[stop] - counted.ons[stop]).abs()
    people += (corrected.offs[stop] - counted.offs[stop]).abs()
  }

  people
}

fn balance_pairs(pairs: Counts, trust: Trust) -> Counts {
  claim result.ons.size == pairs.ons.size
  claim is_balanced(result.ons, result.offs)
  claim keeps_zeros(pairs.ons, result.ons) and keeps_zeros(pairs.offs, result.offs)
  claim if trust is :ons { keeps_paired_ons(pairs.ons, pairs.offs, result.ons) }
  claim any turn in 0..=pairs.ons.size {
    people_changed(pairs, result) == unavoidable(pairs.ons, pairs.offs, turn)
  }

  claim any cuts: Cuts {
    is_scaled_in_parts(pairs.ons, pairs.offs, result.ons, result.offs, cuts.at, trust)
  }

  var ons = List<Size>(), offs = List<Size>()
  spec var cuts = Cuts { at: [0] }

  // The parts before this point have too many offs, and those after it have too many ons.
  spec var turn = 0
  while ons.size < pairs.ons.size {
    invariant 0 <= turn <= ons.size <= pairs.ons.size and offs.size == ons.size
    invariant distance(pairs.ons[..ons.size], ons) + distance(pairs.offs[..ons.size], offs)
      == unavoidable(pairs.ons[..ons.size], pairs.offs[..ons.size], turn)

    // Once a part has had too many ons, no later one can have too many offs.
    invariant turn == ons.size or is_never_overdrawn(pairs.ons[ons.size..], pairs.offs[ons.size..])
    invariant is_scaled_in_parts(pairs.ons, pairs.offs, ons, offs, cuts.at, trust)
    invariant if trust is :ons { keeps_paired_ons(pairs.ons, pairs.offs, ons) }

    // Each part ends at the last point with the highest ratio, so the cut after it is needed
    // wherever the next part ends.
    invariant last_cut_is_needed(pairs.ons, pairs.offs, cuts.at)

    start = ons.size
    end = start + first_part_size(pairs.ons[start..], pairs.offs[start..])
    part = balance_part(pairs.ons[start..end], pairs.offs[start..end], trust)
    proof join_balanced(ons, offs, part.ons, part.offs)
    proof distance_joins(pairs.ons[..start], pairs.ons[start..end], ons, part.ons)
    proof distance_joins(pairs.offs[..start], pairs.offs[start..end], offs, part.offs)
    prove pairs.ons[..start] + pairs.ons[start..end] == pairs.ons[..end]
    prove pairs.offs[..start] + pairs.offs[start..end] == pairs.offs[..end]
    spec has_extra_offs = pairs.offs[start..end].sum() > pairs.ons[start..end].sum()
    prove if has_extra_offs { turn == start }
    spec turn = if has_extra_offs { end } else { turn }
    proof next_cut_is_needed(pairs.ons, pairs.offs, cuts.at, end)
    proof add_part(pairs.ons, pairs.offs, ons, offs, part.ons, part.offs, cuts.at, trust)
    prove if trust is :ons { keeps_paired_ons(pairs.ons, pairs.offs, ons + part.ons) } by {
      add_trusted_ons(pairs.ons, pairs.offs, ons, part.ons)
    }

    spec cuts = Cuts { at: cuts.at + [end] }
    ons.append(part.ons)
    offs.append(part.offs)
  }

  Counts { ons, offs }
}

// The first part ends where the ratio of offs to ons so far is highest. No earlier point has a
// higher one, so once the part is scaled to a ratio of 1, the offs never get ahead of the ons.
fn first_part_size(ons: [Size], offs: [Size]) -> Size {
  require ons.size == offs.size > 0
  claim 0 < result <= ons.size
  claim is_part(ons[..result], offs[..result])
  claim if offs[..result].sum() <= ons[..result].sum() {
    is_never_overdrawn(ons[result..], offs[result..])
  }

  claim ratios_fall_after(ons, offs, result, ons.size)
  claim offs[..result].sum() > 0 or result == ons.size

  var size: Size = 0, part_on: Size = 0, part_off: Size = 0, on: Size = 0, off: Size = 0
  for at in 0..ons.size {
    invariant size <= at and (at == 0 or size > 0)
    invariant on == ons[..at].sum() and off == offs[..at].sum()
    invariant part_on == ons[..size].sum() and part_off == offs[..size].sum()
    invariant part_on + part_off > 0 or on + off == 0

    // The part so far has the highest ratio yet.
    invariant ratios_are_within(ons, offs, at, part_on, part_off)
    invariant ratios_fall_after(ons, offs, size, at)

    on += ons[at]
    off += offs[at]
    if off * part_on >= on * part_off { (size, part_on, part_off) = (at + 1, on, off) }
  }

  proof rest_after_part(ons, offs, size)
  size
}

fn balance_part(ons: [Size], offs: [Size], trust: Trust) -> Counts {
  require ons.size == offs.size
  proved require is_part(ons, offs)
  claim result.ons.size == ons.size
  claim is_balanced(result.ons, result.offs)
  claim keeps_zeros(ons, result.ons) and keeps_zeros(offs, result.offs)
  claim distance(ons, result.ons) + distance(offs, result.offs) == (ons.sum() - offs.sum()).abs()
  claim is_one_scaling(ons, offs, result.ons, result.offs, trust)
  claim if trust is :ons and offs.sum() > 0 { result.ons == ons }

  total = agreed_total(ons.sum(), offs.sum(), trust)
  part = Counts { ons: scale(ons, total), offs: scale(offs, total) }
  prove every end in 0..=ons.size { part.offs[..end].sum() <= part.ons[..end].sum() } by {
    portion_keeps_order(offs[..end].sum(), offs.sum(), ons[..end].sum(), ons.sum(), total)
  }

  part
}

// The total that a part's ons and offs are scaled to. It's 0 if either of them is, even if the ons
// are trusted, since there's then nothing to scale up.
fn agreed_total(on: Size, off: Size, trust: Trust) -> Size {
  claim min(on, off) <= result <= max(on, off)
  claim if on == 0 or off == 0 { result == 0 }
  claim is_agreed_total(result, on, off, trust)

  match trust {
    // The harmonic mean moves both totals by the same percentage.
    :neither => share(2 * on, on + off, off)
    :ons => if off == 0 { 0 } else { on }
  }
}

// Scales the counts so that they add up to `target`. It rounds the running total and not each
// count, so that rounding errors can't build up in the load.
fn scale(counts: [Size], target: Size) -> List<Size> {
  proved require counts.sum() > 0 or target == 0
  claim result.size == counts.size and result.sum() == target
  claim every end in 0..=counts.size {
    result[..end].sum() == portion(counts[..end].sum(), counts.sum(), target)
  }

  claim keeps_zeros(counts, result)
  claim distance(counts, result) == (target - counts.sum()).abs()

  // Each count ends up less than one person away from its exact share.
  claim every at, count in counts {
    count == 0 or (result[at] * counts.sum() - count * target).abs() < counts.sum()
  }

  total: Size = counts.sum()
  var scaled = List<Size>(), so_far: Size = 0, given: Size = 0
  for at, count in counts {
    invariant scaled.size == at and so_far == counts[..at].sum()
    invariant given == scaled.sum() == portion(so_far, total, target)
    invariant every end in 0..=at {
      scaled[..end].sum() == portion(counts[..end].sum(), total, target)
    }

    invariant keeps_zeros(counts[..at], scaled)
    invariant distance(counts[..at], scaled)
      == if target >= total { given - so_far } else { so_far - given }
    invariant every done in 0..at {
      counts[done] == 0 or (scaled[done] * total - counts[done] * target).abs() < total
    }

    proof portion_steps(so_far, count, total, target)
    so_far += count
    due = share(so_far, total, target)
    scaled.push(due - given)
    given = due
  }

  scaled
}

// `numerator / denominator` of the target, to the nearest person.
fn share(numerator: Size, denominator: Size, target: Size) -> Size {
  claim result == portion(numerator, denominator, target)

  if denominator == 0 { 0 } else { (2 * numerator * target + denominator) / (2 * denominator) }
}
