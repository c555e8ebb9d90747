// The terms and lemmas that prove `balance`. Apart from the lemmas about pairing, `ons` and `offs`
// are pairs, in which the ons at an index happen before the offs at that index.
part of balance

spec fn is_never_overdrawn(ons: [Size], offs: [Size]) -> Bool {
  ons.size == offs.size and every end in 0..=ons.size { offs[..end].sum() <= ons[..end].sum() }
}

spec fn is_balanced(ons: [Size], offs: [Size]) -> Bool {
  is_never_overdrawn(ons, offs) and ons.sum() == offs.sum()
}

// Up to `limit`, the ratio of offs to ons so far is never above `off / on`.
spec fn ratios_are_within(ons: [Size], offs: [Size], limit: Int, on: Int, off: Int) -> Bool {
  limit <= ons.size == offs.size
    and every end in 0..=limit { offs[..end].sum() * on <= ons[..end].sum() * off }
}

spec fn is_part(ons: [Size], offs: [Size]) -> Bool {
  ratios_are_within(ons, offs, ons.size, ons.sum(), offs.sum())
}

// After `size`, and up to `limit`, the ratio of offs to ons so far is lower than it was there.
spec fn ratios_fall_after(ons: [Size], offs: [Size], size: Int, limit: Int) -> Bool {
  0 <= size <= limit <= ons.size == offs.size and every end in size + 1..=limit {
    offs[..end].sum() * ons[..size].sum() < ons[..end].sum() * offs[..size].sum()
  }
}

// The last cut so far is needed, wherever the next part ends.
spec fn last_cut_is_needed(ons: [Size], offs: [Size], cuts: [Int]) -> Bool {
  cuts.size < 2 or every to in cuts[cuts.size - 1] + 1..=ons.size {
    needs_cut(ons, offs, 0, cuts[cuts.size - 1], to)
      and needs_cut(ons, offs, cuts[cuts.size - 2], cuts[cuts.size - 1], to)
  }
}

// The extra offs before `turn`, and the extra ons after it. Any correction has to undo both.
spec fn unavoidable(ons: [Size], offs: [Size], turn: Int) -> Int {
  if not 0 <= turn <= ons.size == offs.size { return 0 }
  offs[..turn].sum() - ons[..turn].sum() + ons[turn..].sum() - offs[turn..].sum()
}

// The ons so far are as counted if any offs come after them, and are otherwise 0.
spec fn keeps_paired_ons(ons: [Size], offs: [Size], new_ons: [Size]) -> Bool {
  new_ons.size <= ons.size == offs.size and every at, on in new_ons {
    on == if offs[at..].sum() > 0 { ons[at] } else { 0 }
  }
}

spec fn portion(numerator: Int, denominator: Int, target: Int) -> Int {
  if denominator <= 0 { 0 } else { (2 * numerator * target + denominator) / (2 * denominator) }
}

// Rounding

proof fn portion_steps(numerator: Int, step: Int, denominator: Int, target: Int) {
  require numerator >= 0 and step >= 0 and target >= 0 and numerator + step <= denominator

  spec gain =
    portion(numerator + step, denominator, target) - portion(numerator, denominator, target)
  claim if target >= denominator { gain >= step } else { 0 <= gain <= step }
  claim step == 0 or (gain * denominator - step * target).abs() < denominator
}

proof fn portion_keeps_order(a: Int, a_whole: Int, b: Int, b_whole: Int, target: Int) {
  require 0 <= a <= a_whole and 0 <= b <= b_whole and target >= 0
  require target == 0 or (a_whole > 0 and b_whole > 0)
  require a * b_whole <= b * a_whole
  claim portion(a, a_whole, target) <= portion(b, b_whole, target)

  if a_whole > 0 and b_whole > 0 {
    spec people = portion(a, a_whole, target)
    prove 2 * a_whole * people <= 2 * a * target + a_whole
  }
}

// Parts

proof fn rest_of_ratio(part_on: Int, part_off: Int, on: Int, off: Int) {
  require 0 <= part_off <= part_on and part_on > 0 and on >= 0 and off >= 0
  require (part_off + off) * part_on <= (part_on + on) * part_off
  claim off <= on
}

proof fn rest_after_part(ons: [Size], offs: [Size], size: Int) {
  require 0 <= size <= ons.size == offs.size
  require ratios_are_within(ons, offs, ons.size, ons[..size].sum(), offs[..size].sum())
  require ons[..size].sum() + offs[..size].sum() > 0 or ons.sum() + offs.sum() == 0
  claim if offs[..size].sum() <= ons[..size].sum() { is_never_overdrawn(ons[size..], offs[size..]) }

  if offs[..size].sum() <= ons[..size].sum() {
    prove every end in 0..=ons.size - size {
      offs[size..][..end].sum() <= ons[size..][..end].sum()
    } by {
      prove offs[..size + end].sum() == offs[..size].sum() + offs[size..][..end].sum()
      if ons[..size].sum() > 0 {
        rest_of_ratio(
          ons[..size].sum(),
          offs[..size].sum(),
          ons[size..][..end].sum(),
          offs[size..][..end].sum(),
        )
      }
    }
  }
}

proof fn join_balanced(ons: [Size], offs: [Size], more_ons: [Size], more_offs: [Size]) {
  require is_balanced(ons, offs) and is_balanced(more_ons, more_offs)
  claim is_balanced(ons + more_ons, offs + more_offs)
}

// Cuts

// Of three stretches in a row, if each has more offs per on than the next, then the first two
// together have more than the third.
proof fn ratios_chain(a_on: Int, a_off: Int, b_on: Int, b_off: Int, c_on: Int, c_off: Int) {
  require a_on >= 0, a_off >= 0, b_on >= 0, b_off >= 0, c_on >= 0, c_off >= 0
  require a_off * (a_on + b_on) > a_on * (a_off + b_off)
  require b_off * (b_on + c_on) > b_on * (b_off + c_off)
  claim (a_off + b_off) * (a_on + b_on + c_on) > (a_on + b_on) * (a_off + b_off + c_off)
}

proof fn cuts_chain(ons: [Size], offs: [Size], start: Int, end: Int, to: Int) {
  require needs_cut(ons, offs, 0, start, end) and needs_cut(ons, offs, start, end, to)
  claim needs_cut(ons, offs, 0, end, to)

  ratios_chain(
    ons[..start].sum(),
    offs[..start].sum(),
    ons[start..end].sum(),
    offs[start..end].sum(),
    ons[end..to].sum(),
    offs[end..to].sum(),
  )
}

proof fn next_cut_is_needed(ons: [Size], offs: [Size], cuts: [Int], end: Int) {
  require cuts.first() == 0 and last_cut_is_needed(ons, offs, cuts)

  spec start = cuts[cuts.size - 1]

  require start < end <= ons.size
  require every to in end + 1..=ons.size { needs_cut(ons, offs, start, end, to) }

  claim last_cut_is_needed(ons, offs, cuts + [end])

  if cuts.size > 1 {
    prove every to in end + 1..=ons.size { needs_cut(ons, offs, 0, end, to) } by {
      cuts_chain(ons, offs, start, end, to)
    }
  }
}

proof fn add_part(
  ons: [Size],
  offs: [Size],
  new_ons: [Size],
  new_offs: [Size],
  part_ons: [Size],
  part_offs: [Size],
  cuts: [Int],
  trust: Trust,
) {
  spec start = new_ons.size
  spec end = start + part_ons.size

  require start < end <= ons.size and part_ons.size == part_offs.size
  require is_scaled_in_parts(ons, offs, new_ons, new_offs, cuts, trust)
  require last_cut_is_needed(ons, offs, cuts)
  require is_one_scaling(ons[start..end], offs[start..end], part_ons, part_offs, trust)

  claim is_scaled_in_parts(ons, offs, new_ons + part_ons, new_offs + part_offs, cuts + [end], trust)
}

// Only the last part can have no offs, so no offs come after the ons that it loses.
proof fn add_trusted_ons(ons: [Size], offs: [Size], new_ons: [Size], part_ons: [Size]) {
  spec start = new_ons.size
  spec end = start + part_ons.size

  require end <= ons.size and keeps_paired_ons(ons, offs, new_ons)
  require is_part(ons[start..end], offs[start..end])
  require if offs[start..end].sum() > 0 {
    part_ons == ons[start..end]
  } else {
    part_ons.sum() == 0 and end == ons.size
  }

  claim keeps_paired_ons(ons, offs, new_ons + part_ons)

  // A part that has offs has no ons after the last of them.
  prove every at in start..end {
    if offs[start..end].sum() > 0 and offs[at..].sum() == 0 { ons[at] == 0 }
  } by {
    if offs[start..end].sum() > 0 and offs[at..].sum() == 0 {
      prove offs[start..end][..at - start].sum() == offs[start..end].sum()
      prove ons[start..end][..at - start].sum() >= ons[start..end].sum()
    }
  }
}

// Distances

proof fn distance_joins(a: [Size], more_a: [Size], b: [Size], more_b: [Size]) {
  require a.size == b.size and more_a.size == more_b.size
  claim distance(a + more_a, b + more_b) == distance(a, b) + distance(more_a, more_b)

  if more_a.size > 0 {
    distance_joins(a, more_a[..more_a.size - 1], b, more_b[..more_b.size - 1])
  }
}

proof fn same_at_no_distance(a: [Size], b: [Size]) {
  require a.size == b.size
  claim (distance(a, b) == 0) == (a == b)
}

proof fn distance_covers_halves(a: [Size], b: [Size], turn: Int) {
  require 0 <= turn <= a.size == b.size
  claim distance(a, b)
    >= (a[..turn].sum() - b[..turn].sum()).abs() + (a[turn..].sum() - b[turn..].sum()).abs()
}

proof fn none_is_closer(
  ons: [Size],
  offs: [Size],
  other_ons: [Size],
  other_offs: [Size],
  people: Int,
) {
  require ons.size == offs.size == other_ons.size and is_balanced(other_ons, other_offs)
  require any turn in 0..=ons.size { people == unavoidable(ons, offs, turn) }
  claim people <= distance(ons, other_ons) + distance(offs, other_offs)

  prove every turn in 0..=ons.size {
    unavoidable(ons, offs, turn) <= distance(ons, other_ons) + distance(offs, other_offs)
  } by {
    distance_covers_halves(ons, other_ons, turn)
    distance_covers_halves(offs, other_offs, turn)
  }
}

// Pairing

proof fn ends_are_empty(pairs: Counts, balanced: Counts) {
  require keeps_zeros(pairs.ons, balanced.ons) and keeps_zeros(pairs.offs, balanced.offs)
  require pairs.ons.size > 0 and pairs.ons[0] == 0 and pairs.offs[pairs.offs.size - 1] == 0
  claim balanced.ons == [0] + balanced.ons[1..]
  claim balanced.offs == balanced.offs[..pairs.offs.size - 1] + [0]
}

proof fn pairing_keeps_consistency(trip: Counts) {
  claim is_consistent(trip) == is_balanced([0] + trip.ons, trip.offs + [0])

  prove every stop in 0..trip.ons.size {
    ([0] + trip.ons)[..stop + 1].sum() == trip.ons[..stop].sum()
      and (trip.offs + [0])[..stop + 1].sum() == trip.offs[..stop + 1].sum()
  }
}

proof fn pairing_keeps_distance(a: Counts, b: Counts) {
  require a.ons.size == b.ons.size
  claim people_changed(a, b)
    == distance([0] + a.ons, [0] + b.ons) + distance(a.offs + [0], b.offs + [0])
}
