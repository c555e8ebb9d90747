fn counts(ons: List<Size>, offs: List<Size>) -> Counts { Counts { ons, offs } }

// Follows the bus from stop to stop, as a passenger would see it.
fn could_have_happened(trip: Counts) -> Bool {
  var aboard = 0
  for stop in 0..trip.ons.size {
    if trip.offs[stop] > aboard { return false }
    aboard += trip.ons[stop] - trip.offs[stop]
  }

  aboard == 0
}

// Tries every load that the bus could have after each door movement.
fn least_correction_by_search(trip: Counts) -> Int {
  most = trip.ons.sum() + trip.offs.sum()
  impossible = 1_000_000
  var cost = List.filled_by(most + 1, load => if load == 0 { 0 } else { impossible })
  for stop in 0..trip.ons.size {
    var after_offs = List.filled(most + 1, impossible)
    var after_ons = List.filled(most + 1, impossible)
    for from in 0..=most {
      for to in 0..=from {
        after_offs[to] = min(after_offs[to], cost[from] + (from - to - trip.offs[stop]).abs())
      }
    }

    for from in 0..=most {
      for to in from..=most {
        after_ons[to] = min(after_ons[to], after_offs[from] + (to - from - trip.ons[stop]).abs())
      }
    }

    cost = after_ons
  }

  cost[0]
}

test "a consistent trip is left alone" {
  trip = counts([5, 3, 0, 4, 0], [0, 2, 6, 0, 4])
  expect balance(trip, each(Trust.all)) == trip
}

test "the two totals meet, and larger counts take more of the correction" {
  expect balance(counts([60, 30, 20, 0], [0, 10, 20, 60]), :neither)
    == counts([54, 27, 18, 0], [0, 11, 22, 66])
}

test "a negative load is corrected even though the totals agree" {
  expect balance(counts([8, 12, 0], [0, 12, 8]), :neither) == counts([10, 10, 0], [0, 10, 10])
}

test "nobody gets off at the first stop or on at the last" {
  expect balance(counts([7, 0, 2], [1, 3, 4]), :neither) == counts([7, 0, 0], [0, 3, 4])
}

test "with nobody counted on, or nobody counted off, the bus is empty" {
  empty = counts([0, 0, 0], [0, 0, 0])
  trust = each(Trust.all)
  expect balance(counts([4, 2, 0], [0, 0, 0]), trust) == empty
  expect balance(counts([0, 0, 0], [0, 4, 2]), trust) == empty
  expect balance(empty, trust) == empty
  expect balance(counts([], []), trust) == counts([], [])
}

test "with the ons trusted, the offs are scaled up or down to meet them" {
  expect balance(counts([40, 12, 0, 0], [0, 0, 18, 27]), :ons)
    == counts([40, 12, 0, 0], [0, 0, 21, 31])
  expect balance(counts([50, 0, 0, 0], [0, 10, 17, 27]), :ons)
    == counts([50, 0, 0, 0], [0, 9, 16, 25])
}

test "with the ons trusted, each part's offs meet that part's ons" {
  expect balance(counts([10, 30, 0, 0], [0, 14, 12, 14]), :ons)
    == counts([10, 30, 0, 0], [0, 10, 14, 16])
  expect balance(counts([20, 5, 0, 0], [1, 8, 7, 10]), :ons) == counts([20, 5, 0, 0], [0, 8, 7, 10])
}

test "even trusted ons are taken away if nobody was counted off after them, and only those" {
  expect balance(counts([9, 0, 2], [0, 2, 4]), :ons) == counts([9, 0, 0], [0, 3, 6])
  expect balance(counts([30, 2, 1, 0], [0, 28, 0, 0]), :ons) == counts([30, 0, 0, 0], [0, 30, 0, 0])
}

test "corrections in opposite directions don't cancel" {
  expect correction(counts([8, 12, 0], [0, 12, 8]), counts([10, 10, 0], [0, 10, 10])) == 8
}

test "any counts become a trip that could have happened" (stops: List<(u16, u16)>) {
  trip = counts(stops.map(stop => Size(stop.0)), stops.map(stop => Size(stop.1)))
  for trust in Trust.all {
    corrected = balance(trip, trust)
    expect could_have_happened(corrected)
    expect balance(corrected, trust) == corrected
    for stop in 0..stops.size {
      expect trip.ons[stop] > 0 or corrected.ons[stop] == 0
      expect trip.offs[stop] > 0 or corrected.offs[stop] == 0
    }
  }
}

type Few = Int where 0 <= it <= 6
type ShortTrip = List<(Few, Few)> where it.size <= 8

test "no smaller correction would do" (stops: ShortTrip) {
  trip = counts(stops.map(stop => Size(stop.0)), stops.map(stop => Size(stop.1)))
  least = least_correction_by_search(trip)
  for trust in Trust.all { expect correction(trip, balance(trip, trust)) == least }
}

test "where one scaling is enough, each count is within a person of its exact share" (
  ons: List<u16>,
  offs: List<u16>,
) {
  // Everyone boards before anyone gets off, so the bus is never empty on the way.
  trip = counts(
    ons.map(on => Size(on)) + List.filled(offs.size, Size(0)),
    List.filled(ons.size, Size(0)) + offs.map(off => Size(off)),
  )

  corrected = balance(trip, :neither)
  (on, off, total) = (F64(trip.ons.sum()), F64(trip.offs.sum()), F64(corrected.ons.sum()))
  if on == 0.0 or off == 0.0 { return }
  expect (total - 2.0 * on * off / (on + off)).abs() <= 0.5
  for stop in 0..trip.ons.size {
    expect (F64(corrected.ons[stop]) - F64(trip.ons[stop]) * total / on).abs() < 1.0
    expect (F64(corrected.offs[stop]) - F64(trip.offs[stop]) * total / off).abs() < 1.0
  }
}

test "a trip is cut only where one scaling would leave a negative load" {
  // The raw load is -2 at the second stop, but scaling the whole trip mends that.
  expect balance(counts([20, 0, 20, 0], [0, 22, 0, 38]), :neither)
    == counts([24, 0, 24, 0], [0, 18, 0, 30])

  // Here it wouldn't, so each half meets at its own total.
  expect balance(counts([20, 0, 60, 0], [0, 30, 0, 40]), :neither)
    == counts([24, 0, 48, 0], [0, 24, 0, 48])
}

// The ons at one stop, or the offs at one, with what they were corrected to.
type Door { is_on: Bool, counted: Int, corrected: Int }

fn counted_in(doors: [Door], is_on: Bool) -> Int {
  doors.filter(door => door.is_on == is_on).sum(door => door.counted)
}

// If these were scaled as one, would the load between them be negative?
fn goes_negative_between(before: [Door], after: [Door]) -> Bool {
  counted_in(before, false) * counted_in(after, true)
    > counted_in(before, true) * counted_in(after, false)
}

// Works the other way from `balance`. It cuts after every door movement, and then removes cuts
// until each one that's left is needed.
fn parts_by_joining(trip: Counts, corrected: Counts) -> List<List<Door>> {
  var parts = List<List<Door>>()
  for stop in 0..trip.ons.size {
    parts.push([Door { is_on: false, counted: trip.offs[stop], corrected: corrected.offs[stop] }])
    parts.push([Door { is_on: true, counted: trip.ons[stop], corrected: corrected.ons[stop] }])
  }

  var cut = 1
  while cut < parts.size {
    if goes_negative_between(parts[cut - 1], parts[cut]) {
      cut += 1
    } else {
      after = parts.remove(cut)
      parts[cut - 1].append(after)
      cut = 1
    }
  }

  parts
}

fn expect_proportional(trip: Counts) {
  for part in parts_by_joining(trip, balance(trip, :neither)) {
    (on, off) = (F64(counted_in(part, true)), F64(counted_in(part, false)))
    total = part.filter(door => door.is_on).sum(door => door.corrected)
    expect part.sum(door => door.corrected) == 2 * total

    // The same percentage takes both totals to where they meet.
    change = (off - on) / max(on + off, 1.0)
    expect (F64(total) - on * (1.0 + change)).abs() < 0.501
    expect (F64(total) - off * (1.0 - change)).abs() < 0.501
    for door in part {
      whole = max(counted_in(part, door.is_on), 1)
      expect (door.corrected * whole - door.counted * total).abs() < whole
    }
  }

  // With the ons trusted, the parts are the same, and each one's offs meet its ons.
  for part in parts_by_joining(trip, balance(trip, :ons)) {
    (on, off) = (counted_in(part, true), counted_in(part, false))
    expect part.sum(door => if door.is_on { door.corrected } else { -door.corrected }) == 0
    for door in part {
      if off == 0 {
        expect door.corrected == 0
      } else if door.is_on {
        expect door.corrected == door.counted
      } else {
        expect (door.corrected * off - door.counted * on).abs() < off
      }
    }
  }
}

type Stop = Int where 0 <= it < 12
type Miss = neither | on | off
type Groups = List<(Stop, Stop, u8, Miss)> where it.size <= 40

test "a trip whose surveyor missed some riders is corrected in proportion" (groups: Groups) {
  var ons = List.filled(12, Size(0)), offs = List.filled(12, Size(0))
  for (one, other, people, missed) in groups {
    ons[min(one, other)] += if missed is :on { people - people / 4 } else { people }
    offs[max(one, other)] += if missed is :off { people - people / 4 } else { people }
  }

  expect_proportional(counts(ons, offs))
}

// This comes to at most a billion people, which is the most that a trip may have.
type Many = Int where 0 <= it <= 62_500_000
type HugeTrip = List<(Many, Many)> where it.size <= 8

test "any counts are corrected in proportion, up to the largest" (stops: HugeTrip) {
  expect_proportional(counts(stops.map(stop => Size(stop.0)), stops.map(stop => Size(stop.1))))
}

test "every trip of four stops with counts up to 2 is corrected in proportion" {
  // Ratios often tie here.
  for code in 0..3.pow(8) {
    digits: List<Size> = List.filled_by(8, place => Size(code / 3.pow(place) % 3))
    expect_proportional(counts(digits[..4], digits[4..]))
  }
}
