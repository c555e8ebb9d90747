// One trip of one bus: what was counted, what that's corrected to, and the load along the way.
import time
import ./balance { Counts, Trust }

// Beyond this many ons and offs in one trip, balancing could overflow.
pub const max_people = 1_000_000_000

// The time since the service day began. As in a timetable, 25:10 is 01:10 on the next morning.
pub type Seconds = Int where 0 <= it < 48 * 3600

// `label` tells apart two buses that leave together, and is usually empty.
pub data Departure { date: time.Date, time: Seconds, label: Text = "" }
pub Departure is Ordered

// The allowed correction, as a percentage of the ons and offs that were counted.
pub type Allowance = Int where 0 <= it <= 100

// The people aboard as the bus leaves a stop. By the raw counts, that can be negative.
pub data Load { people: Size, raw: Int }

// How many people the corrections added to this load, or took from it.
pub fn Load.shift(self) -> Size { (@people - @raw).abs() }

pub type Trip {
  pub readonly departure: Departure,
  pub readonly trust: Trust,
  // The positions on the route of the stops that were served. The other lists have an item for
  // each of these.
  pub readonly stops: List<Size>,
  pub readonly raw: Counts,
  pub readonly corrected: Counts,
  pub readonly loads: List<Load>,
  pub readonly people_counted: Size,
  pub readonly people_changed: Size,
}
  claim @stops.size == @raw.ons.size == @corrected.ons.size == @loads.size
  claim is_rising(@stops)
  claim balance.is_consistent(@corrected)
  claim balance.is_proportional(@raw, @corrected, @trust)
  claim if @trust is :ons { balance.keeps_ons(@raw, @corrected) }
  claim balance.keeps_zeros(@raw.ons, @corrected.ons)
    and balance.keeps_zeros(@raw.offs, @corrected.offs)
  claim if balance.is_consistent(@raw) { @corrected == @raw }
  claim @people_counted == @raw.ons.sum() + @raw.offs.sum()
  claim @people_changed == balance.people_changed(@raw, @corrected)
  claim @people_changed <= @people_counted
  claim every visit, load in @loads {
    load.people == aboard_after(@corrected, visit) and load.raw == aboard_after(@raw, visit)
  }

pub spec fn is_rising(positions: [Size]) -> Bool {
  every later in 0..positions.size {
    every earlier in 0..later { positions[earlier] < positions[later] }
  }
}

pub spec fn aboard_after(counts: Counts, visit: Int) -> Int {
  if not 0 <= visit < counts.ons.size { return 0 }
  counts.ons[..visit + 1].sum() - counts.offs[..visit + 1].sum()
}

pub fn Trip.new(
  take departure: Departure,
  take stops: List<Size>,
  take raw: Counts,
  trust: Trust,
) -> Trip {
  require stops.size == raw.ons.size
  require every visit in 1..stops.size { stops[visit - 1] < stops[visit] }
  claim result.raw == raw and result.stops == stops and result.departure == departure
  claim result.trust == trust

  // A trip is never excluded if there's any consistent version of it within the allowance.
  claim every other: Counts, allowance: Allowance {
    if other.ons.size == raw.ons.size
        and balance.is_consistent(other)
        and 100 * balance.people_changed(raw, other)
          <= allowance * (raw.ons.sum() + raw.offs.sum()) {
      result.is_usable(allowance)
    }
  }

  corrected = balance.balance(raw, trust)
  Trip {
    loads: running_loads(raw, corrected),
    people_counted: raw.ons.sum() + raw.offs.sum(),
    people_changed: balance.correction(raw, corrected),
    departure,
    trust,
    stops,
    raw,
    corrected,
  }
}

fn running_loads(raw: Counts, corrected: Counts) -> List<Load> {
  require raw.ons.size == corrected.ons.size
  claim result.size == raw.ons.size
  claim every visit, load in result {
    load.people == aboard_after(corrected, visit) and load.raw == aboard_after(raw, visit)
  }

  var loads = List<Load>(), load = Load { people: 0, raw: 0 }
  for visit in 0..raw.ons.size {
    // Before each stop, both loads are those that left the stop before.
    invariant load.people == aboard_after(corrected, visit - 1)
      and load.raw == aboard_after(raw, visit - 1)

    load.people = load.people - corrected.offs[visit] + corrected.ons[visit]
    load.raw = load.raw - raw.offs[visit] + raw.ons[visit]
    loads.push(load)
  }

  loads
}

pub spec fn Trip.needs_more_than(self, allowance: Allowance) -> Bool {
  100 * @people_changed > allowance * @people_counted
}

pub fn Trip.is_usable(self, allowance: Allowance) -> Bool {
  claim never panics
  claim result
    == (100 * balance.people_changed(@raw, @corrected)
      <= allowance * (@raw.ons.sum() + @raw.offs.sum()))

  // A consistent trip is never excluded, and nor is any trip at the highest allowance.
  claim if balance.is_consistent(@raw) or allowance == 100 { result }

  @percent_changed() <= allowance
}

// This rounds up, so it's the lowest allowance under which the trip is usable.
pub fn Trip.percent_changed(self) -> Size {
  claim result <= 100
  claim every allowance: Allowance {
    (result <= allowance) == (100 * @people_changed <= allowance * @people_counted)
  }

  if @people_changed == 0 { 0 } else { (100 * @people_changed).ceil_div(@people_counted) }
}

// The trip has begun by this stop of the route, and has somewhere still to go.
pub spec fn Trip.runs_from(self, stop: Int) -> Bool {
  @stops.any(served => served <= stop) and @stops.any(served => served > stop)
}

// The trip's last visit, up to and including this stop of the route.
spec fn Trip.last_visit(self, stop: Int) -> Int { @stops.count(served => served <= stop) - 1 }

pub spec fn Trip.corrected_load(self, stop: Int) -> Int {
  aboard_after(@corrected, @last_visit(stop))
}

pub spec fn Trip.raw_load(self, stop: Int) -> Int { aboard_after(@raw, @last_visit(stop)) }

pub spec fn Trip.shift(self, stop: Int) -> Int { (@corrected_load(stop) - @raw_load(stop)).abs() }

// The load between this stop of the route and the next, or none if the trip doesn't run there. A
// bus that skips a stop carries its load past it.
pub fn Trip.load_leaving(self, stop: Size) -> Load? {
  claim never panics
  claim (result is not none) == @runs_from(stop)
  claim if result is some(load) {
    load.people == @corrected_load(stop) and load.raw == @raw_load(stop)
  }

  visits = @stops.partition_point(served => served <= stop)
  if 0 < visits < @stops.size { @loads[visits - 1] } else { none }
}
