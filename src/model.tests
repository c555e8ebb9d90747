// A slow, plain account of what a survey should show, worked out from the text of its file. All
// that it shares with the program is `balance`, which has its own claims and models.
import random
import time
import ./balance { Counts, Trust }

// Made-up counts for two routes, in the sample's columns and in no order. They have short trips,
// skipped stops, buses that leave together, and counts that are right, nearly right or far off.
pub fn drawn_survey(seed: u64) -> Text {
  times = ["07:00", "07:00:59", "07:01", "07:30", "07:59:59", "08:00", "25:10"]
  var rng = random.new(seed), rows = List<Text>()
  for bus in 0..rng.between(1, 14) {
    direction = if rng.chance(0.8) { "out" } else { "back" }
    date = "2026-03-{rng.between(5, 9).zero_pad(2)}"  // from Thursday to Monday
    trip = "7,{direction},{date},{times[rng.below(times.size)]}"
    (first, last) = if rng.chance(0.6) { (1, 8) } else { (rng.between(1, 4), rng.between(4, 8)) }
    error = [0, 2, 6, 30][rng.below(4)]
    var aboard = 0
    for stop in first..=last {
      if first < stop < last and rng.chance(0.15) { continue }

      // Round loads often tie with each other, and with the limit for crowding.
      leaving = if stop == last { 0 } else { 10 * rng.below(8) }
      staying = rng.between(0, min(aboard, leaving))
      on = max(leaving - staying + rng.between(-error, error), 0)
      off = max(aboard - staying + rng.between(-error, error), 0)
      rows.push("{trip},{10 * stop},Stop {stop},{on},{off},bus {bus}")
      aboard = leaving
    }
  }

  rng.shuffle(edit rows)
  "route,direction,date,departure,sequence,stop,on,off,trip\n" + rows.join("\n")
}

pub data Visit { sequence: Int, on: Size, off: Size, new_on: Size = 0, new_off: Size = 0 }
pub data Trip { date: time.Date, seconds: Int, label: Text, visits: List<Visit> }
pub data Route { name: Text, sequences: List<Int>, trips: List<Trip> }

fn number(text: Str) -> Size { Size(text.to_int() else panic("{text} isn't a number")) }

pub fn routes_in(text: Str, trust: Trust = :neither) -> List<Route> {
  var routes = Map<Text, Map<(Text, Int, Text), List<Visit>>>()
  for line in text.lines()[1..] {
    cells = line.split(',').list()
    clock = cells[3].split(':').map(digits => number(digits))
    seconds = 3600 * clock[0] + 60 * clock[1] + (clock.get(2) else 0)
    edit trips = routes.get_or_insert("{cells[0]} {cells[1]}", Map())
    trips.get_or_insert((Text(cells[2]), seconds, Text(cells.get(8) else "")), [])
      .push(Visit { sequence: number(cells[4]), on: number(cells[6]), off: number(cells[7]) })
  }

  routes.map((name, trips) => Route {
    name,
    sequences: Set.of(trips.values().flat_map(visits => visits.map(visit => visit.sequence)))
      .keys()
      .sorted(),
    trips: trips.entry_list().sorted_by(trip => trip.key).map(trip => Trip {
      date: time.Date.parse(trip.key.0) else panic("it isn't a date"),
      seconds: trip.key.1,
      label: trip.key.2,
      visits: corrected(trip.value.sorted_by(visit => visit.sequence), trust),
    }),
  })
}

fn corrected(take visits: List<Visit>, trust: Trust) -> List<Visit> {
  raw = Counts { ons: visits.map(visit => visit.on), offs: visits.map(visit => visit.off) }
  counts = balance.balance(raw, trust)
  for at in 0..visits.size {
    (visits[at].new_on, visits[at].new_off) = (counts.ons[at], counts.offs[at])
  }

  visits
}

// The lowest whole percentage of `whole` that covers `people`, or 100 if none does.
fn percent(people: Int, whole: Int) -> Int {
  for share in 0..100 {
    if share * whole >= 100 * people { return share }
  }

  100
}

// The hour and the minute in which it began, such as "07:10".
pub fn Trip.clock(self) -> Text {
  "{(@seconds / 3600).zero_pad(2)}:{(@seconds % 3600 / 60).zero_pad(2)}"
}

pub fn Trip.people_counted(self) -> Int { @visits.sum(visit => visit.on + visit.off) }

pub fn Trip.people_changed(self) -> Int {
  @visits.sum(visit => (visit.new_on - visit.on).abs() + (visit.new_off - visit.off).abs())
}

pub fn Trip.percent_changed(self) -> Int { percent(@people_changed(), @people_counted()) }

// The corrected load and the raw one, after all the stops up to this one.
pub fn Trip.loads_after(self, sequence: Int) -> (Int, Int) {
  done = @visits.filter(visit => visit.sequence <= sequence)
  (done.sum(visit => visit.new_on - visit.new_off), done.sum(visit => visit.on - visit.off))
}

// `percent` is how much of the load rests on corrections. A busy-day load has the trip that carried
// it.
pub data Cell { load: Int, percent: Int, trips: Size, busy_trip: Trip? = none }

// `trips` has a row's one trip, or all those of its hour or departure.
pub data Row { trips: List<Trip>, is_excluded: Bool, cells: List<Cell?> }

fn average(trips: [Trip], sequence: Int) -> Cell? {
  loads = trips
    .filter(trip => trip.visits[0].sequence <= sequence)
    .filter(trip => trip.visits.any(visit => visit.sequence > sequence))
    .map(trip => trip.loads_after(sequence))

  if loads.is_empty() { return none }
  people = loads.sum(load => load.0)
  Cell {
    load: (F64(people) / F64(loads.size)).round().to_int() else panic("it's small"),
    percent: percent(loads.sum(load => (load.0 - load.1).abs()), people),
    trips: loads.size,
  }
}

// Counts up from 0, until at least 85% of the trips are at or under the load.
fn busy_day(trips: [Trip], sequence: Int) -> Cell? {
  cells = trips.filter_map(trip => average([trip], sequence)
    .map(cell => Cell { ..cell, busy_trip: trip }))
  var load = 0
  while 100 * cells.count(cell => cell.load <= load) < 85 * cells.size { load += 1 }
  cells.first_where(cell => cell.load == load)
}

pub fn Route.trip_rows(self, allowance: Int) -> List<Row> {
  @trips.map(trip => Row {
    trips: [trip],
    is_excluded: trip.percent_changed() > allowance,
    cells: @sequences.map(sequence => average([trip], sequence)),
  })
}

// What the zoomed-out rows show.
pub data Summary { by_departure: Bool = false, by_busy_day: Bool = false }

pub fn Route.slot_rows(self, summary: Summary, allowance: Int) -> List<Row> {
  seconds = if summary.by_departure { 60 } else { 3600 }
  var rows = List<Row>()
  for (first_day, last_day) in [(1, 5), (6, 6), (7, 7)] {
    for period in Set.of(@trips.map(trip => trip.seconds / seconds)).keys().sorted() {
      trips = @trips.filter(trip => {
        trip.seconds / seconds == period and first_day <= trip.date.weekday() <= last_day
      })

      if trips.is_empty() { continue }
      usable = trips.filter(trip => trip.percent_changed() <= allowance)
      cells = @sequences.map(sequence => {
        if summary.by_busy_day { busy_day(usable, sequence) } else { average(usable, sequence) }
      })

      rows.push(Row { trips, is_excluded: false, cells })
    }
  }

  rows
}

// Is this the fullest leg of a crowded stretch, and the first of them in a tie?
pub fn Row.has_peak_at(self, stop: Size, crowded: Int) -> Bool {
  loads = @cells.map(cell => cell?.load else 0)
  if @is_excluded or loads[stop] < crowded { return false }

  var first = stop, last = stop
  while first > 0 and loads[first - 1] >= crowded { first -= 1 }
  while last + 1 < loads.size and loads[last + 1] >= crowded { last += 1 }
  loads[first..stop].all(load => load < loads[stop])
    and loads[stop..last + 1].all(load => load <= loads[stop])
}

// How many of a row's usable trips were crowded as they left a stop, and how many left it.
pub fn Row.crowded_on_leg(self, sequence: Int, allowance: Int, crowded: Int) -> (Size, Size) {
  cells = @usable_trips(allowance).filter_map(trip => average([trip], sequence))
  (cells.count(cell => cell.load >= crowded), cells.size)
}

pub fn Row.crowded_anywhere(self, allowance: Int, crowded: Int) -> Size {
  @usable_trips(allowance)
    .count(trip => trip.visits.any(visit => trip.loads_after(visit.sequence).0 >= crowded))
}

pub fn Row.usable_trips(self, allowance: Int) -> List<Trip> {
  @trips.filter(trip => trip.percent_changed() <= allowance)
}
