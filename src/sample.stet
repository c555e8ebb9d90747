// Makes up a month of counts, so that there's something to look at before there's a survey.
import random
import time

// `draw` is how busy a stop is, beside the others.
type Place { name: Text, draw: F64 }

const places = [
  Place { name: "Heath Gate", draw: 3.0 },
  Place { name: "Birch Lane", draw: 2.0 },
  Place { name: "Oak Estate", draw: 4.0 },
  Place { name: "Mill Road", draw: 1.5 },
  Place { name: "High School", draw: 3.0 },
  Place { name: "Library", draw: 1.0 },
  Place { name: "Park Side", draw: 1.5 },
  Place { name: "Hospital", draw: 4.0 },
  Place { name: "Canal Walk", draw: 1.0 },
  Place { name: "Old Bridge", draw: 1.5 },
  Place { name: "Market", draw: 5.0 },
  Place { name: "Town Hall", draw: 4.0 },
  Place { name: "Station", draw: 9.0 },
  Place { name: "Gasworks", draw: 1.0 },
  Place { name: "College", draw: 4.0 },
  Place { name: "Rope Street", draw: 1.0 },
  Place { name: "Fish Dock", draw: 1.5 },
  Place { name: "Harbor", draw: 3.0 },
]

// The same text every time: March 2026 on one route, in both directions.
pub fn month() -> Text {
  var text = "route,direction,date,departure,sequence,stop,on,off\n", rng = random.new(12)
  for is_inbound in [true, false] {
    stops = if is_inbound { copy places[..] } else { places.reversed() }
    direction = "to {stops[stops.size - 1].name}"
    for day in 1..=31 {
      date = time.Date { year: 2026, month: 3, day }
      is_weekday = date.weekday() <= 5
      for half_hour in 12..46 {
        if not is_weekday and half_hour % 2 == 1 { continue }
        expected = expected_riders(F64(half_hour) / 2.0, is_weekday, is_inbound)
        riders = (expected * (0.8 + 0.4 * rng.float())).to_int_clamped(0, 1000)
        departure = "{(half_hour / 2).zero_pad(2)}:{(half_hour % 2 * 30).zero_pad(2)}"
        for at, (on, off) in survey_trip(edit rng, stops, riders) {
          text.add("12,{direction},{date},{departure},{at + 1},{stops[at].name},{on},{off}\n")
        }
      }
    }
  }

  text
}

fn expected_riders(hour: F64, is_weekday: Bool, is_inbound: Bool) -> F64 {
  if not is_weekday { return 14.0 + 50.0 * peak(hour, 13.0, 4.0) }
  (morning, evening) = if is_inbound { (85.0, 35.0) } else { (30.0, 80.0) }
  14.0
    + 28.0 * peak(hour, 13.0, 5.0)
    + morning * peak(hour, 8.0, 1.2)
    + evening * peak(hour, 17.0, 1.5)
}

fn peak(hour: F64, center: F64, width: F64) -> F64 { (-((hour - center) / width).powi(2)).exp() }

// Returns the ons and offs that a surveyor wrote down at each stop.
fn survey_trip(edit rng: random.Rng, stops: [Place], riders: Int) -> List<(Int, Int)> {
  draws = stops.map(stop => stop.draw)
  miss_rate = if rng.chance(0.2) { 0.0 } else { 0.12 * rng.float() }

  // Now and then the surveyor stops counting people off partway along.
  gives_up_at = if rng.chance(0.04) { rng.between(8, 14) } else { stops.size }

  var counts = List.filled(stops.size, (0, 0))
  for _ in 0..riders {
    one = rng.weighted(draws) else panic("every stop has some draw")
    other = rng.weighted(draws) else panic("every stop has some draw")
    if one == other { continue }
    (from, to) = (min(one, other), max(one, other))
    if not rng.chance(miss_rate) { counts[from].0 += 1 }
    if not rng.chance(1.5 * miss_rate) and to < gives_up_at { counts[to].1 += 1 }
  }

  counts
}
