// Small surveys that the tests of the app, its screens and the report share.
import ./app { App, CrowdedLoad, Limits }
import ./balance { Trust }
import ./report
import ./route { Route }
import ./survey { Survey }

const stop_names = ["Depot", "Mill", "Market", "School", "Quay"]

// 2 March 2026 is a Monday.
const trips: List<(Text, Text, List<(Int, Int)>)> = [
  ("7", "2026-03-02,07:10", [(10, 0), (10, 0), (0, 5), (0, 5), (0, 10)]),
  ("7", "2026-03-02,07:40", [(60, 0), (5, 35), (25, 0), (10, 5), (0, 50)]),
  ("7", "2026-03-02,08:10", [(90, 0), (30, 0), (0, 20), (0, 20), (0, 20)]),
  ("7", "2026-03-04,07:15", [(50, 0), (20, 0), (0, 30), (0, 20), (0, 20)]),
  ("7", "2026-03-04,08:05", [(4, 0), (0, 2), (0, 2)]),
  ("7", "2026-03-07,09:00", [(0, 0), (0, 6), (6, 0), (0, 0), (0, 0)]),
  ("9", "2026-03-04,07:00", [(3, 0), (0, 3)]),
  ("9", "2026-03-04,08:00", [(5, 0), (0, 5)]),
]

fn routes_of(csv_text: Str, trust: Trust) -> List<Route> {
  var counts = Survey.new()
  counts.add_csv(csv_text) catch e { panic("{e.message()}") }
  counts.into_routes(trust)
}

pub fn app_of(csv_text: Str, crowded: CrowdedLoad = 50, trust: Trust = :neither) -> App {
  App.new(routes_of(csv_text, trust), Limits { allowance: 10, crowded })
}

pub fn report_of(csv_text: Str, limits: Limits, trust: Trust = :neither) -> Text {
  var output = List<u8>()
  report.write(routes_of(csv_text, trust), limits, piece => output.extend(piece))
  output.into_text() else panic("the report isn't UTF-8")
}

pub fn small_app() -> App {
  var text = "route,date,departure,sequence,stop,on,off\n"
  for (route, departure, counts) in trips {
    for stop, (on, off) in counts {
      text.add("{route},{departure},{stop + 1},{stop_names[stop]},{on},{off}\n")
    }
  }

  app_of(text)
}

// Three departures of route 7. Wednesday's trip needs 4% changed, Friday's 13% and Saturday's 34%.
pub fn timetabled_counts() -> Text {
  visits = [
    ("02,07:10", ["30,0", "0,10", "0,20"]),
    ("02,07:40", ["", "8,0", "0,8"]),
    ("03,07:10", ["60,0", "0,20", "0,40"]),
    ("04,07:10", ["50,0", "0,27", "0,27"]),
    ("05,07:10", ["52,0", "0,22", "0,30"]),
    ("06,07:10", ["90,0", "0,30", "0,40"]),
    ("07,07:10", ["20,0", "0,5", "0,5"]),
    ("09,07:10", ["40,0", "15,0", "0,55"]),
    ("10,07:10", ["35,0", "0,10", "0,25"]),
    ("11,07:10:30", ["45,0", "0,10", "0,35"]),
  ]

  var text = "route,date,departure,sequence,stop,on,off\n"
  for (departure, counts) in visits {
    for at, stop in ["1,Depot", "2,Mill", "3,Quay"] {
      if not counts[at].is_empty() { text.add("7,2026-03-{departure},{stop},{counts[at]}\n") }
    }
  }

  text
}

// One departure of route 7, whose offs are too few, too many or too early on all but the last day.
pub fn ticket_machine_counts() -> Text {
  visits = [
    ("02", ["40,0", "12,0", "0,18", "0,27"]),
    ("03", ["50,0", "0,10", "0,17", "0,27"]),
    ("04", ["10,0", "30,14", "0,12", "0,14"]),
    ("05", ["20,1", "5,8", "0,7", "0,10"]),
    ("06", ["90,0", "0,30", "0,20", "0,20"]),
    ("09", ["30,0", "5,10", "0,5", "0,20"]),
  ]

  var text = "route,date,departure,sequence,stop,on,off\n"
  for (day, counts) in visits {
    for at, stop in ["1,Depot", "2,Mill", "3,Market", "4,Quay"] {
      text.add("7,2026-03-{day},07:10,{stop},{counts[at]}\n")
    }
  }

  text
}
