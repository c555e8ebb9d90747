// A small survey that the tests of the app and its screens share.
import ./app { App, CrowdedLoad, Limits }
import ./survey { Survey }

const stop_names = ["Depot", "Mill", "Market", "School", "Quay"]

// 2 March 2026 is a Monday.
const trips: List<(Text, Text, List<(Int, Int)>)> = [
  ("7", "2026-03-02,07:10", [(10, 0), (10, 0), (0, 5), (0, 5), (0, 10)]),
  ("7", "2026-03-02,07:40", [(60, 0), (5, 35), (25, 0), (10, 5), (0, 50)]),
  ("7", "2026-03-02,08:10", [(90, 0), (30, 0), (0, 20), (0, 20), (0, 20)]),
  ("7", "2026-03-04,07:15", [(50, 0), (20, 0), (0, 30), (0, 20), (0, 20)]),
  ("7", "2026-03-04,08:05", [(4, 0), (0, 2), (0, 2)]),
  ("7", "2026-03-07,09:00", [(0, 0), (0, 6), (6, 0), (0, 0), (0, 0)]),
  ("9", "2026-03-04,07:00", [(3, 0), (0, 3)]),
  ("9", "2026-03-04,08:00", [(5, 0), (0, 5)]),
]

pub fn app_of(csv_text: Str, crowded: CrowdedLoad = 50) -> App {
  var counts = Survey.new()
  counts.add_csv(csv_text) catch e { panic("{e.message()}") }
  App.new(counts.into_routes(), Limits { allowance: 10, crowded })
}

pub fn small_app() -> App {
  var text = "route,date,departure,sequence,stop,on,off\n"
  for (route, departure, counts) in trips {
    for stop, (on, off) in counts {
      text.add("{route},{departure},{stop + 1},{stop_names[stop]},{on},{off}\n")
    }
  }

  app_of(text)
}
