// Small surveys that the tests of the app, its screens and the report share.
import ./app { App }
import ./balance { Trust }
import ./limits { CrowdedLoad, Limits }
import ./report
import ./route { Route }
import ./survey { Survey }

fn routes_of(csv_text: Str, trust: Trust) -> List<Route> {
  var counts = Survey.new()
  counts.add_csv(csv_text) catch e { panic("{e.message()}") }
  counts.into_routes(trust)
}

pub fn app_of(csv_text: Str, crowded: CrowdedLoad = 50, trust: Trust = :neither) -> App {
  App.new(routes_of(csv_text, trust), Limits { allowance: 10, crowded })
}

pub fn report_of(csv_text: Str, limits: Limits, trust: Trust = :neither) -> Text {
  var output = List<u8>()
  report.write(routes_of(csv_text, trust), limits, piece => output.extend(piece))
  output.into_text() else panic("the report isn't UTF-8")
}

// Writes a file of counts. Each trip has its route, date and departure, and then the on/off at each
// stop in turn. It has no row for a stop marked `-`, or for those after its last count.
pub fn counts_of(stops: [Str], trips: [(Str, Str)]) -> Text {
  var text = "route,date,departure,sequence,stop,on,off\n"
  for (trip, counts) in trips {
    for at, count in counts.words().list() {
      if count != "-" {
        text.add("{trip},{at + 1},{stops[at]},{count.replace("/", ",")}\n")
      }
    }
  }

  text
}

// Two routes, with crowded, corrected, excluded and short trips. 2 March 2026 is a Monday.
pub fn small_app() -> App {
  app_of(
    counts_of(
      ["Depot", "Mill", "Market", "School", "Quay"],
      [
        ("7,2026-03-02,07:10", "10/0 10/0 0/5 0/5 0/10"),
        ("7,2026-03-02,07:40", "60/0 5/35 25/0 10/5 0/50"),
        ("7,2026-03-02,08:10", "90/0 30/0 0/20 0/20 0/20"),
        ("7,2026-03-04,07:15", "50/0 20/0 0/30 0/20 0/20"),
        ("7,2026-03-04,08:05", "4/0 0/2 0/2"),
        ("7,2026-03-07,09:00", "0/0 0/6 6/0 0/0 0/0"),
        ("9,2026-03-04,07:00", "3/0 0/3"),
        ("9,2026-03-04,08:00", "5/0 0/5"),
      ],
    )
  )
}

// Three departures of route 7. Wednesday's trip needs 4% changed, Friday's 13% and Saturday's 34%.
pub fn timetabled_counts() -> Text {
  counts_of(
    ["Depot", "Mill", "Quay"],
    [
      ("7,2026-03-02,07:10", "30/0 0/10 0/20"),
      ("7,2026-03-02,07:40", "- 8/0 0/8"),
      ("7,2026-03-03,07:10", "60/0 0/20 0/40"),
      ("7,2026-03-04,07:10", "50/0 0/27 0/27"),
      ("7,2026-03-05,07:10", "52/0 0/22 0/30"),
      ("7,2026-03-06,07:10", "90/0 0/30 0/40"),
      ("7,2026-03-07,07:10", "20/0 0/5 0/5"),
      ("7,2026-03-09,07:10", "40/0 15/0 0/55"),
      ("7,2026-03-10,07:10", "35/0 0/10 0/25"),
      ("7,2026-03-11,07:10:30", "45/0 0/10 0/35"),
    ],
  )
}

// One departure of route 7, whose offs are too few, too many or too early on all but the last day.
pub fn ticket_machine_counts() -> Text {
  counts_of(
    ["Depot", "Mill", "Market", "Quay"],
    [
      ("7,2026-03-02,07:10", "40/0 12/0 0/18 0/27"),
      ("7,2026-03-03,07:10", "50/0 0/10 0/17 0/27"),
      ("7,2026-03-04,07:10", "10/0 30/14 0/12 0/14"),
      ("7,2026-03-05,07:10", "20/1 5/8 0/7 0/10"),
      ("7,2026-03-06,07:10", "90/0 0/30 0/20 0/20"),
      ("7,2026-03-09,07:10", "30/0 5/10 0/5 0/20"),
    ],
  )
}
