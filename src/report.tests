import ./balance { Trust }
import ./helpers { counts_of, report_of, ticket_machine_counts, timetabled_counts }
import ./limits { CrowdedLoad }
import ./model
import ./sample
import ./trip { Allowance }

// The report's lines, after its heading.
fn lines_for(
  counts: Str,
  allowance: Allowance = 10,
  crowded: CrowdedLoad = 50,
  trust: Trust = :neither,
) -> List<Text> {
  lines = report_of(counts, Limits { allowance, crowded }, trust).lines().map(line => Text(line))
  expect lines[0]
    == "route,direction,days,departure,sequence,stop,"
      + "trips,excluded,average,corrected_percent,busy_day,crowded_trips"
  copy lines[1..]
}

test "there's a row for every leg of every departure, even where no usable trip runs" {
  expect lines_for(timetabled_counts()) == [
    "7,,Mon-Fri,07:10,1,Depot,7,1,45,1,52,3",
    "7,,Mon-Fri,07:10,2,Mill,7,1,33,2,40,1",
    "7,,Mon-Fri,07:40,1,Depot,0,0,,,,0",
    "7,,Mon-Fri,07:40,2,Mill,1,0,8,0,8,0",
    "7,,Sat,07:10,1,Depot,0,1,,,,0",
    "7,,Sat,07:10,2,Mill,0,1,,,,0",
  ]
}

test "the figures follow the allowance and the limit for crowding" {
  lines = lines_for(timetabled_counts(), allowance: 13, crowded: 55)
  expect lines[..2] == [
    "7,,Mon-Fri,07:10,1,Depot,8,0,49,4,60,2",
    "7,,Mon-Fri,07:10,2,Mill,8,0,35,7,45,1",
  ]
  expect lines[2..] == lines_for(timetabled_counts())[2..]
}

test "the figures follow whether the ons are trusted" {
  expect lines_for(ticket_machine_counts(), trust: :ons) == [
    "7,,Mon-Fri,07:10,1,Depot,5,1,30,1,50,1",
    "7,,Mon-Fri,07:10,2,Mill,5,1,33,4,52,1",
    "7,,Mon-Fri,07:10,3,Market,5,1,20,8,31,0",
  ]
  expect lines_for(ticket_machine_counts()) == [
    "7,,Mon-Fri,07:10,1,Depot,5,1,30,6,52,1",
    "7,,Mon-Fri,07:10,2,Mill,5,1,32,6,48,0",
    "7,,Mon-Fri,07:10,3,Market,5,1,20,10,29,0",
  ]
}

test "corrections that cancel within a trip aren't in its load's corrected_percent" {
  expect lines_for(counts_of(["Depot", "Mill"], [("7,2026-03-02,07:10", "11/1 0/10")]))
    == ["7,,Mon-Fri,07:10,1,Depot,1,0,10,0,10,0"]
}

const header = "route,direction,trip,date,departure,sequence,stop,on,off\n"

test "twenty buses that leave together are one departure" {
  var counts = Text(header), quay = `"Quay, ""East"""`
  for load in 1..=20 {
    counts.add("N 1,out,{load},2026-03-06,25:10,10,{quay},{load},0\n")
    counts.add("N 1,out,{load},2026-03-06,25:10,20,Depot,0,{load}\n")
  }

  expect lines_for(counts, crowded: 18)
    == [`N 1,out,Mon-Fri,25:10,10,"Quay, ""East""",20,0,11,0,17,3`]
}

test "directions that differ in case are kept apart, and a sequence is written as a plain number" {
  rows = """
    7,Out,,2026-03-02,07:10,010,Depot,5,0
    7,Out,,2026-03-02,07:10,020,Mill,0,5
    7,out,,2026-03-02,07:10,10,Depot,6,0
    7,out,,2026-03-02,07:10,20,Mill,0,6
    """
  expect lines_for(header + rows) == [
    "7,Out,Mon-Fri,07:10,10,Depot,1,0,5,0,5,0",
    "7,out,Mon-Fri,07:10,10,Depot,1,0,6,0,6,0",
  ]
}

test "any name reads back whole" (middle: Text) {
  name = "={middle.repeat(9)}z"
  cell = `"` + name.replace(`"`, `""`) + `"`
  bus = "{cell},{cell},,2026-03-02,07:00"
  counts = "{header}{bus},1,{cell},1,0\n{bus},2,Quay,0,1"
  rows = csv.rows(report_of(counts, Limits { allowance: 10, crowded: 50 }), ',')
  expect rows.size == 2 and rows[1][..6] == [name, name, "Mon-Fri", "07:00", "1", name]
}

test "a route with one stop has no legs" {
  expect lines_for(header + "7,,,2026-03-02,07:00,1,Mill,0,0").is_empty()
}

fn model_lines(counts: Str, allowance: Int, crowded: Int, trust: Trust) -> List<Text> {
  var lines = List<Text>()
  for route in model.routes_in(counts, trust) {
    busy_rows = route.slot_rows(model.Summary { by_departure: true, by_busy_day: true }, allowance)
    for at, row in route.slot_rows(model.Summary { by_departure: true }, allowance) {
      first = row.trips[0]
      days = ["Mon-Fri", "Sat", "Sun"][max(first.date.weekday() - 5, 0)]
      clock = first.clock()
      excluded = row.trips.size - row.usable_trips(allowance).size
      for stop, sequence in route.sequences[..route.sequences.size - 1] {
        figures = if row.cells[stop] is some(cell) and busy_rows[at].cells[stop] is some(busy) {
          "{cell.trips},{excluded},{cell.load},{cell.percent},{busy.load}"
        } else {
          "0,{excluded},,,"
        }

        place = "{route.name.replace(" ", ",")},{days},{clock},{sequence},Stop {sequence / 10}"
        lines.push("{place},{figures},{row.crowded_on_leg(sequence, allowance, crowded).0}")
      }
    }
  }

  lines
}

test "the report agrees with the model that the screens are compared with" (
  seed: u64,
  allowance: Allowance,
) {
  counts = model.drawn_survey(seed)
  for trust in Trust.all {
    expect lines_for(counts, allowance, 40, trust) == model_lines(counts, allowance, 40, trust)
  }
}

test "the sample's report shows the crowded 17:00 to Heath Gate" {
  lines = lines_for(sample.month())
  legs = lines.filter(line => line.starts_with("12,to Heath Gate,Mon-Fri,17:00,"))
  expect lines.size == 2312
  expect legs.filter_map(line => line.split(',').list()[8].to_int()).max() == 52
  expect legs.filter_map(line => line.split(',').list()[10].to_int()).max() == 61
}
