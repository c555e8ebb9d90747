const header = "route,date,departure,sequence,stop,on,off\n"

fn routes_in(files: [Str]) -> List<Route> {
  var survey = Survey.new()
  for text in files { survey.add_csv(text) }
  survey.into_routes(:neither)
}

fn complaint(text: Str) -> Text {
  _ = routes_in([text]) catch e { return e.message().unquoted() }
  "no complaint"
}

test "rows in any order become trips in order of departure, with their stops in order" {
  rows = """
    7,2026-03-03,6:00,20,Mill,0,4
    7,2026-03-02,25:10,30,Quay,0,2
    7,2026-03-02,25:10,5,Depot,3,0
    7,2026-03-03,06:00:00,5,Depot,4,0
    """
  [only] = routes_in([header + rows]) else panic("there's one route")
  expect only.stops.map(stop => stop.name) == ["Depot", "Mill", "Quay"]
  expect only.trips.map(trip => (trip.departure.date.day, trip.departure.time / 60))
    == [(2, 25 * 60 + 10), (3, 6 * 60)]
  expect only.trips[0].stops == [0, 2] and only.trips[1].stops == [0, 1]
  expect only.trips[0].raw == Counts { ons: [3, 0], offs: [0, 2] }
}

test "directions are separate routes, and a trip label separates buses that leave together" {
  routes = routes_in([
    """
      route,direction,trip,date,departure,sequence,stop,on,off
      7,out,a,2026-03-02,08:00,1,Depot,0,0
      7,out,b,2026-03-02,08:00,1,Depot,0,0
      7,back,a,2026-03-02,08:00,1,Quay,0,0
      """,
  ])
  expect routes.map(one => (one.name(), one.trips.size)) == [("7 out", 2), ("7 back", 1)]
}

test "a route isn't mixed with a direction of another that reads the same" {
  routes = routes_in([
    """
      route,direction,date,departure,sequence,stop,on,off
      7 North,,2026-03-02,08:00,1,Depot,0,0
      7,North,2026-03-02,08:30,1,Depot,0,0
      """,
  ])
  expect routes.map(one => one.trips.size) == [1, 1]
  expect routes.map(one => (one.key.route, one.key.direction)) == [("7 North", ""), ("7", "North")]
}

// With so few characters, any way of joining a route to its direction is likely to be ambiguous.
test "two rows share a route exactly when their routes and their directions match" (mark: Char) {
  names: List<Text> = ["7", "77", "7 7", "7{mark}7", "7 {mark} 7"]
  var text = "route,direction,trip,date,departure,sequence,stop,on,off\n"
  var expected = Map<(Text, Text), List<Text>>(), bus = 0
  undirected = names[each(0..names.size)]
  for name in names + names {
    directions: List<Text> = if name == undirected { [""] } else { names }
    for direction in directions {
      bus += 1
      label = bus.zero_pad(2)
      cells = [name, direction].map(cell => `"` + cell.replace(`"`, `""`) + `"`)
      text.add("{cells.join(",")},{label},2026-03-02,08:00,1,Depot,0,0\n")
      expected.get_or_insert((name, direction), []).push(label)
    }
  }

  expect routes_in([text]).map(one => one.trips.map(trip => trip.departure.label))
    == expected.values()
}

test "a trip can be spread over files, and a loop can visit a stop twice" {
  routes = routes_in([
    header + "7,2026-03-02,08:00,1,Depot,2,0",
    header + "7,2026-03-02,08:00,2,Depot,0,2",
  ])
  expect routes[0].trips.size == 1 and routes[0].stops.size == 2
}

test "a spreadsheet's export is read" {
  text = "\u{feff}Off; ON ;Stop;Sequence;Departure;Date;Route;Surveyor\r\n"
    + "1; 3 ;\"Mill; north\";1;08:00;2026-03-02;7;Ann\r\n;;;;;;;\r\n"
  routes = routes_in([text])
  expect routes[0].stops[0].name == "Mill; north"
  expect routes[0].trips[0].raw == Counts { ons: [3], offs: [1] }
}

test "no kind of space around a heading or a cell changes what's read" {
  rows = [
    "route,direction,trip,date,departure,sequence,stop,on,off",
    "7,out,a,2026-03-02,08:00,1,Depot,2,0",
    "7,out,a,2026-03-02,08:00,2,Mill,0,2",
    ",,,,,,,,",
  ]

  var cells = rows.map(row => row.split(',').map(cell => Text(cell)))
  space = each(" ", "\u{a0}", "\u{3000}")
  edit padded = cells[each(1, 0, 3)][each(0..9)]
  padded = "{space}{padded}{space}"

  routes = routes_in([cells.map(row => row.join(",")).join("\n")])
  expect routes.map(one => one.name()) == ["7 out"]
  expect routes[0].stops.map(stop => stop.name) == ["Depot", "Mill"]
  expect routes[0].trips.map(trip => trip.raw) == [Counts { ons: [2, 0], offs: [0, 2] }]
}

test "a bad cell is refused, with its line" {
  expect complaint(header + "7,2026-02-30,08:00,1,Mill,1,0")
    == "line 2: column date should be a date such as 2026-03-02, not 2026-02-30"
  expect complaint(header + "7,2026-03-02,08:00,1,,1,0")
    == `line 2: column stop should be a name, not ""`

  count = each("-1", "1.5", "many", "99999999999999999999")
  expect complaint(header + "\n7,2026-03-02,08:00,1,Mill,{count},0")
    == "line 3: column on should be a whole number, 0 or more, not {count}"
}

test "a count that's left blank isn't taken for 0" {
  expect complaint(header + "7,2026-03-02,08:00,1,Mill,1,")
    == `line 2: column off should be a whole number, 0 or more, not ""`
}

test "rows that contradict each other are refused" {
  first = header + "7,2026-03-02,08:00,1,Mill,1,0\n"
  expect complaint(first + "7,2026-03-02,08:00,1,Mill,2,0")
    == "line 3: this trip already has a row for stop 1"
  expect complaint(first + "7,2026-03-02,09:00,1,Quay,2,0")
    == "line 3: stop 1 of this route is Quay here, but was Mill before"
}

test "a row that's wrong in several ways is refused for its cells, its direction, and then its stop" {
  above = """
    route,direction,trip,date,departure,sequence,stop,on,off
    7,out,A,2026-03-02,07:10,1,Depot,5,0
    """
  expect complaint("{above}\n7,,,2026-03-02,07:10,1,Mill,x,0")
    == "line 3: column on should be a whole number, 0 or more, not x"
  expect complaint("{above}\n7,,,2026-03-02,07:10,1,Mill,5,0")
    == "line 3: this row has no direction, but an earlier row of its route has one"
  expect complaint("{above}\n7,out,,2026-03-02,07:10,1,Mill,5,0")
    == "line 3: stop 1 of this route is Mill here, but was Depot before"
}

test "a trip's counts can add up to a billion, and no more" {
  first = header + "7,2026-03-02,08:00,1,Mill,600000000,0\n7,2026-03-02,08:00,2,Quay,"
  expect routes_in([first + "0,400000000"])[0].trips[0].people_counted == max_people
  expect complaint(first + each("0,400000001", "400000001,0", "9223372036854775807,1"))
    == "line 3: this trip's counts add up to more than a billion"
}

test "a file that isn't a table of counts is refused" {
  expect complaint("") == "line 1: there's no column called route"
  expect complaint("route,date,departure,sequence,stop,on\n")
    == "line 1: there's no column called off"
  expect complaint(header + "7,\"2026") == "line 2: a quote isn't closed"
}

test "headings that differ only in case are the same heading twice" {
  expect complaint("route,date,departure,sequence,stop,on,off,ON\n")
    == "line 1: two columns have the same name"
}

test "a missing column is reported on the header's own line" {
  blank_lines = each(0..3)
  expect complaint("\n".repeat(blank_lines) + "route,date,departure,sequence,stop,on\n")
    == "line {blank_lines + 1}: there's no column called off"
}

test "any empty rows above the headings change nothing but the line numbers" (
  count: u8,
  blanks: [u8; 7],
  has_byte_order_mark: Bool,
  has_cr: Bool,
) {
  separator = each(",", ";", "\t", "|")
  cells: List<Text> = ["", " ", "\u{a0}", `""`, "\" \n\"", "\t"]
  empty_row = blanks.map(at => cells[at % cells.size]).join(separator) + "\n"
  above = (if has_byte_order_mark { "\u{feff}" } else { "" }) + empty_row.repeat(count)
  counts = header + "7,2026-03-02,08:00,1,Mill,3,1\n"
  text = (above + counts.replace(",", separator)).replace("\n", if has_cr { "\r\n" } else { "\n" })
  expect routes_in([text]) == routes_in([counts])

  line = above.count("\n") + 1
  expect complaint(text.replace("off", "of")) == "line {line}: there's no column called off"
  expect complaint(text.replace("Mill", `"Mill`)) == "line {line + 1}: a quote isn't closed"
  expect complaint(text.replace("Mill", ""))
    == "line {line + 1}: column stop should be a name, not \"\""
}

test "a row above the headings isn't skipped if it has anything in it" {
  expect complaint(",,,,,,\n{each("March", `","`, `""""`)},,,,,,\n{header}")
    == "line 2: there's no column called route"
}

test "a file of empty rows is refused" {
  expect complaint(",,,,,,\n,,,,,,{each("", "\n")}") == "line 3: there's no column called route"
}

test "no text in a cell causes a panic" (cell: Text, column: u8) {
  var cells: List<Text> = ["7", "2026-03-02", "08:00", "1", "Mill", "1", "0"]
  cells[column % 7] = cell
  _ = complaint(header + cells.join(","))
}

test "every row ends up in its trip, unchanged" (rows: Map<(Bool, u8, u8), (u16, u16)>) {
  var text = Text(header)
  for (is_late, day, sequence), (on, off) in rows {
    text.add("{day % 2},2026-03-0{1 + day / 2 % 8},{day / 16}:{if is_late { 30 } else { 10 }},")
    text.add("{sequence},Stop {sequence},{on},{off}\n")
  }

  var found = Map<(Bool, u8, u8), (u16, u16)>()
  for one in routes_in([text]) {
    for trip in one.trips {
      (date, at) = (trip.departure.date, trip.departure.time)
      day = u8(
        (one.name().to_int() else panic("it's 0 or 1")) + 2 * (date.day - 1) + 16 * (at / 3600)
      )
      for visit, stop in trip.stops {
        key = (at % 3600 == 1800, day, u8(one.stops[stop].sequence))
        found[key] = (u16(trip.raw.ons[visit]), u16(trip.raw.offs[visit]))
      }
    }
  }

  expect found == rows
}

// With so few values, drawn rows often share a route, or leave together.
type Choice = Int where 0 <= it <= 1

table OptionalCell | text: Str {
  empty            | ""
  spaces           | " \u{a0}"
  first            | "a"
  second           | "b"
}

fn OptionalCell.is_blank(self) -> Bool { self is :empty | :spaces }

type DrawnRow {
  route: Choice = 0,
  day: Choice = 0,
  second: Choice = 0,
  direction: OptionalCell,
  label: OptionalCell,
}

type DrawnFile { rows: List<DrawnRow>, omits_blank_columns: Bool } where rows.size <= 4

fn DrawnRow.disagrees_with(self, other: DrawnRow) -> Bool {
  if @route != other.route { return false }
  if @direction.is_blank() != other.direction.is_blank() { return true }
  (@direction.is_blank() or @direction == other.direction)
    and (@day, @second) == (other.day, other.second)
    and @label.is_blank() != other.label.is_blank()
}

// Each row has a stop of its own, so that it can't be refused as a second row for one.
fn DrawnFile.text(self, first_stop: Size) -> Text {
  has_directions = not @omits_blank_columns or @rows.any(row => not row.direction.is_blank())
  has_labels = not @omits_blank_columns or @rows.any(row => not row.label.is_blank())
  var text = Text(header.trim())
  if has_directions { text.add(",direction") }
  if has_labels { text.add(",trip") }
  for at, row in @rows {
    text.add("\n{row.route},2026-03-1{row.day},07:10:0{row.second},{first_stop + at},Mill,0,0")
    if has_directions { text.add(",{row.direction.text}") }
    if has_labels { text.add(",{row.label.text}") }
  }

  text
}

fn refused_line(edit survey: Survey, text: Str) -> Int? {
  survey.add_csv(text) catch e { return e.line }
  none
}

fn expect_first_disagreement(files: [DrawnFile]) {
  var survey = Survey.new(), earlier = List<DrawnRow>()
  for file in files {
    refused = refused_line(edit survey, file.text(first_stop: earlier.size))
    for at, row in file.rows {
      if earlier.any(other => row.disagrees_with(other)) {
        expect refused == at + 2
        return
      }

      earlier.push(row)
    }

    expect refused is none
  }

  trips = survey.into_routes(:neither).flat_map(one => one.trips)
  expect trips.sum(trip => trip.stops.size) == earlier.size
}

test "files load, up to the first row that disagrees with an earlier one over a blank" (
  files: List<DrawnFile>,
) {
  expect_first_disagreement(files)
}

test "of any two rows, the second is refused exactly if they disagree over a blank" {
  cells = OptionalCell.all
  rows = cells.flat_map(direction => cells.map(label => DrawnRow { direction, label }))
  (route, day, second) = (each(0, 1), each(0, 1), each(0, 1))
  for first in rows {
    for other in rows {
      later = DrawnRow { ..other, route, day, second }
      expect_first_disagreement([DrawnFile { rows: [first, later], omits_blank_columns: true }])
    }
  }
}
