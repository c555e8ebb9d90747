// These tests run the real main on a fake terminal. Time is simulated, so waiting takes no time.
import sockets { FakeSignals }
import system { FakeDisk, FakeEnv, FakeLog, FakeStdin, FakeStdout }
import unix { FakeTerminal }
import extra/tui

const columns = "route,date,departure,sequence,stop,on,off"
const counts = """
  {columns}
  7,2026-03-02,08:00,1,Mill,12,0
  7,2026-03-02,08:00,2,Quay,0,8
  """

fn disk_with_counts() -> FakeDisk {
  var disk = FakeDisk.new()
  disk.files["march.csv"] = copy counts.bytes
  disk
}

with Env = FakeEnv { vars: Map(), arguments: ["march.csv"] },
  Fs, Disk = disk_with_counts(),
  Log = FakeLog.new(),
  Signals = FakeSignals.new(),
  Stdin = FakeStdin { input: [], stays_open: true },
  Stdout, Console = FakeStdout.new(),
  Terminal = FakeTerminal.new()

// Plays the output on a terminal emulator, up to where the program leaves the full screen.
fn last_screen() -> Text {
  var pane = tui.Pane.new(80, 24, 0)
  _ = pane.push(Stdout.out.cut_bytes("\x1b[?1049l").0)
  pane.frame(0).text()
}

// Saves the texts as 1.csv, 2.csv and so on, and names them on the command line.
fn give_files(texts: [Str]) {
  Env.arguments = []
  for at, text in texts {
    Fs.files["{at + 1}.csv"] = copy text.bytes
    Env.arguments.push("{at + 1}.csv")
  }
}

// Puts these before the files on the command line.
fn give_options(options: Str) {
  Env.arguments = options.words().map(word => Text(word)) + Env.arguments
}

// Runs the program, types the keys and then q, and returns what it showed last.
fn screen_after(typed: Str = "") -> Text {
  run_as_written()  // If the q were lost, the program would rightly keep running.
  if not typed.is_empty() { Stdin.after(1s, typed) }
  Stdin.after(2s, "q")
  expect main() == 0
  last_screen()
}

// `rows` are the report's lines after its heading.
fn expect_report(rows: [Str]) {
  run_as_written()
  give_options("--report")
  expect main() == 0 and Log.lines.is_empty()
  expect Stdout.out.utf8_lossy().cut('\n').1 == rows.join("\n") + "\n"
}

// With or without --report, it prints nothing but this message.
fn expect_refusal(message: Str) {
  run_as_written()
  if each(true, false) { give_options("--report") } else { Stdin.after(1s, "q") }
  expect main() == 1 and Stdout.out.is_empty()
  expect Log.lines == ["busload: {message}"]
}

// The example in README.md

const example = """
  route,date,departure,sequence,stop,on,off
  7,2026-03-02,07:10,1,Depot,20,0
  7,2026-03-02,07:10,2,Mill,10,5
  7,2026-03-02,07:10,3,Quay,0,25
  7,2026-03-02,08:10,1,Depot,40,0
  7,2026-03-02,08:10,2,Mill,25,5
  7,2026-03-02,08:10,3,Quay,0,54
  7,2026-03-03,08:10,1,Depot,35,0
  7,2026-03-03,08:10,2,Mill,20,5
  7,2026-03-03,08:10,3,Quay,0,50
  7,2026-03-04,08:10,1,Depot,45,0
  7,2026-03-04,08:10,2,Mill,20,5
  7,2026-03-04,08:10,3,Quay,0,20
  """

test "the example opens on its four trips" {
  give_files([example])
  expect screen_after().starts_with("""
    Route 7 (1/1)  4 trips, 1 excluded (over 10%)
    Stops 1-3 of 3         ┌Depot
    Trip 1 of 4                ┌Mill
                correction         ┌Quay
    Mon  2 Mar 07:10        20  25   ·
    Mon  2 Mar 08:10    5%  38▁ 57▁  ·
    Tue  3 Mar 08:10        35  50   ·
    Wed  4 Mar 08:10 ✗ 45%  25▆ 29█  ·
    """)
}

test "in the example, t and c find the crowded 08:10" {
  give_files([example])
  screen = screen_after("tc")
  expect screen.lines()[4..6] + screen.lines()[19..22] == [
    "Mon-Fri 07:10      1/1  20  25   ·",
    "Mon-Fri 08:10      2/3  37▁ 54▁  ·",
    "54 aboard over 2 trips, 3% rests on corrections: Mill → Quay",
    "Mon-Fri 08:10: averages 2 trips, and leaves out 1",
    "2 of 2 trips crowded on this leg, and 2 of 2 anywhere",
  ]
}

test "the example's report has that departure too" {
  give_files([example])
  expect_report([
    "7,,Mon-Fri,07:10,1,Depot,1,0,20,0,20,0",
    "7,,Mon-Fri,07:10,2,Mill,1,0,25,0,25,0",
    "7,,Mon-Fri,08:10,1,Depot,2,1,37,3,38,0",
    "7,,Mon-Fri,08:10,2,Mill,2,1,54,3,57,2",
  ])
}

// The terminal

test "q quits, and the terminal is put back" {
  expect screen_after().contains("1 trip, 1 excluded")
  expect Terminal.mode is :normal
}

test "Ctrl-C isn't a success" {
  run_as_written()
  Stdin.after(1s, "\x03")
  expect main() == 130
}

test "the terminal is put back after SIGTERM" {
  run_as_written()  // If the signal were lost, the program would rightly keep running.
  Signals.after(1s, :term)
  _ = main()
  expect Terminal.mode is :normal and Signals.exit_signal == :term
}

test "it says so if there's no terminal" {
  Terminal.attached = false
  expect main() == 1 and Log.lines.any(line => line.contains("can't use the terminal"))
}

// The command line

test "--allow sets the allowed correction" {
  give_options("--allow 20")
  expect screen_after().contains("1 trip, 0 excluded")
}

test "10% is allowed and 50 is crowded, unless the options say otherwise" {
  screen = screen_after()
  expect screen.contains("(over 10%)") and screen.contains(" 40+  50+  aboard")
}

test "--crowded sets the load that the jump looks for" {
  limit = each("10", "11")
  give_options("--allow 20 --crowded {limit}")

  // 12 on and 8 off meet at 10.
  notice = if limit == "10" { "Crowded stretch 1 of 1" } else { "Nothing here is crowded" }
  expect screen_after("c").contains(notice)
}

test "every file's trips are shown" {
  give_files([counts, counts.replace("2026-03", "2026-04")])
  screen = screen_after()
  expect screen.contains("Mon  2 Mar 08:00") and screen.contains("Thu  2 Apr 08:00")
}

test "--sample prints counts" {
  run_as_written()
  Env.arguments = ["--sample"]
  expect main() == 0 and Stdout.out.starts_with("route,direction,date,")
}

test "--report needs no terminal, and obeys --allow and --crowded" {
  Terminal.attached = false
  (options, figures) = each(("", "0,1,,,,0"), ("--allow 20 --crowded 10", "1,0,10,20,10,1"))
  give_options(options)
  expect_report(["7,,Mon-Fri,08:00,1,Mill,{figures}"])
}

test "--trust-ons covers every file and route" {
  give_files([counts, counts.replace("7,", "9,")])
  Env.arguments = ["--allow", "20", "1.csv", "--trust-ons", "2.csv"]
  expect_report(["7,,Mon-Fri,08:00,1,Mill,1,0,12,0,12,0", "9,,Mon-Fri,08:00,1,Mill,1,0,12,0,12,0"])
}

test "the screen follows --trust-ons, and says so" {
  give_options("--trust-ons")
  screen = screen_after()
  expect screen.lines()[0].contains("ons trusted") and screen.contains("12 aboard")
}

test "--trust-ons does nothing to --sample" {
  run_as_written()
  Env.arguments = ["--sample", "--trust-ons"]
  expect main() == 0 and Stdout.out.utf8_lossy() == sample.month()
}

test "a wrong command line is refused" {
  line = each(
    "",
    "--sample march.csv",
    "--allow 101 march.csv",
    "--crowded 0 march.csv",
    "--report",
    "--report --sample",
    "--report --sample march.csv",
  )
  Env.arguments = line.words().map(word => Text(word))
  expect main() == 2
}

// The files

test "a bad row is reported with its file and line, even if one file is named twice" {
  give_files([counts, counts])
  second = each("2.csv", "1.csv")
  Env.arguments = ["1.csv", second]
  expect_refusal("{second}: line 2: this trip already has a row for stop 1")
}

test "a missing file is reported" {
  Env.arguments = ["april.csv"]
  expect_refusal(`"april.csv": no such file or folder`)
}

test "a file with only a header is reported" {
  give_files([columns])
  expect_refusal("there are no counts to show")
}

// The rows of a trip that carries 53. `extras` has what follows each row's counts.
fn crowded_trip(extras: [Str] = ["", "", ""], route: Int = 7, day: Int = 2) -> Text {
  var text = ""
  for at, visit in ["1,Depot,45,0", "2,Mill,8,0", "3,Quay,0,53"] {
    text.add("{route},2026-03-0{day},07:10,{visit}{extras[at]}\n")
  }

  text
}

test "a trip with one blank direction is refused" {
  heading = "{columns},direction\n"
  (directions, reason) = each(
    ([",out", ",", ",out"], "this row has no direction, but an earlier row of its route has one"),
    ([",", ",out", ",out"], "this row has a direction, but an earlier row of its route has none"),
  )
  give_files([heading + crowded_trip(directions)])
  expect_refusal("1.csv: line 3: {reason}")
}

test "a route is refused if just one of its files has directions" {
  give_files([
    "{columns},direction\n{crowded_trip([",out", ",out", ",out"])}",
    "{columns}\n{crowded_trip(day: 3)}",
  ])
  expect_refusal(
    "2.csv: line 2: this row has no direction, but an earlier row of its route has one"
  )
}

const lacks_label = "this row has no trip label, but an earlier row that leaves with it has one"
const has_label = "this row has a trip label, but an earlier row that leaves with it has none"

test "a trip with one blank label is refused" {
  give_files(["{columns},trip\n{crowded_trip([",A", ",", ",A"])}"])
  expect_refusal("1.csv: line 3: {lacks_label}")
}

test "a trip isn't counted twice if just one of its files has labels" {
  unlabeled = "{columns}\n{crowded_trip()}"
  labeled = "{columns},trip\n{crowded_trip([",A", ",A", ",A"])}"
  if each(true, false) {
    give_files([unlabeled, labeled])
    expect_refusal("2.csv: line 2: {has_label}")
  } else {
    give_files([labeled, unlabeled])
    expect_refusal("2.csv: line 2: {lacks_label}")
  }
}

test "another day needs no labels, and another route no directions" {
  text = "{columns},direction,trip\n"
    + crowded_trip([",out,A"; 3])
    + crowded_trip([",out,B"; 3])
    + crowded_trip([",out,"; 3], day: 3)
    + crowded_trip([",,"; 3], route: 8)
  give_files([text])
  expect_report([
    "7,out,Mon-Fri,07:10,1,Depot,3,0,45,0,45,0",
    "7,out,Mon-Fri,07:10,2,Mill,3,0,53,0,53,3",
    "8,,Mon-Fri,07:10,1,Depot,1,0,45,0,45,0",
    "8,,Mon-Fri,07:10,2,Mill,1,0,53,0,53,1",
  ])
}

fn below_empty_rows() -> Text { ",,,,,,\n,,,,,,\n{columns}\n{crowded_trip()}" }

test "a spreadsheet's empty rows above the headings are skipped" {
  give_files([below_empty_rows().replace(",", each(",", ";"))])
  expect_report([
    "7,,Mon-Fri,07:10,1,Depot,1,0,45,0,45,0",
    "7,,Mon-Fri,07:10,2,Mill,1,0,53,0,53,1",
  ])
}

test "empty rows above the headings count in line numbers" {
  give_files([below_empty_rows().replace("Mill,8", "Mill,")])
  expect_refusal(`1.csv: line 5: column on should be a whole number, 0 or more, not ""`)
}

test "empty rows above the headings can have a separator of their own, but only one" {
  rest = "{columns}\n7,2026-03-02,07:10,1,Depot,5,0\n7,2026-03-02,07:10,2,Mill,0,5\n"
  if each(true, false) {
    give_files([";;\n;;\n{rest}"])
    expect_report(["7,,Mon-Fri,07:10,1,Depot,1,0,5,0,5,0"])
  } else {
    give_files([";;\n|\n{rest}"])
    expect_refusal("1.csv: line 2: there's no column called route")
  }
}
