// These tests run the real main on a fake terminal. Time is simulated, so waiting takes no time.
import sockets { FakeSignals }
import system { FakeDisk, FakeEnv, FakeLog, FakeStdin, FakeStdout }
import unix { FakeTerminal }
import extra/tui

const counts = """
  route,date,departure,sequence,stop,on,off
  7,2026-03-02,08:00,1,Mill,12,0
  7,2026-03-02,08:00,2,Quay,0,8
  """

fn disk_with_counts() -> FakeDisk {
  var disk = FakeDisk.new()
  disk.files["march.csv"] = copy counts.bytes
  disk
}

with Env = FakeEnv { vars: Map(), arguments: ["march.csv"] },
  Fs, Disk = disk_with_counts(),
  Log = FakeLog.new(),
  Signals = FakeSignals.new(),
  Stdin = FakeStdin { input: [], stays_open: true },
  Stdout, Console = FakeStdout.new(),
  Terminal = FakeTerminal.new()

// Plays the output on a terminal emulator, up to where the program leaves the full screen.
fn last_screen() -> Text {
  var pane = tui.Pane.new(80, 24, 0)
  _ = pane.push(Stdout.out.cut_bytes("\x1b[?1049l").0)
  pane.frame(0).text()
}

test "q quits, and the terminal is put back" {
  // If the q were lost, the program would rightly keep running.
  run_as_written()
  Stdin.after(2s, "q")
  expect main() == 0 and Terminal.mode is :normal
  expect last_screen().contains("1 trip, 1 excluded")
}

test "Ctrl-C isn't a success" {
  run_as_written()
  Stdin.after(1s, "\x03")
  expect main() == 130
}

test "the terminal is put back after SIGTERM" {
  run_as_written()  // If the signal were lost, the program would rightly keep running.
  Signals.after(1s, :term)
  _ = main()
  expect Terminal.mode is :normal and Signals.exit_signal == :term
}

test "it says so if there's no terminal" {
  Terminal.attached = false
  expect main() == 1 and Log.lines.any(line => line.contains("can't use the terminal"))
}

test "--allow sets the allowed correction" {
  run_as_written()
  Env.arguments = ["--allow", "20", "march.csv"]
  Stdin.after(1s, "q")
  expect main() == 0 and last_screen().contains("1 trip, 0 excluded")
}

test "10% is allowed and 50 is crowded, unless the options say otherwise" {
  run_as_written()
  Stdin.after(1s, "q")
  expect main() == 0
  expect last_screen().contains("(over 10%)") and last_screen().contains(" 40+  50+  aboard")
}

test "--crowded sets the load that the jump looks for" {
  run_as_written()
  limit = each("10", "11")
  Env.arguments = ["--allow", "20", "--crowded", limit, "march.csv"]
  Stdin.after(1s, "c")
  Stdin.after(2s, "q")
  expect main() == 0

  // 12 on and 8 off meet at 10.
  notice = if limit == "10" { "Crowded stretch 1 of 1" } else { "Nothing here is crowded" }
  expect last_screen().contains(notice)
}

test "every file's trips are shown" {
  run_as_written()
  Env.arguments = ["march.csv", "april.csv"]
  Fs.files["april.csv"] = copy counts.replace("2026-03", "2026-04").bytes
  Stdin.after(1s, "q")
  expect main() == 0
  expect last_screen().contains("Mon  2 Mar 08:00") and last_screen().contains("Thu  2 Apr 08:00")
}

test "--sample prints counts" {
  run_as_written()
  Env.arguments = ["--sample"]
  expect main() == 0 and Stdout.out.starts_with("route,direction,date,")
}

test "--report needs no terminal, and obeys --allow and --crowded" {
  run_as_written()
  Terminal.attached = false
  (options, figures) = each(("", "0,1,,,,0"), ("--allow 20 --crowded 10", "1,0,10,20,10,1"))
  Env.arguments = "--report {options} march.csv".words().map(word => Text(word))
  expect main() == 0 and Log.lines.is_empty()
  expect Stdout.out.utf8_lossy().cut('\n').1 == "7,,Mon-Fri,08:00,1,Mill,{figures}\n"
}

test "--trust-ons covers every file and route" {
  run_as_written()
  Env.arguments =
    "--report --allow 20 march.csv --trust-ons nine.csv".words().map(word => Text(word))
  Fs.files["nine.csv"] = copy counts.replace("7,", "9,").bytes
  expect main() == 0
  expect Stdout.out.utf8_lossy().lines()[1..]
    == ["7,,Mon-Fri,08:00,1,Mill,1,0,12,0,12,0", "9,,Mon-Fri,08:00,1,Mill,1,0,12,0,12,0"]
}

test "the screen follows --trust-ons, and says so" {
  run_as_written()
  Env.arguments = ["--trust-ons", "march.csv"]
  Stdin.after(1s, "q")
  expect main() == 0
  expect last_screen().lines()[0].contains("ons trusted") and last_screen().contains("12 aboard")
}

test "--trust-ons does nothing to --sample" {
  run_as_written()
  Env.arguments = ["--sample", "--trust-ons"]
  expect main() == 0 and Stdout.out.utf8_lossy() == sample.month()
}

test "--report prints nothing if any counts are bad" {
  run_as_written()
  Env.arguments = ["--report", "march.csv", "march.csv"]
  expect main() == 1 and Stdout.out.is_empty()
  expect Log.lines == ["busload: march.csv: line 2: this trip already has a row for stop 1"]
}

test "a wrong command line is refused" {
  line = each(
    "",
    "--sample march.csv",
    "--allow 101 march.csv",
    "--crowded 0 march.csv",
    "--report",
    "--report --sample",
    "--report --sample march.csv",
  )
  Env.arguments = line.words().map(word => Text(word))
  expect main() == 2
}

test "a bad row is reported with its file and line" {
  run_as_written()
  Env.arguments = ["march.csv", "again.csv"]
  Fs.files["again.csv"] = copy counts.bytes
  expect main() == 1
  expect Log.lines == [`busload: again.csv: line 2: this trip already has a row for stop 1`]
}

test "a missing file is reported" {
  run_as_written()
  Env.arguments = ["april.csv"]
  expect main() == 1 and Log.lines == [`busload: "april.csv": no such file or folder`]
}

test "a file with only a header is reported" {
  run_as_written()
  Fs.files["march.csv"] = copy counts.lines()[0].bytes
  expect main() == 1 and Log.lines == ["busload: there are no counts to show"]
}

const columns = "route,date,departure,sequence,stop,on,off"

// The rows of a trip that carries 53. `extras` has what follows each row's counts.
fn crowded_trip(extras: [Str] = ["", "", ""], route: Int = 7, day: Int = 2) -> Text {
  var text = ""
  for at, visit in ["1,Depot,45,0", "2,Mill,8,0", "3,Quay,0,53"] {
    text.add("{route},2026-03-0{day},07:10,{visit}{extras[at]}\n")
  }

  text
}

// Saves the texts as 1.csv, 2.csv and so on, and names them on the command line.
fn give_files(texts: [Str]) {
  run_as_written()
  Env.arguments = []
  for at, text in texts {
    Fs.files["{at + 1}.csv"] = copy text.bytes
    Env.arguments.push("{at + 1}.csv")
  }
}

fn expect_refusal(texts: [Str], message: Str) {
  give_files(texts)
  if each(true, false) { Env.arguments.push("--report") } else { Stdin.after(1s, "q") }
  expect main() == 1 and Stdout.out.is_empty()
  expect Log.lines == ["busload: {message}"]
}

test "a trip with one blank direction is refused" {
  heading = "{columns},direction\n"
  (directions, reason) = each(
    ([",out", ",", ",out"], "this row has no direction, but an earlier row of its route has one"),
    ([",", ",out", ",out"], "this row has a direction, but an earlier row of its route has none"),
  )
  expect_refusal([heading + crowded_trip(directions)], "1.csv: line 3: {reason}")
}

test "a route is refused if just one of its files has directions" {
  expect_refusal(
    [
      "{columns},direction\n{crowded_trip([",out", ",out", ",out"])}",
      "{columns}\n{crowded_trip(day: 3)}",
    ],
    "2.csv: line 2: this row has no direction, but an earlier row of its route has one",
  )
}

const lacks_label = "this row has no trip label, but an earlier row that leaves with it has one"
const has_label = "this row has a trip label, but an earlier row that leaves with it has none"

test "a trip with one blank label is refused" {
  expect_refusal(
    ["{columns},trip\n{crowded_trip([",A", ",", ",A"])}"],
    "1.csv: line 3: {lacks_label}",
  )
}

test "a trip isn't counted twice if just one of its files has labels" {
  unlabeled = "{columns}\n{crowded_trip()}"
  labeled = "{columns},trip\n{crowded_trip([",A", ",A", ",A"])}"
  if each(true, false) {
    expect_refusal([unlabeled, labeled], "2.csv: line 2: {has_label}")
  } else {
    expect_refusal([labeled, unlabeled], "2.csv: line 2: {lacks_label}")
  }
}

fn expect_report(text: Str, rows: [Str]) {
  give_files([text])
  Env.arguments.push("--report")
  expect main() == 0 and Stdout.out.utf8_lossy().lines()[1..] == rows
}

test "another day needs no labels, and another route no directions" {
  text = "{columns},direction,trip\n"
    + crowded_trip([",out,A"; 3])
    + crowded_trip([",out,B"; 3])
    + crowded_trip([",out,"; 3], day: 3)
    + crowded_trip([",,"; 3], route: 8)
  expect_report(text, [
    "7,out,Mon-Fri,07:10,1,Depot,3,0,45,0,45,0",
    "7,out,Mon-Fri,07:10,2,Mill,3,0,53,0,53,3",
    "8,,Mon-Fri,07:10,1,Depot,1,0,45,0,45,0",
    "8,,Mon-Fri,07:10,2,Mill,1,0,53,0,53,1",
  ])
}

fn below_empty_rows() -> Text { ",,,,,,\n,,,,,,\n{columns}\n{crowded_trip()}" }

test "a spreadsheet's empty rows above the headings are skipped" {
  expect_report(below_empty_rows().replace(",", each(",", ";")), [
    "7,,Mon-Fri,07:10,1,Depot,1,0,45,0,45,0",
    "7,,Mon-Fri,07:10,2,Mill,1,0,53,0,53,1",
  ])
}

test "empty rows above the headings count in line numbers" {
  expect_refusal(
    [below_empty_rows().replace("Mill,8", "Mill,")],
    `1.csv: line 5: column on should be a whole number, 0 or more, not ""`,
  )
}
