// Types into the built program, PROGRAM, on a terminal of its own, and checks what it draws.
import exec
import io
import net
import settings
import tasks
import extra/tui
import /src/sample

// Plays the program's output on `screen`, which is a terminal emulator, until that shows `text`.
fn wait_for(terminal: net.Conn, edit screen: tui.Pane, text: Str) {
  while not screen.frame(0).text().contains(text) {
    output = tasks.limit_waits(60s, () => terminal.next()) catch _ { none }
    _ = screen.push(output else panic("it didn't show {text}, but {screen.frame(0).text()}"))
  }
}

// A bus every 3 minutes for a month, on a route with 80 stops: about a million rows. One person
// rides from each stop to the next, but nobody is counted off the month's last trip.
fn busy_month() -> Text {
  var text = "route,date,departure,sequence,stop,on,off\n"
  for day in 1..=31 {
    for minute in 300..1500 by 3 {
      departure = "2026-03-{day.zero_pad(2)},{minute / 60}:{(minute % 60).zero_pad(2)}"
      for stop in 1..=80 {
        on = if stop == 80 { 0 } else { 1 }
        off = if stop == 1 or (day, minute) == (31, 1497) { 0 } else { 1 }
        text.add("1,{departure},{stop},Stop {stop},{on},{off}\n")
      }
    }
  }

  text
}

// Opens the counts, and for each step types its keys and waits for its text. Then it quits.
fn explore(counts: Str, steps: [(Str, Str)]) {
  program = settings.program("PROGRAM") else panic("PROGRAM isn't set")
  options = exec.Start {
    input: :terminal,
    output: :terminal,
    rows: 24,
    columns: 80,
    input_permit: exec.any_input(),
  }

  io.save("march.csv", counts)
  :started(child) = exec.start("{program} march.csv", options) else panic("it didn't start")
  terminal = Exec.stream(child, :input) else panic("it has no terminal")
  var screen = tui.Pane.new(80, 24, 0)
  for (keys, text) in steps {
    terminal.add(keys.bytes)
    wait_for(terminal, edit screen, text)
  }

  terminal.add("q".bytes)

  // Read to the end, since it can't end while the terminal's buffer is full.
  while tasks.limit_waits(60s, () => terminal.next()) is not none {}
  if not exec.wait_for_end(child) is :exited(0) { panic("it didn't end cleanly") }
}

fn main() {
  explore(sample.month(), [
    ("", "Route 12 to Harbor"),
    ("c", "Crowded stretch 1 of"),
    ("-", "Mon-Fri 08:00: averages"),
    ("+x+", "Whole trip"),
    ("\ttg{"j".repeat(22)}", "15 of 21 anywhere"),
    ("\x1b[Hbc", "61 aboard on 2026-03-24 17:00"),
    ("+", "2026-03-24 17:00: balanced"),
  ])

  explore(busy_month(), [
    ("", "12,400 trips, 1 excluded"),
    ("c", "Nothing here is crowded"),
    ("x", "2026-03-31 24:57: excluded"),
    ("-", "1 aboard over 439 trips"),
    ("t", "Departure 381 of 1200"),
    ("b", "1 aboard on 2026-03-02 24:00"),
    ("c", "Nothing here is crowded"),
  ])
}
