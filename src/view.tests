// The lines above and below the figures, the help, and the screen as a whole.
import time
import ./helpers { app_of, counts_of, small_app, ticket_machine_counts }
import ./limits { CrowdedLoad }
import ./sample
import ./screens { Screen, small_screen, trusted_screen }

// The top line

test "the top line says that the ons are trusted, at every zoom" {
  expect trusted_screen().after(each("", "+", "-", "t", "tb")).lines()[0]
    == "Route 7 (1/1)  ons trusted  6 trips, 1 excluded (over 10%)"
}

test "unless the ons are trusted, they share the correction, and the top line has no mark" {
  lines = Screen.new(app_of(ticket_machine_counts())).lines()
  expect lines[0] == "Route 7 (1/1)  6 trips, 1 excluded (over 10%)"
  expect lines[4] == "Mon  2 Mar 07:10    8%  37▁ 48▁ 29▁  ·"
}

test "at 80 columns, the sample's top line loses nothing to the mark" {
  typed = each("", "\t") + each("", "<", ">").repeat(90)
  expect Screen.new(app_of(sample.month(), trust: :ons)).after(typed).lines()[0]
    == Screen.new(app_of(sample.month())).after(typed).lines()[0].replace(")  ", ")  ons trusted  ")
}

test "a long route name makes room for the mark and for large figures" {
  var text = "route,trip,date,departure,sequence,stop,on,off\n"
  for bus in 0..1000 {
    text.add("7 to the Airport's North Terminal,{bus},2026-03-02,7:00,1,A,1,0\n")
  }

  expect Screen.new(app_of(text, trust: :ons)).lines()[0]
    == "Route 7 to the Airpo… (1/1)  ons trusted  1,000 trips, 1,000 excluded (over 10%)"
}

// The bottom line and the help

test "a jump says what it found, until the next key" {
  expect small_screen().after("cc").lines()[15] == "Crowded stretch 2 of 3"
  expect small_screen().after("X").lines()[15] == "Excluded trip 2 of 2"
  expect small_screen().after("cj").lines()[15].starts_with("arrows pan")
}

test "? lists the keys, Esc closes the list, and a listed key works at once" {
  expect small_screen().after("?").text().contains("the next or previous crowded stretch")
  expect small_screen().after("?\x1b").lines() == small_screen().lines()
    and small_screen().after("??").lines() == small_screen().lines()
  expect small_screen().after("?c").lines() == small_screen().after("c").lines()
}

test "on a short screen, Page Down scrolls to the end of the help" {
  expect not small_screen((60, 14)).after("?").text().contains("Esc to close")
  expect small_screen((60, 14)).after("?\x1b[6~").text().contains("Esc to close")
}

test "q quits on a screen of any size, even from the help" {
  size = each((80, 24), (20, 3), (1, 1))
  expect Screen.new(small_app(), size, typed_ahead: each("q", "?q")).has_quit()
}

test "at 80 by 24, the captions of the sample's 17:00 to Heath Gate can be read, and all the help" {
  screen = Screen.new(app_of(sample.month())).after("\ttg{"j".repeat(22)}bc")
  expect screen.lines()[19..22].all(line => not line.contains("…"))
  expect screen.text().contains("Mon-Fri 17:00: ") and screen.text().contains("15 of 21 anywhere")

  help = screen.after("?").text()
  for (key, meaning) in keys.help { expect help.contains(key.pad_end(17) + meaning) }
  expect help.contains("timetabled departures") and help.contains("busy-day loads")
  expect help.contains("Esc to close this.")
}

// Any keys and any counts

const all_keys = "hjklgG[]\t +-cCxXtbv<>?"

test "any keys can be typed on a screen of any size" (choices: List<u8>, columns: u8, rows: u8) {
  var typed = Text()
  for choice in choices { typed.push(all_keys[choice % all_keys.size]) }
  _ = small_screen((Int(columns % 100), Int(rows % 30))).after(typed)
}

// This includes routes with one stop, trips with gaps, and counts from a jammed clicker.
test "any survey can be explored" (
  rows: Map<(Bool, time.Day, Bool, u8), (u16, u16)>,
  choices: List<u8>,
  crowded: CrowdedLoad,
) {
  var text = "route,date,departure,sequence,stop,on,off\n0,2026-03-01,0:00,0,駅,999999999,1\n"
  for (route, day, is_late, stop), (on, off) in rows {
    text.add("{route},2026-03-{day.zero_pad(2)},{if is_late { "47:59" } else { "8:00" }},")
    text.add("{stop},Stop\t{stop},{on},{off}\n")
  }

  var screen = Screen.new(app_of(text, crowded), (60, 14))
  for choice in choices {
    screen = screen.after(all_keys[choice % all_keys.size..][..1])
    expect screen.text().starts_with(if screen.state.is_showing_help { "╭ Keys" } else { "Route " })
  }
}

test "the highest limit for crowding can be drawn at every zoom" {
  text = counts_of(["A", "B"], [("7,2026-03-02,8:00", "9/0 0/8")])
  screen = Screen.new(app_of(text, Int.max_value())).after(each("c", "-c", "tc", "+c"))
  expect screen.text().contains("Nothing here is crowded")
}
