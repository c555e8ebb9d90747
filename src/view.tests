// A Session runs the view with no terminal.
import time
import ./helpers { app_of, small_app }

fn render(edit session: ui.Session, edit state: App) -> tui.Frame {
  session.render((edit provider) => with ui.View = edit provider { show(edit state) })
}

fn frame_after(typed: Str, size: (Int, Int) = (80, 16)) -> tui.Frame {
  var state = small_app(), session = ui.Session.new(size)
  _ = render(edit session, edit state)
  session.send_keys(typed, uses_alt: false)
  render(edit session, edit state)
}

fn lines_after(typed: Str, size: (Int, Int) = (80, 16)) -> List<Text> {
  frame_after(typed, size).text().lines().map(line => Text(line.trim_end()))
}

fn style_of(frame: tui.Frame, row: Size, text: Str) -> tui.Style? {
  frame.runs()[row].first_where(run => run.text.contains(text))?.style
}

test "the landscape has every trip, with its loads and how much of them is corrected" {
  expect lines_after("")[..10].join("\n") == """
    Route 7 (1/2)  6 trips, 2 excluded (over 10%)
    Stops 1-5 of 5         ┌Depot      ┌School
    Trip 1 of 6                ┌Mill       ┌Quay
                correction         ┌Market
    Mon  2 Mar 07:10        10  20  15  10   ·
    Mon  2 Mar 07:40    6%  57▁ 25▂ 49▁ 53▁  ·
    Mon  2 Mar 08:10 ✗ 34%  60▄ 80▄ 53▇ 27█  ·
    Wed  4 Mar 07:15        50  70  40  20   ·
    Wed  4 Mar 08:05         4   2   ·   ·   ·
    Sat  7 Mar 09:00 ✗100%   0   0█  0   0   ·
    """
}

test "zooming out shows typical hours, without the excluded trips" {
  expect lines_after("-")[2..7].join("\n") == """
    Hour 1 of 3                ┌Mill       ┌Quay
                trips used         ┌Market
    Mon-Fri 07:00      3/3  39▁ 38▁ 35▁ 28▁  ·
    Mon-Fri 08:00      1/2   4   2   ·   ·   ·
    Sat     09:00      0/1   ·   ·   ·   ·   ·
    """
}

test "zooming in shows one trip's raw and corrected figures" {
  expect lines_after("j+", (66, 16))[1..9].join("\n") == """
    Mon  2 Mar 07:40                raw        corrected
    Stop                   on  off load     on  off load
    Whole trip            100   90          95   95
     1 Depot               60    0   60     57    0   57  ███████████·
     2 Mill                 5   35   30      5   37   25  █████·
     3 Market              25    0   55     24    0   49  █████████··
     4 School              10    5   60      9    5   53  ██████████··
     5 Quay                 0   50   10      0   53    0  ··
    """
}

test "a trip's sheet marks a negative raw load, a changed figure and a stop that wasn't served" {
  expect style_of(frame_after("G+"), 5, "-6") == palette.warning
  expect style_of(frame_after("j+"), 4, "57") == palette.changed
  expect lines_after("Gk+")[7] == " 4 School              not served"
}

fn caption_after(typed: Str) -> List<Text> { lines_after(typed)[12..14] }

test "the caption says what the selected load rests on" {
  expect caption_after("") == [
    "10 aboard, raw 10, as counted: Depot → Mill",
    "2026-03-02 07:10: consistent, and left alone",
  ]
  expect caption_after("jl") == [
    "25 aboard, raw 30, 20% rests on corrections: Mill → Market",
    "2026-03-02 07:40: balanced by changing 10 of 190 ons and offs (6%)",
  ]
  expect caption_after("jj")[1]
    == "2026-03-02 08:10: excluded, as it needs 60 of 180 ons and offs (34%) changed"
  expect caption_after("-") == [
    "39 aboard over 3 trips, 3% rests on corrections: Depot → Mill",
    "Mon-Fri 07:00: averages 3 trips, and leaves out 0",
  ]
}

test "the caption says why a cell is empty" {
  expect caption_after("llll")[0] == "The end of the route: Quay"
  expect caption_after("Gkll")[0] == "This trip doesn't run here: Market → School"
  expect caption_after("G-")[0] == "No usable trip runs here: Depot → Mill"
}

test "a crowded load is red, unless its trip is excluded" {
  frame = frame_after("")
  expect style_of(frame, 7, "70")?.background == :numbered(160)
  expect style_of(frame, 6, "60") == palette.excluded
}

test "a jump says what it found, until the next key" {
  expect lines_after("cc")[15] == "Crowded stretch 2 of 3"
  expect lines_after("X")[15] == "Excluded trip 2 of 2"
  expect lines_after("cj")[15].starts_with("arrows pan")
}

test "v shows the percentage of each load that rests on corrections" {
  expect lines_after("v")[5] == "Mon  2 Mar 07:40    6%   6▁ 20▂ 13▁ 14▁  ·"
  expect style_of(frame_after("v"), 5, "20")?.background == :numbered(127)
  expect lines_after("vv") == lines_after("")
}

test "lowering the allowance takes a trip out of the averages, and raising it puts it back" {
  expect lines_after("-<<<<")[4].starts_with("Mon-Fri 07:00      3/3  39")
  expect lines_after("-<<<<<")[4].starts_with("Mon-Fri 07:00      2/3  30")
  expect lines_after("-<<<<<>") == lines_after("-<<<<")
  expect lines_after("<".repeat(12))[0].ends_with("3 excluded (over 0%)")
  expect lines_after(">".repeat(95))[0].ends_with("0 excluded (over 100%)")
}

test "? lists the keys, Esc closes the list, and a listed key works at once" {
  expect frame_after("?").text().contains("the next or previous crowded stretch")
  expect lines_after("?\x1b") == lines_after("") and lines_after("??") == lines_after("")
  expect lines_after("?c") == lines_after("c")
}

test "on a short screen, Page Down scrolls to the end of the help" {
  expect not frame_after("?", (60, 14)).text().contains("Esc to close")
  expect frame_after("?\x1b[6~", (60, 14)).text().contains("Esc to close")
}

test "q quits on a screen of any size, even from the help" {
  var state = small_app(), session = ui.Session.new(each((80, 24), (20, 3), (1, 1)))
  session.send_keys(each("q", "?q"))
  _ = render(edit session, edit state)
  expect session.has_quit()
}

test "a stop name that's cut off by the screen's edge says so" {
  expect lines_after("", (40, 16))[1].ends_with("┌Sch…")
}

test "a cell with no gauge is colored across its whole width" {
  expect style_of(frame_after(""), 7, " 50  70 ")?.background == :numbered(160)
}

test "a small screen follows the cursor" {
  lines = lines_after("Glll", (32, 10))
  expect lines[1].starts_with("Stops 3-4 of 5") and lines[2].starts_with("Trip 6 of 6")
  expect lines.any(line => line.starts_with("Sat  7 Mar 09:00"))
}

test "Page Down moves by the rows on the screen" {
  expect lines_after("\x1b[6~", (80, 12))[2].starts_with("Trip 5 of 6")
}

test "Tab and Shift-Tab change the route" {
  expect lines_after("\t")[0].starts_with("Route 9 (2/2)  2 trips, 0 excluded")
  expect lines_after("\t\x1b[Z")[0].starts_with("Route 7")
}

const all_keys = "hjklgG[]\t +-cCxXv<>?"

test "any keys can be typed on a screen of any size" (choices: List<u8>, columns: u8, rows: u8) {
  var typed = Text()
  for choice in choices { typed.push(all_keys[choice % all_keys.size]) }
  _ = frame_after(typed, (Int(columns % 100), Int(rows % 30)))
}

// This includes routes with one stop, trips with gaps, and counts from a jammed clicker.
test "any survey can be explored" (
  rows: Map<(Bool, time.Day, Bool, u8), (u16, u16)>,
  choices: List<u8>,
  crowded: app.CrowdedLoad,
) {
  var text = "route,date,departure,sequence,stop,on,off\n0,2026-03-01,0:00,0,駅,999999999,1\n"
  for (route, day, is_late, stop), (on, off) in rows {
    text.add("{route},2026-03-{day.zero_pad(2)},{if is_late { "47:59" } else { "8:00" }},")
    text.add("{stop},Stop\t{stop},{on},{off}\n")
  }

  var state = app_of(text, crowded), session = ui.Session.new((60, 14))
  for choice in choices {
    session.send_keys(all_keys[choice % all_keys.size..][..1])
    screen = render(edit session, edit state).text()
    expect screen.starts_with(if state.is_showing_help { "╭ Keys" } else { "Route " })
  }
}

test "the highest limit for crowding can be drawn at every zoom" {
  text = "route,date,departure,sequence,stop,on,off\n7,2026-03-02,8:00,1,A,9,0\n7,2026-03-02,8:00,2,B,0,8"
  var state = app_of(text, Int.max_value()), session = ui.Session.new((80, 24))
  session.send_keys(each("c", "-c", "+c"))
  expect render(edit session, edit state).text().contains("Nothing here is crowded")
}
