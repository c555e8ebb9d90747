import ./helpers { app_of, counts_of }
import ./screens { Screen, small_screen, timetable_screen }

fn caption_after(typed: Str) -> List<Text> { small_screen().after(typed).lines()[12..14] }

test "the caption says what the selected load rests on" {
  expect caption_after("") == [
    "10 aboard, raw 10, as counted: Depot → Mill",
    "2026-03-02 07:10: consistent, and left alone",
  ]
  expect caption_after("jl") == [
    "25 aboard, raw 30, 20% rests on corrections: Mill → Market",
    "2026-03-02 07:40: balanced by changing 10 of 190 ons and offs (6%)",
  ]
  expect caption_after("jj")[1]
    == "2026-03-02 08:10: excluded, as it needs 60 of 180 ons and offs (34%) changed"
  expect small_screen().after("-").lines()[11..14] == [
    "39 aboard over 3 trips, 3% rests on corrections: Depot → Mill",
    "Mon-Fri 07:00: averages 3 trips, and leaves out 0",
    "2 of 3 trips crowded on this leg, and 2 of 3 anywhere",
  ]
}

test "the caption names a slot without the padding that it has in the landscape" {
  expect small_screen().after("G-").lines()[12] == "Sat 09:00: averages 0 trips, and leaves out 1"
}

test "corrections that cancel within a trip leave its load as counted" {
  text = counts_of(["Depot", "Mill"], [("7,2026-03-02,07:10", "11/1 0/10")])
  expect Screen.new(app_of(text)).lines()[20..22] == [
    "10 aboard, raw 10, as counted: Depot → Mill",
    "2026-03-02 07:10: balanced by changing 2 of 22 ons and offs (10%)",
  ]
}

test "the caption says why a cell is empty" {
  expect caption_after("llll")[0] == "The end of the route: Quay"
  expect caption_after("Gkll")[0] == "This trip doesn't run here: Market → School"
  expect small_screen().after("G-").lines()[11] == "No usable trip runs here: Depot → Mill"
}

test "the captions say how often the usable trips were crowded, on the leg and anywhere" {
  for (typed, expected) in [
    ("t", "3 of 7 trips crowded on this leg, and 4 of 7 anywhere"),
    ("tl", "1 of 7 trips crowded on this leg, and 4 of 7 anywhere"),
    ("tll", "4 of 7 trips crowded anywhere"),
    ("tj", "0 of 0 trips crowded on this leg, and 0 of 1 anywhere"),
    ("tb>>>", "4 of 8 trips crowded on this leg, and 5 of 8 anywhere"),
    ("-bl", "1 of 8 trips crowded on this leg, and 4 of 8 anywhere"),
  ] {
    expect timetable_screen().after(typed).lines()[21] == expected
  }
}
