// What the landscape, a trip's sheet and the lines around them share, to fit on the screen.
import extra/tui { Frame, Run }
import ./palette

// The landscape and a trip's sheet both have this many rows of headings. In the landscape, stop
// names are wider than cells, so they take turns on these rows.
pub const heading_rows = 3

// Sets where the next `append` writes. A Frame has no call for that, but a `put` leaves the write
// position at the end of its text.
pub fn move_to(edit frame: Frame, x: Int, y: Int) { frame.put(x, y, "", palette.plain) }

// A figure that's cut off by the screen's edge has to say so, or 57 would read as 5.
pub fn put_figure(edit frame: Frame, x: Int, y: Int, figure: Str, style: tui.Style) {
  frame.put(x, y, tui.truncate(figure, max(frame.columns - x, 0)), style)
}

pub data Window { first: Size, end: Size }

// The items that fit in the room, with the selected one as near the middle as it can be.
pub fn window(selected: Size, count: Size, room: Int) -> Window {
  require selected < count
  claim result.first <= selected < result.end <= count
  claim result.end - result.first == min(count, max(room, 1))

  size = room.clamp(1, count)
  first = (selected - size / 2).clamp(0, count - size)
  Window { first, end: first + size }
}

// Enough for a date, a time and the start of a trip's label.
pub const min_name_width = 25

// A long name is shortened, so that it can't push the figures after it off the screen.
pub fn named_line(
  name: Str,
  figures: [Run],
  columns: Size,
  min_width: Size = min_name_width,
) -> List<Run> {
  room = max(columns - tui.row_width(figures), min_width)
  [Run { text: tui.truncate(name, room), style: palette.strong }] + figures
}
