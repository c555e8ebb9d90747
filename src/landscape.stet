// Draws the grid of loads, with a column for each leg and a row for each trip or slot.
import extra/tui { Frame }
import ./app { App }
import ./drawing { Window, heading_rows, put_figure, window }
import ./palette { Band }
import ./words

const label_width = 23
const cell_width = 4

pub fn draw(edit frame: Frame, state: App) {
  stops = window(state.stop, state.route().stops.size, (frame.columns - label_width) / cell_width)
  rows = window(state.row(), state.row_count(), frame.rows - heading_rows)
  draw_heading(edit frame, state, stops)

  bands = bands_for(state)
  for row in rows.first..rows.end {
    y = heading_rows + row - rows.first
    if state.zoom is :slots {
      draw_slot_label(edit frame, y, state, row)
    } else {
      draw_trip_label(edit frame, y, state, row)
    }

    for stop in stops.first..stops.end {
      run = cell(state, bands, row, stop)
      put_figure(edit frame, column_of(stop, stops), y, run.text, run.style)
    }
  }
}

fn bands_for(state: App) -> List<Band> {
  match state.measure {
    :loads => palette.load_bands(state.limits.crowded)
    :corrections => palette.correction_bands()
  }
}

fn column_of(stop: Size, stops: Window) -> Int { label_width + cell_width * (stop - stops.first) }

fn draw_heading(edit frame: Frame, state: App, stops: Window) {
  names = state.route().stops
  for stop in stops.first..stops.end {
    style = if stop == state.stop { palette.cursor } else { palette.plain }
    x = column_of(stop, stops)
    room = (frame.columns - x).clamp(1, heading_rows * cell_width) - 1
    frame.put(x, stop % heading_rows, "┌", palette.muted)
    frame.append(tui.truncate(names[stop].name, room), style)
  }

  put_figure(edit frame, 0, 0, "Stops {stops.first + 1}-{stops.end} of {names.size}", palette.muted)
  (noun, figure) = if state.zoom is :slots {
    (state.grouping.title, "trips used")
  } else {
    ("Trip", "correction")
  }

  put_figure(edit frame, 0, 1, "{noun} {state.row() + 1} of {state.row_count()}", palette.muted)
  frame.put(0, 2, figure.pad_start(label_width - 1), palette.muted)
  if state.zoom is :slots { frame.put(0, 2, state.statistic.title, palette.strong) }
}

fn draw_trip_label(edit frame: Frame, y: Int, state: App, row: Size) {
  trips = state.route().trips
  departure = trips[row].departure
  is_new_day = row == 0 or trips[row - 1].departure.date != departure.date
  frame.put(0, y, words.departure(departure), label_style(state, row, is_new_day))

  percent = "{trips[row].percent_changed()}%".pad_start(4)
  x = frame.write_position().0
  if state.is_excluded(row) {
    put_figure(edit frame, x, y, " ✗{percent}", palette.warning)
  } else if trips[row].people_changed > 0 {
    put_figure(edit frame, x, y, "  {percent}", palette.muted)
  }
}

fn draw_slot_label(edit frame: Frame, y: Int, state: App, row: Size) {
  slots = state.slots()
  is_new_day = row == 0 or slots[row - 1].days != slots[row].days
  frame.put(0, y, words.padded_slot(slots[row]), label_style(state, row, is_new_day))

  used = state.trip_counts(slots[row]).usable
  share = "{short_figure(used)}/{short_figure(slots[row].trips.size)}"
  put_figure(
    edit frame,
    label_width - 1 - share.size,
    y,
    share,
    if used == 0 { palette.warning } else { palette.muted },
  )
}

fn label_style(state: App, row: Size, is_new_day: Bool) -> tui.Style {
  if row == state.row() {
    palette.cursor
  } else if is_new_day {
    palette.strong
  } else {
    palette.plain
  }
}

fn cell(state: App, bands: [Band], row: Size, stop: Size) -> tui.Run {
  is_selected = row == state.row() and stop == state.stop
  tally = state.cell(row, stop) else return tui.Run {
    text: "  · ",
    style: if is_selected { palette.cursor } else { palette.muted },
  }

  value = if state.measure is :loads { tally.load() } else { tally.percent_corrected() }
  style = if is_selected {
    palette.cursor
  } else if state.is_excluded(row) {
    palette.excluded
  } else {
    palette.style_for(bands, value)
  }

  figure = short_figure(value)
  tui.Run { text: "{figure.pad_start(3)}{palette.gauge(tally.percent_corrected())}", style }
}

// The grid has three columns for a figure. The caption has it in full.
fn short_figure(value: Size) -> Text {
  if value < 1000 { "{value}" } else { "1k+" }
}

pub fn legend(state: App) -> List<tui.Run> {
  var runs = List<tui.Run>()
  for band in bands_for(state) {
    runs.push(tui.Run { text: " {band.from}+ ", style: band.style })
  }

  meaning = match state.measure {
    :loads => "aboard  ▁▄█ share that's corrected"
    :corrections => "% of the load rests on corrections"
  }

  runs.push(tui.Run { text: " {meaning} " })
  runs.push(tui.Run { text: " ✗ excluded ", style: palette.excluded })
  runs
}
