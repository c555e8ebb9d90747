// Draws one trip's raw and corrected figures side by side, with a bar for each load.
import extra/tui { Frame, Style }
import ./app { App }
import ./drawing
import ./palette { Band }
import ./trip { Load, Trip }
import ./words

const name_width = 20
const gap = "  "

// `full_bar` is the load that fills a bar.
type Layout { figure_width: Size, full_bar: Int, bands: List<Band> }

pub fn draw(edit frame: Frame, state: App) {
  shown = state.trip()
  largest_total = max(shown.raw.ons.sum(), shown.raw.offs.sum())
  fullest = shown.loads.map(load => max(load.people, load.raw)).max() else 0
  layout = Layout {
    // The largest figure is a total, or a raw load with a minus sign.
    figure_width: max("{largest_total}".size + 2, 5),
    full_bar: max(fullest, state.limits.crowded),
    bands: palette.load_bands(state.limits.crowded),
  }

  draw_heading(edit frame, shown, layout)
  room = frame.rows - drawing.heading_rows
  stops = drawing.window(state.stop, state.route().stops.size, room)
  for stop in stops.first..stops.end {
    draw_stop(edit frame, drawing.heading_rows + stop - stops.first, state, stop, layout)
  }
}

fn draw_heading(edit frame: Frame, shown: Trip, layout: Layout) {
  group_width = 3 * layout.figure_width
  frame.put(0, 0, words.departure(shown.departure), palette.strong)
  frame.put(name_width, 0, "raw".pad_start(group_width) + gap, palette.strong)
  frame.append("corrected".pad_start(group_width) + gap, palette.strong)

  // There's more room for the label here than in the caption.
  room = max(frame.columns - frame.write_position().0, 0)
  frame.append(tui.truncate(shown.departure.label, room), palette.muted)

  frame.put(0, 1, "Stop".pad_end(name_width), palette.muted)
  frame.put(0, 2, "Whole trip".pad_end(name_width), palette.strong)
  for side, counts in [shown.raw, shown.corrected] {
    x = name_width + side * (group_width + gap.size)
    drawing.move_to(edit frame, x, 1)
    for title in ["on", "off", "load"] {
      frame.append(title.pad_start(layout.figure_width), palette.muted)
    }

    drawing.move_to(edit frame, x, 2)
    for total in [counts.ons.sum(), counts.offs.sum()] {
      add_figure(edit frame, total, layout, palette.strong)
    }
  }
}

fn draw_stop(edit frame: Frame, y: Int, state: App, stop: Size, layout: Layout) {
  shown = state.trip()
  place = state.route().stops[stop]
  name = tui.truncate("{"{place.sequence}".pad_start(2)} {place.name}", name_width - 1)
  frame.put(0, y, name, if stop == state.stop { palette.cursor } else { palette.plain })
  visit =
    shown.stops.find(stop) else return frame.put(name_width, y, "   not served", palette.muted)

  (on, off, load) = (shown.raw.ons[visit], shown.raw.offs[visit], shown.loads[visit])
  drawing.move_to(edit frame, name_width, y)
  add_figure(edit frame, on, layout, palette.plain)
  add_figure(edit frame, off, layout, palette.plain)
  add_figure(
    edit frame,
    load.raw,
    layout,
    if load.raw < 0 { palette.warning } else { palette.plain },
  )

  frame.append(gap, palette.plain)
  for (raw, corrected) in [
    (Int(on), Int(shown.corrected.ons[visit])),
    (Int(off), Int(shown.corrected.offs[visit])),
    (load.raw, Int(load.people)),
  ] {
    add_figure(
      edit frame,
      corrected,
      layout,
      if corrected == raw { palette.plain } else { palette.changed },
    )
  }

  frame.append(gap, palette.plain)
  fill = if state.is_excluded(state.row()) {
    palette.excluded.color
  } else {
    palette.style_for(layout.bands, load.people).background
  }

  room = max(frame.columns - frame.write_position().0, 0)
  frame.append(bar(load, layout.full_bar, room), Style { color: fill })
}

fn add_figure(edit frame: Frame, figure: Int, layout: Layout, style: Style) {
  (x, y) = frame.write_position()
  drawing.put_figure(edit frame, x, y, "{figure}".pad_start(layout.figure_width), style)
}

// Solid for the people that the raw counts vouch for, and then shaded for those who were added, or
// dotted for those who were taken away. Any shift gets at least one cell.
fn bar(load: Load, full_bar: Int, room: Size) -> Text {
  raw = max(load.raw, 0)
  length = (max(load.people, raw) * room).ceil_div(full_bar)
  shifted = ((load.people - raw).abs() * room).ceil_div(full_bar)
  "█".repeat(length - shifted) + (if load.people > raw { "▒" } else { "·" }).repeat(shifted)
}

pub fn legend() -> List<tui.Run> {
  [
    tui.Run { text: "█ counted  ▒ added  · taken away  " },
    tui.Run { text: "changed figure", style: palette.changed },
  ]
}

expect bar(Load { people: 30, raw: 20 }, 50, 10) == "████▒▒"
expect bar(Load { people: 49, raw: 50 }, 50, 10) == "█████████·"
expect bar(Load { people: 10, raw: -5 }, 50, 10) == "▒▒"
