// Lays out the screen, and passes keys to the app.
import extra/term_ui as ui
import extra/tui { Run }
import ./app { App }
import ./caption
import ./drawing
import ./keys
import ./landscape
import ./palette
import ./trip_sheet

pub fn show(edit app: App) {
  ui.with_size((columns, _) => main_screen(edit app, columns))
  if app.is_showing_help { help_dialog() }
}

fn main_screen(edit app: App, columns: Size) {
  title(app, columns)
  ui.with_size((_, rows) => {
    ui.canvas((edit frame) => {
      if app.zoom is :one_trip {
        trip_sheet.draw(edit frame, app)
      } else {
        landscape.draw(edit frame, app)
      }
    })

    handle_keys(edit app, page: max(rows - drawing.heading_rows, 1))
  })

  ui.styled_text(caption.leg(app), wraps: false)
  ui.styled_text(caption.row(app, columns), wraps: false)
  if app.zoom is :slots { ui.styled_text(caption.how_often(app), wraps: false) }
  legend = if app.zoom is :one_trip { trip_sheet.legend() } else { landscape.legend(app) }
  ui.styled_text(legend, wraps: false)
  if app.notice.is_empty() {
    ui.label(keys.reminder, style: palette.muted)
  } else {
    ui.label(app.notice, style: palette.strong)
  }
}

fn help_dialog() {
  ui.dialog("help", "Keys", width: :fixed(68), () => {
    for (key, meaning) in keys.help {
      ui.styled_text([Run { text: key.pad_end(17), style: palette.strong }, Run { text: meaning }])
    }

    ui.label("Press one of these, or Esc to close this.", style: palette.muted)
  })
}

fn handle_keys(edit app: App, page: Size) {
  ui.intercept_keys(event => {
    :key(key, mods) = event else return false
    if mods.has_ctrl { return false }  // Ctrl-C, Ctrl-L and Ctrl-Z keep their usual meanings.
    if app.is_showing_help and key is :page_up | :page_down { return false }  // These scroll it.
    action = keys.action_for(key, mods, i32(page))

    // Esc only closes the help, though the other keys go on to do what the help says it does.
    is_closing_help = app.is_showing_help and key is :escape
    app.is_showing_help = key is :char('?') and not app.is_showing_help
    if key is :char('q') { ui.quit() }
    if action is some(chosen) and not is_closing_help { app.act(chosen) }
    true
  })
}

fn title(app: App, columns: Size) {
  trips = app.route().trips
  excluded = trips.count(trip => not trip.is_usable(app.limits.allowance))
  mark = if app.route().trust() is :ons { "  ons trusted" } else { "" }
  figures = [
    Run { text: " ({app.route_index + 1}/{app.route_count()})", style: palette.muted },
    Run { text: mark, style: palette.strong },
    Run { text: "  {trips.size.with_noun("trip", "trips")}, {excluded.with_commas()} excluded" },
    Run { text: " (over {app.limits.allowance}%)", style: palette.muted },
  ]

  // The mark takes its room from a long name, and not from the figures.
  min_width = drawing.min_name_width - mark.size
  line = drawing.named_line("Route {app.route().name()}", figures, columns, min_width)
  ui.styled_text(line, wraps: false)
}
