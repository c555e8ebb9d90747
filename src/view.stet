// What the screen shows, and what each key does.
import extra/term_ui as ui
import extra/tui { Run, Style }
import ./app { App }

pub fn show(edit app: App) {
  title(app)
  if ui.is_pressed(:char('q')) { ui.quit() }
}

fn title(app: App) {
  trips = app.route().trips
  excluded = trips.count(trip => not trip.is_usable(app.limits.allowance))
  ui.styled_text(
    [
      Run { text: "Route {app.route().name}", style: Style { bold: true } },
      Run { text: " ({app.route_index + 1}/{app.route_count()})", style: Style { dim: true } },
      Run { text: "  {trips.size.with_noun("trip", "trips")}, {excluded.with_commas()} excluded" },
      Run { text: " (over {app.limits.allowance}%)", style: Style { dim: true } },
    ],
    wraps: false,
  )
}
