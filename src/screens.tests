// Types keys into the view and reads what it shows, with no terminal.
import extra/term_ui as ui
import extra/tui
import ./app { App }
import ./helpers { app_of, small_app, ticket_machine_counts, timetabled_counts }
import ./view

pub type Screen { pub readonly state: App, pub readonly frame: tui.Frame, session: ui.Session }

// Draws the first screen. `typed_ahead` has any keys that arrive before that.
pub fn Screen.new(take state: App, size: (Int, Int) = (80, 24), typed_ahead: Str = "") -> Screen {
  Screen { state, frame: tui.Frame.new(size), session: ui.Session.new(size) }.after(typed_ahead)
}

pub fn Screen.after(take self, typed: Str) -> Screen {
  @session.send_keys(typed, uses_alt: false)
  @frame =
    @session.render((edit provider) => with ui.View = edit provider { view.show(edit @state) })

  self
}

pub fn Screen.text(self) -> Text { @frame.text() }
pub fn Screen.lines(self) -> List<Text> { @text().lines().map(line => Text(line.trim_end())) }
pub fn Screen.has_quit(self) -> Bool { @session.has_quit() }

pub fn Screen.style_of(self, row: Size, text: Str) -> tui.Style? {
  @frame.runs()[row].first_where(run => run.text.contains(text))?.style
}

// The first screens of the surveys in ./helpers.
pub fn small_screen(size: (Int, Int) = (80, 16)) -> Screen { Screen.new(small_app(), size) }
pub fn timetable_screen() -> Screen { Screen.new(app_of(timetabled_counts())) }
pub fn trusted_screen() -> Screen { Screen.new(app_of(ticket_machine_counts(), trust: :ons)) }
