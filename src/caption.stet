// The lines that put the selected leg and row into words.
import extra/tui { Run }
import ./app { App }
import ./crowding { Crowding }
import ./drawing
import ./palette
import ./typical { Tally, TripCounts }
import ./words

// The figures come first, so that long stop names can't push them off the screen.
pub fn leg(state: App) -> List<Run> {
  stops = state.route().stops
  here = stops[state.stop].name
  next = stops.get(state.stop + 1)
    else return [Run { text: "The end of the route: " }, Run { text: here, style: palette.strong }]

  [
    Run { text: "{load_in_words(state)}: " },
    Run { text: "{here} → {next.name}", style: palette.strong },
  ]
}

fn load_in_words(state: App) -> Text {
  if state.zoom is :slots {
    total = state.cell(state.row(), state.stop) else return "No usable trip runs here"
    if state.busy_day_trip(state.row(), state.stop) is some(busy) {
      when = words.date_and_time(state.route().trips[busy].departure)
      return "{total.load()} aboard on {when}, {share_in_words(total)}"
    }

    over = total.trips.with_noun("trip", "trips")
    return "{total.load()} aboard over {over}, {share_in_words(total)}"
  }

  load = state.trip().load_leaving(state.stop) else return "This trip doesn't run here"
  "{load.people} aboard, raw {load.raw}, {share_in_words(Tally.of(load))}"
}

fn share_in_words(total: Tally) -> Text {
  if total.shift == 0 { "as counted" } else { "{total.percent_corrected()}% rests on corrections" }
}

pub fn row(state: App, columns: Size) -> List<Run> {
  if state.zoom is :slots { slot_in_words(state) } else { trip_in_words(state, columns) }
}

fn slot_in_words(state: App) -> List<Run> {
  TripCounts { usable, excluded } = state.trip_counts(state.slot())
  verb = if state.statistic is :average { "averages" } else { "takes the busy-day load of" }
  [
    Run { text: words.slot(state.slot()), style: palette.strong },
    Run { text: ": {verb} {usable.with_noun("trip", "trips")}, and leaves out {excluded}" },
  ]
}

// A slot has this third line.
pub fn how_often(state: App) -> List<Run> {
  (here, anywhere) = (state.crowding_on_leg(), state.crowding_anywhere())
  text = if state.stop + 1 < state.route().stops.size {
    share = "{anywhere.crowded.with_commas()} of {anywhere.usable.with_commas()}"
    "{crowding_in_words(here)} on this leg, and {share} anywhere"
  } else {
    "{crowding_in_words(anywhere)} anywhere"
  }

  [Run { text }]
}

fn crowding_in_words(counts: Crowding) -> Text {
  "{counts.crowded.with_commas()} of {counts.usable.with_noun("trip", "trips")} crowded"
}

fn trip_in_words(state: App, columns: Size) -> List<Run> {
  shown = state.trip()
  name = "{words.date_and_time(shown.departure)} {shown.departure.label}"
  size =
    "{shown.people_changed} of {shown.people_counted} ons and offs ({shown.percent_changed()}%)"
  verdict = if state.is_excluded(state.row()) {
    Run { text: "excluded, as it needs {size} changed", style: palette.warning }
  } else if shown.people_changed > 0 {
    Run { text: "balanced by changing {size}" }
  } else {
    Run { text: "consistent, and left alone" }
  }

  drawing.named_line(name.trim(), [Run { text: ": ", style: palette.strong }, verdict], columns)
}
