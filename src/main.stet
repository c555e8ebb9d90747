// busload FILE...
//
// Loads surveyors' counts, and shows how full the buses were until the user quits, or prints a
// report of that.
import cli
import io
import screen_io { ScreenIo }
import terminal
import extra/term_ui as ui
import ./app { App }
import ./balance { Trust }
import ./limits { CrowdedLoad, Limits }
import ./report
import ./route { Route }
import ./sample
import ./survey { Survey }
import ./trip { Allowance }
import ./view

// Shows how full the buses were, from counts of people getting on and off. Each FILE is CSV with
// the columns route, date, departure, sequence, stop, on and off.
// Use --trust-ons when the ons come from ticket machines and only the offs are counted by eye, so
// that missed offs don't make the buses look emptier than they were. Ons after which nobody was
// counted off are still taken away.
data Options {
  files: List<cli.File>,
  allow: Allowance = 10,      // exclude a trip if more than this much of its counts must change
  crowded: CrowdedLoad = 50,  // call a bus crowded with this many aboard
  trust_ons: Bool,            // keep the ons as counted, and scale the offs to meet them
  report: Bool,               // print each departure's loads as CSV, and exit
  sample: Bool,               // print a made-up month of counts, and exit
}
  where sample == files.is_empty(), "give either a FILE of counts or --sample",
    not (report and sample), "--report can't be used with --sample"

Options is cli.Cli {
  files as "FILE", allow as "--allow PERCENT", crowded as "--crowded PEOPLE"
}

// How long the program has to finish after a signal such as SIGTERM.
const time_to_stop = 5s

type LoadFailure { message: LogLine }

fn load(files: [cli.File], trust: Trust) -> List<Route> {
  var counts = Survey.new()
  for file in files {
    text = io.read_text(file.path()) catch e { fail LoadFailure { message: "busload: {e}" } }
    counts.add_csv(text) catch e {
      fail LoadFailure { message: "busload: {file}: {e.message()}" }
    }
  }

  routes = counts.into_routes(trust)
  if routes.is_empty() {
    fail LoadFailure { message: "busload: there are no counts to show" }
  }

  routes
}

// Takes over the terminal, runs the view until it ends, and then puts the terminal back.
fn run_on_screen(edit state: App) -> ui.Ending {
  // With the mouse left to the terminal, figures can be selected and copied.
  options = ui.Options { uses_mouse: false, uses_alt: false }
  (ending, received) = terminal.full_screen(time_to_stop, screen => with ScreenIo = screen.io() {
    ui.run(edit state, options, (edit draft, edit provider) => with ui.View = edit provider {
      view.show(edit draft)
    })
  })

  // If a signal stopped the program, it exits by that signal once main has returned.
  if received is some(signal) { Signals.exit_with_signal(signal) }
  ending
}

fn main() -> u8 {
  options = cli.read<Options>("busload") catch e { return cli.report(e) }
  if options.sample {
    Console.print(sample.month().trim_end())
    return 0
  }

  trust: Trust = if options.trust_ons { :ons } else { :neither }
  routes = load(options.files, trust) catch failure { return io.report(1, failure.message) }
  limits = Limits { allowance: options.allow, crowded: options.crowded }
  if options.report {
    io.with_stdout(add => report.write(routes, limits, add)) catch e {
      return io.report(1, "busload: can't print the report: {e}")
    }

    return 0
  }

  var state = App.new(routes, limits)
  ending = run_on_screen(edit state) catch e {
    return io.report(1, "busload: can't use the terminal: {e}")
  }

  match ending {
    :quit => 0
    :interrupted => 130  // as a shell reports Ctrl-C
  }
}
