// requisition
//
// A form that turns household counts into an order of kits and cartons.
import cli
import io
import screen_io { ScreenIo }
import terminal
import time
import extra/term_ui as ui
import ./app { App }
import ./catalog { Catalog }
import ./plan { Plan }
import ./request { Request }
import ./view

// Fills in a request for relief supplies.
data Options is cli.Cli {}

// How long the program has to finish after a signal such as SIGTERM.
const time_to_stop = 5s

// Takes over the terminal, runs the view until it ends, and then puts the terminal back.
fn run_on_screen(edit app: App) -> ui.Ending {
  (ending, received) = terminal.full_screen(time_to_stop, screen => with ScreenIo = screen.io() {
    ui.run(
      edit app,
      ui.Options { theme: view.theme, uses_alt: false },
      (edit draft, edit provider) => with ui.View = edit provider { view.show(edit draft) },
    )
  })

  // If a signal stopped the program, it exits by that signal once main has returned.
  if received is some(signal) { Signals.exit_with_signal(signal) }
  ending
}

fn main() -> u8 {
  _ = cli.read<Options>("requisition") catch e { return cli.report(e) }
  plan = Plan(Catalog.sample(), Request { first_day: time.date(Clock.now()) }) catch refusal {
    return io.report(1, "requisition: {refusal.message()}")
  }

  var app = App { plan }
  ending = run_on_screen(edit app) catch e {
    return io.report(1, "requisition: can't use the terminal: {e}")
  }

  // Save the user's work however it ended, but act on what they chose only after a quit.
  match ending {
    :quit => 0
    :interrupted => 130  // as a shell reports Ctrl-C
  }
}
