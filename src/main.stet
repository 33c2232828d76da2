// sitevisit
//
// A field agent's form, which recommends a solar kit for a household.
import cli
import io
import screen_io { ScreenIo }
import terminal
import time
import extra/term_ui as ui
import ./app { App }
import ./supplied { Supplied }
import ./view

// Recommends a solar kit for a household.
data Options is cli.Cli {}

// How long the program has to finish after a signal such as SIGTERM.
const time_to_stop = 5s

// Kenya is three hours ahead of UTC all year.
const kenya_offset = 3h

// Takes over the terminal, runs the view until it ends, and then puts the terminal back.
fn run_on_screen(edit app: App) -> ui.Ending {
  (ending, received) = terminal.full_screen(time_to_stop, screen => with ScreenIo = screen.io() {
    ui.run(
      edit app,
      ui.Options { theme: view.theme, uses_alt: false },
      (edit draft, edit provider) => with ui.View = edit provider { view.show(edit draft) },
    )
  })

  // If a signal stopped the program, it exits by that signal once main has returned.
  if received is some(signal) { Signals.exit_with_signal(signal) }
  ending
}

fn main() -> u8 {
  _ = cli.read<Options>("sitevisit") catch e { return cli.report(e) }
  var app = App.new(Supplied.samples(), time.date(Clock.now() + kenya_offset))

  ending = run_on_screen(edit app) catch e {
    return io.report(1, "sitevisit: can't use the terminal: {e}")
  }

  match ending {
    :quit => 0
    :interrupted => 130  // as a shell reports Ctrl-C
  }
}
