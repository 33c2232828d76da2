// sitevisit FOLDER
//
// A field agent's form, which recommends a solar kit for a household.
import cli
import io
import screen_io { ScreenIo }
import system
import terminal
import time
import extra/term_ui as ui
import ./app { App }
import ./problem { Problem }
import ./quote_file
import ./supplied { Supplied }
import ./upkeep
import ./view
import ./visit_file { VisitFile }

// Recommends a solar kit for a household. The visit is saved in FOLDER as it's entered.
data Options {
  folder: cli.File,
  kits: cli.File?,     // a CSV table of the kits in stock, in place of the sample
  weather: cli.File?,  // a CSV table of each kind of day's sunlight, in place of the sample
}

Options is cli.Cli { folder as "FOLDER" }

// No other code can write a file.
claim never uses files except [files.read, claim_folder, VisitFile.save, quote_file.save]

// Files are saved only through an open folder. A path could come to name another visit's.
claim never uses files except [files.read, claim_folder, io.Folder.save, io.Folder.save_new]

// How long the program has to finish after a signal such as SIGTERM.
const time_to_stop = 5s

// Kenya is three hours ahead of UTC all year.
const kenya_offset = 3h

type State { app: App, visit_file: VisitFile }

// Opens the folder, creating it if it's new, and keeps other runs out of it until the lock is
// dropped. The open folder stays the one that was locked, even if it's renamed.
fn claim_folder(path: Path) -> (io.Folder, io.Lock) {
  {
    folder = io.Folder.open_or_create(path)
    lock = folder.lock(0s)
    (folder, lock)
  } catch e {
    if e.reason is :busy {
      fail Problem { message: "that visit is already open in another window" }
    }

    fail Problem { message: "can't use the visit's folder: {e}" }
  }
}

// Takes over the terminal, runs the form until it ends, and then puts the terminal back.
fn run_on_screen(folder: io.Folder, edit state: State) -> ui.Ending {
  options = ui.Options { theme: view.theme, uses_alt: false }
  (ending, received) = terminal.full_screen(time_to_stop, screen => with ScreenIo = screen.io() {
    ui.run(edit state, options, (edit draft, edit provider) => with ui.View = edit provider {
      view.show(edit draft.app)
      upkeep.tend_visit(folder, edit draft.visit_file, edit draft.app)
      upkeep.tend_quote(folder, edit draft.app)
    })
  }) catch e {
    fail Problem { message: "can't use the terminal: {e}" }
  }

  // If a signal stopped the program, it exits by that signal once main has returned.
  if received is some(signal) { Signals.exit_with_signal(signal) }
  ending
}

fn finish(folder: io.Folder, edit state: State) {
  // What's saved or printed is the visit as the form left it.
  claim before VisitFile.save_or_print(_, _, visit) { visit == old state.app.visit }
  claim if succeeds { VisitFile.save_or_print returned _ } else { VisitFile.save_or_print failed _ }

  state.visit_file.save_or_print(folder, state.app.visit)
}

fn run(options: Options) -> ui.Ending {
  // Nothing is saved over a visit that couldn't be locked and read.
  claim before VisitFile.save(_, _, _) { claim_folder returned _ and visit_file.load returned _ }

  // However the form ends, short of a panic, its visit is then saved or printed.
  claim after run_on_screen(_, _) returned _ { finish called }
  claim after run_on_screen(_, _) failed _ { finish called }

  supplied = Supplied.load(options.kits?.path(), options.weather?.path())
  (folder, _lock) = claim_folder(options.folder.path())
  (visit, file) = visit_file.load(folder, supplied.weather)
  today = time.date(Clock.now() + kenya_offset)
  var state = State { app: App.new(supplied, visit, today), visit_file: file }
  ending = run_on_screen(folder, edit state) catch problem {
    finish(folder, edit state)
    fail problem
  }

  finish(folder, edit state)
  ending
}

fn main() -> u8 {
  options = cli.read<Options>("sitevisit") catch e { return cli.report(e) }
  ending = run(options) catch problem {
    return io.report(1, "sitevisit: {system.unquoted_line(problem.message)}")
  }

  match ending {
    :quit => 0
    :interrupted => 130  // as a shell reports Ctrl-C
  }
}
