// sitevisit FOLDER
//
// A field agent's form, which recommends a solar kit for a household.
import cli
import io
import screen_io { ScreenIo }
import system
import terminal
import time
import extra/term_ui as ui
import ./app { App, QuoteFile }
import ./quote
import ./records { Problem }
import ./supplied { Supplied }
import ./view
import ./visit { Visit }

// Recommends a solar kit for a household. The visit is saved in FOLDER as it's entered.
data Options {
  folder: cli.File,
  kits: cli.File?,     // a CSV table of the kits in stock, in place of the sample
  weather: cli.File?,  // a CSV table of each kind of day's sunlight, in place of the sample
}

Options is cli.Cli { folder as "FOLDER" }

// No other code can write a file.
claim never uses files except [
  files.read,
  records.claim_folder,
  records.save_visit,
  records.save_quote,
]

// Files are saved only through an open folder. A path could come to name another visit's.
claim never uses files except [files.read, records.claim_folder, io.Folder.save, io.Folder.save_new]

// How long the program has to finish after a signal such as SIGTERM.
const time_to_stop = 5s

const save_interval = 250ms

// How often visit.json is read, and quote.txt while its status is shown, since others may change
// them.
const check_interval = 1s

// Kenya is three hours ahead of UTC all year.
const kenya_offset = 3h

// `saved` is the visit that the next run would start with. It's none after a save has failed, since
// the file may then hold either version. `own` has those that a save may replace, and is empty
// until a new visit is first saved.
type State { app: App, saved: Visit?, own: List<Visit> }

// Whether the folder is as the form left it, with nothing entered since.
fn is_still_saved(folder: io.Folder, state: State) -> Bool {
  if state.app.visit != state.saved { return false }

  // If the file can't be read, the save that follows will say why.
  found = records.read_visit(folder) catch _ { return false }
  found == state.app.visit or (found is none and state.own.is_empty())
}

fn keep_saved(folder: io.Folder, edit state: State) {
  // A visit counts as saved only once its save has succeeded.
  claim if succeeds {
    state.saved == state.app.visit
      and (old state.saved == state.app.visit
        or any records.save_visit(_, visit, _) returned _ { visit == state.app.visit })
  }

  claim if fails { state.saved is none }
  claim state.app.visit == old state.app.visit

  if is_still_saved(folder, state) { return }

  state.saved = none
  records.save_visit(folder, state.app.visit, edit state.own)
  state.saved = state.app.visit
}

// The agent can carry on while saves fail, and each is tried again.
fn handle_saving(folder: io.Folder, edit state: State) {
  is_due = if state.app.visit == state.saved {
    ui.every("check visit", check_interval)
  } else {
    ui.every("save", save_interval)
  }

  if is_due {
    state.app.save_failure = none
    keep_saved(folder, edit state) catch e {
      state.app.save_failure = "The visit isn't saved: {e.message}"
    }
  }
}

fn handle_quote(folder: io.Folder, edit app: App) {
  if app.quote is some(page) and ui.is_pressed(:char('w'), help: "write quote.txt") {
    app.quote_notice = write_quote(folder, page)
    app.quote_file = none
  }

  if app.screen is :quote and (ui.every("check quote", check_interval) or app.quote_file is none) {
    app.quote_file = check_quote(folder, app.quote)
  }
}

fn check_quote(folder: io.Folder, current: Text?) -> QuoteFile {
  found = records.read_quote(folder) catch e { return :unreadable("{e}") }
  file = found else return :missing
  page = current else return :out_of_date
  if quote.is_same_apart_from_date(file, page) { :up_to_date } else { :out_of_date }
}

// Returns what to tell the agent.
fn write_quote(folder: io.Folder, page: Str) -> Text {
  var notice = "The quote is in quote.txt, in the visit's folder.", kept_as: Text? = none
  records.save_quote(folder, page, edit kept_as) catch e {
    notice = "The quote isn't saved: {e.message}"
  }

  if kept_as is some(name) { notice.add("\nThe old one is kept as {name}.") }
  notice
}

// Takes over the terminal, runs the form until it ends, and then puts the terminal back.
fn run_on_screen(folder: io.Folder, edit state: State) -> ui.Ending {
  options = ui.Options { theme: view.theme, uses_alt: false }
  (ending, received) = terminal.full_screen(time_to_stop, screen => with ScreenIo = screen.io() {
    ui.run(edit state, options, (edit draft, edit provider) => with ui.View = edit provider {
      view.show(edit draft.app)
      handle_saving(folder, edit draft)
      handle_quote(folder, edit draft.app)
    })
  }) catch e {
    fail Problem { message: "can't use the terminal: {e}" }
  }

  // If a signal stopped the program, it exits by that signal once main has returned.
  if received is some(signal) { Signals.exit_with_signal(signal) }
  ending
}

fn save_or_print(folder: io.Folder, edit state: State) {
  // What the form remembers saving isn't enough. It has just written the visit or read it back,
  // unless that's a new one in which nothing was entered.
  claim if succeeds {
    (any records.save_visit(_, visit, _) returned _ { visit == old state.app.visit })
      or (any records.read_visit(_) returned found { found == old state.app.visit })
      or (old state.own.is_empty() and old state.saved == old state.app.visit)
  }

  claim if succeeds { state.saved == old state.app.visit }
  claim if fails {
    any Console.print(text) returned _ { text == (old state.app.visit).to_json() }
  }

  keep_saved(folder, edit state) catch e {
    Console.print(state.app.visit.to_json())
    fail Problem { message: "can't save the visit, so it's printed above: {e.message}" }
  }
}

fn run(options: Options) -> ui.Ending {
  // Nothing is saved over a visit that couldn't be locked and read.
  claim before records.save_visit(_, _, _) {
    records.claim_folder returned _ and records.load_visit returned _
  }

  // However the form ends, short of a panic, its visit is then saved or printed.
  claim after run_on_screen(_, _) returned _ { save_or_print called }
  claim after run_on_screen(_, _) failed _ { save_or_print called }

  supplied = Supplied.load(options.kits?.path(), options.weather?.path())
  (folder, _lock) = records.claim_folder(options.folder.path())
  found = records.load_visit(folder, supplied.weather)
  saved = found else Visit.new(supplied.weather)
  own: List<Visit> = if found is none { [] } else { [saved] }
  today = time.date(Clock.now() + kenya_offset)
  var state = State { app: App.new(supplied, saved, today), saved, own }
  ending = run_on_screen(folder, edit state) catch problem {
    save_or_print(folder, edit state)
    fail problem
  }

  save_or_print(folder, edit state)
  ending
}

fn main() -> u8 {
  options = cli.read<Options>("sitevisit") catch e { return cli.report(e) }
  ending = run(options) catch problem {
    return io.report(1, "sitevisit: {system.unquoted_line(problem.message)}")
  }

  match ending {
    :quit => 0
    :interrupted => 130  // as a shell reports Ctrl-C
  }
}
