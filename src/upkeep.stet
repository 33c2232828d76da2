// Looks after visit.json and quote.txt while the form is open, and says on it how they stand.
//
// Like the view, `tend_visit` and `tend_quote` run again after every key or timer.
import io
import extra/term_ui as ui
import ./app { App, QuoteFile }
import ./quote
import ./quote_file
import ./visit_file { VisitFile }

const save_interval = 250ms

// How often visit.json is read, and quote.txt while its status is shown, since others may change
// them.
const check_interval = 1s

// The agent can carry on while saves fail, and each is tried again.
pub fn tend_visit(folder: io.Folder, edit file: VisitFile, edit app: App) {
  claim before VisitFile.keep_saved(_, _, visit) { visit == old app.visit }
  claim app.visit == old app.visit

  is_due = if file.is_up_to_date(app.visit) {
    ui.every("check visit", check_interval)
  } else {
    ui.every("save", save_interval)
  }

  if is_due {
    app.save_failure = none
    file.keep_saved(folder, app.visit) catch e {
      app.save_failure = "The visit isn't saved: {e.message}"
    }
  }
}

pub fn tend_quote(folder: io.Folder, edit app: App) {
  if app.quote is some(page) and ui.is_pressed(:char('w'), help: "write quote.txt") {
    app.quote_notice = write_quote(folder, page)
    app.quote_file = none
  }

  if app.screen is :quote and (ui.every("check quote", check_interval) or app.quote_file is none) {
    app.quote_file = check_quote(folder, app.quote)
  }
}

fn check_quote(folder: io.Folder, current: Text?) -> QuoteFile {
  found = quote_file.read(folder) catch e { return :unreadable("{e}") }
  file = found else return :missing
  page = current else return :out_of_date
  if quote.is_same_apart_from_date(file, page) { :up_to_date } else { :out_of_date }
}

// Returns what to tell the agent.
fn write_quote(folder: io.Folder, page: Str) -> Text {
  var notice = "The quote is in quote.txt, in the visit's folder.", kept_as: Text? = none
  quote_file.save(folder, page, edit kept_as) catch e {
    notice = "The quote isn't saved: {e.message}"
  }

  if kept_as is some(name) { notice.add("\nThe old one is kept as {name}.") }
  notice
}
