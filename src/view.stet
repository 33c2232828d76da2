// What the screen shows, and what each key does.
part days_view, dialog_view, home_view, kits_view

import unicode
import extra/term_ui as ui
import extra/tui { Run, Style }
import ./account
import ./app { App, Dialog, Screen }
import ./appliances { Appliance, essentials, in_whole_units }
import ./draft { Draft, Preset }
import ./endurance
import ./hours { Hour, Hours, hour_after_dawn }
import ./kits { Kit }
import ./message
import ./model
import ./namesakes { Namesakes }
import ./trial { Conditions }
import ./weather { Day }

// A reversed row would turn its timeline inside out, so `row_title` marks the selection instead.
pub const theme = ui.Theme { selection: Style { bold: true }, inactive_selection: Style {} }

const muted = Style { dim: true }
const good = Style { color: :green }
const warning = Style { color: :red, bold: true }

// Each timeline has a title this wide, and then two columns for each hour.
const title_width = 30

// This runs again after every key or timer, so change the state only inside a handler.
pub fn show(edit app: App) {
  screen_tabs(edit app)
  ui.column(height: :fill, () => match app.screen {
    :home => home_screen(edit app)
    :days => days_screen(edit app)
    :kits => kits_screen(edit app)
    :quote => quote_screen(edit app)
  })

  ui.separator()
  recommendation_line(app)
  choice_line(app)
  if app.save_failure is some(failure) { ui.text(failure, style: warning) }

  if ui.is_pressed(:char('q'), help: "quit") { ui.quit() }
  ui.key_help()
  open_dialog(edit app)
}

fn screen_tabs(edit app: App) {
  ui.row(gap: 1, () => {
    for screen in Screen.all {
      ui.label(" {screen.key} {screen.title} ", style: Style { reverse: screen == app.screen })
      if ui.is_pressed(:char(screen.key)) { app.go_to(screen) }
    }

    ui.spacer()
    ui.label("Solar Home Site Visit", style: muted)
  })

  ui.row(() => {
    ui.column(width: :fill, () => ui.separator())
    if samples_in_use(app.supplied.has_sample_kits, app.supplied.has_sample_weather)
        is some(tables) {
      ui.label(" SAMPLE {tables} ", style: Style { color: :yellow, bold: true, reverse: true })
    }
  })
}

table samples_in_use(has_sample_kits: Bool, has_sample_weather: Bool) -> Str? {
  true  | true  => "KITS AND WEATHER"
  true  | false => "KITS"
  false | true  => "WEATHER"
  false | false => none
}

fn quote_screen(edit app: App) {
  if app.message is some(text) {
    message_view(text)
  } else if app.quote is some(text) {
    lines = text.lines()
    ui.scroll_list("quote", lines.size, index => ui.label(" {lines[index]}"))
  } else if app.choice() is :unlisted(_) {
    ui.text("There's nothing to quote without the chosen kit. Press 3 to choose another.")
  } else if app.recommendation() is :missing_hours(_) {
    ui.text("There's nothing to quote until every essential has hours. Press 1 to add them.")
  } else {
    ui.text("There's nothing to quote for yet. Press 1 to enter appliances.")
  }

  help = if app.message is none { "text message" } else { "full quote" }
  if app.quote is not none and ui.is_pressed(:char('s'), help: help) { app.toggle_message() }

  if app.quote_notice is some(notice) { ui.text(notice, style: Style { reverse: true }) }
  file = app.quote_file else return
  match file {
    :missing => ui.label("Not written yet", style: Style { bold: true })
    :up_to_date => ui.label("quote.txt is up to date", style: good)
    :out_of_date => ui.label("quote.txt is out of date", style: warning)
    :unreadable(reason) => ui.text("quote.txt can't be read: {reason}", style: warning)
  }
}

// The message has no margin or border, since they would be copied with it.
fn message_view(text: Str) {
  ui.text(text)
  ui.label("")
  ui.label("{text.char_count()} of {message.max_length} characters", style: muted)
  ui.spacer()
}

fn recommendation_line(app: App) {
  match app.recommendation() {
    :nothing_essential =>
      ui.label("Add an essential appliance and its hours to get a recommendation.")
    :missing_hours(index) =>
      name_label("", app.visit.appliances[index].name, " is essential, but has no hours.", warning)
    :no_kit =>
      ui.label("No listed kit carries the essentials through the test days.", style: warning)
    :kit(index) => {
      kit = app.supplied.kits[index]
      name_label("► Recommended: ", kit.name, ", {kit.price_text()}", Style { ..good, bold: true })
    }
  }
}

fn choice_line(app: App) {
  match app.choice() {
    :undecided => {}
    :unlisted(name) => name_label("  The chosen kit isn't in the table: ", name, "", warning)
    :kit(index) => {
      kit = app.supplied.kits[index]
      name_label("  Chosen: ", kit.name, ", {kit.price_text()}", Style { bold: true })
    }
  }
}

// Draws one line, in which the name gives way to what's before and after it.
fn name_label(before: Str, name: Str, after: Str, style: Style) {
  ui.with_size(height: :fixed(1), (columns, _) => {
    room = columns - unicode.display_width(before) - unicode.display_width(after)
    ui.label("{before}{cut_in_middle(name, room)}{after}", style)
  })
}

// Kits of one range often differ only at the end of their names.
fn cut_in_middle(name: Str, width: Int) -> Text {
  if unicode.display_width(name) <= width { return name }
  start = unicode.truncate(name, width / 2, ellipsis: "")
  start + unicode.truncate_start(name, width - unicode.display_width(start))
}

// Draws an hour's cell as a bar, which is as tall as the row at `full` or above.
fn bar(value: Size, full: Size) -> Text {
  levels = ["__", "▁▁", "▂▂", "▃▃", "▄▄", "▅▅", "▆▆", "▇▇", "██"]
  levels[(min(value, full) * 8).ceil_div(full)]
}

fn fitted(text: Str, width: Int) -> Text { unicode.pad_end(unicode.truncate(text, width), width) }

fn row_title(text: Str, is_selected: Bool) -> Run {
  Run { text: fitted(text, title_width - 1), style: Style { reverse: is_selected } }
}

fn timeline_heading(title: Str) {
  var heading = fitted(title, title_width)
  for elapsed in 0..24 by 3 { heading.add(hour_after_dawn(elapsed).zero_pad(2).pad_end(6)) }
  ui.label(heading, style: muted)
}

// Draws a title and a cell for each hour. `cell` is given the hours since dawn.
fn timeline(take title: Run, cell: fn(Size) -> Run) {
  var runs: List<Run> = [title, Run { text: " " }]
  for elapsed in 0..24 { runs.push(cell(elapsed)) }
  ui.styled_text(runs, wraps: false)
}
