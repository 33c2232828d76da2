// The household's day, as a grid with a row for the shade and for each appliance.
part of view

const getting_started = """
  Press l, p, t or r to add each lamp, phone, television or refrigerator.
  Press Enter on the first row to type when the roof is shaded.
  The arrows move around the grid, and 1 to 4 change the screen.

  """

fn home_screen(edit app: App) {
  ui.label(
    "Customer: {if app.visit.customer.is_empty() { "(press c)" } else { app.visit.customer }}"
  )
  timeline_heading("* essential")
  app.row = ui.list("grid", app.visit.appliances.size + 1, app.row, row => grid_row(app, row))
  if app.visit.appliances.is_empty() { ui.text(getting_started) }
  ui.text(selection_details(app))

  for preset in Preset.all {
    if ui.is_pressed(:char(preset.key), help: preset.name) {
      app.begin_adding(preset)
      if not preset.title.is_empty() { ui.focus(hours_field) }
    }
  }

  if ui.is_pressed(:char('c'), help: "customer") { app.dialog = :customer(app.visit.customer) }
  if ui.is_pressed(:enter, help: "edit") {
    app.begin_editing()
    ui.focus(hours_field)
  }

  if ui.is_pressed(:left) { app.move_hour(-1) }
  if ui.is_pressed(:right) { app.move_hour(1) }
  if ui.is_pressed(:char(' '), help: "mark hour") { app.toggle_hour() }
  if app.selected_appliance() is some(index) {
    if ui.is_pressed(:char('d'), help: "delete") { app.dialog = :removal(index) }
    if ui.is_pressed(:char('e'), help: "essential") { app.toggle_essential() }
  }
}

fn grid_row(app: App, row: Size) {
  cursor: Hour? = if row == app.row { app.hour } else { none }
  if row == 0 {
    return hours_row("  Roof is shaded", app.visit.shade, :blue, cursor)
  }

  appliance = app.visit.appliances[row - 1]
  mark = if appliance.is_essential { "*" } else { " " }
  rating = appliance.rating_text()
  name = fitted(appliance.name, title_width - 4 - unicode.display_width(rating))
  color: tui.Color = if appliance.is_essential { :yellow } else { :cyan }
  hours_row("{mark} {name} {rating}", appliance.hours, color, cursor)
}

fn hours_row(title: Str, marked: Hours, color: tui.Color, cursor: Hour?) {
  timeline(row_title(title, cursor is not none), elapsed => {
    hour = hour_after_dawn(elapsed)
    match (cursor == hour, marked.has(hour)) {
      (true, is_on) => Run { text: "[]", style: Style { reverse: is_on } }
      (false, true) => Run { text: "██", style: Style { color } }
      (false, false) => Run { text: "· ", style: muted }
    }
  })
}

fn selection_details(app: App) -> Text {
  at_cursor = "[{hours.clock(app.hour)}]"
  index =
    app.selected_appliance() else return "{at_cursor} Roof is shaded: {app.visit.shade.in_words()}"
  appliance = app.visit.appliances[index]
  energy = in_whole_units(appliance.daily_energy())
  "{at_cursor} {appliance.title()}: {appliance.hours.in_words()}, {energy} Wh a day"
}
