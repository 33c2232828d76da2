// The run of sunny and cloudy days that every kit is tested on.
part of view

// In W/m², as at noon on a clear day.
const full_sunlight = 1000

fn days_screen(edit app: App) {
  ui.text("Each kit starts with a full battery at 06:00, and runs through these days in order.")
  timeline_heading("Sunlight on the roof")
  conditions = app.conditions()
  app.day = ui.list("days", conditions.days.size, app.day, index => {
    day = conditions.days[index]
    timeline(row_title(day_title(index, day), index == app.day), elapsed => {
      hour = hour_after_dawn(elapsed)
      if day.sunlight[hour] == 0 { return Run { text: "· ", style: muted } }
      if conditions.shade.has(hour) { return Run { text: "░░", style: Style { color: :blue } } }
      Run { text: bar(day.sunlight[hour], full_sunlight), style: Style { color: :yellow } }
    })
  })

  ui.label("░░ is shade, when the panel makes nothing.", style: muted)

  if ui.is_pressed(:right, help: "change weather") { app.change_weather(1) }
  if ui.is_pressed(:left) { app.change_weather(-1) }
  if ui.is_pressed(:char('a'), help: "add a day") { app.repeat_day() }
  if app.visit.test_days.size > 1 and ui.is_pressed(:char('d'), help: "delete") { app.remove_day() }
}

fn day_title(index: Size, day: Day) -> Text { "  Day {index + 1}, {day.name}" }
