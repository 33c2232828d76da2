// Every kit's result, and the selected kit's battery hour by hour.
part of view

// The name has all the width that the others don't need. A space before each of those doubles its
// gap.
const kit_columns = [
  ui.TableColumn { title: "  Kit" },
  ui.TableColumn { title: " Price", width: :fit, align: :right },
  ui.TableColumn { title: " Essentials", width: :fit },
  ui.TableColumn { title: " Everything", width: :fit },
]

// A longer table scrolls, to leave room for the chart.
const max_kit_rows = 7

spec fn is_as_entered(conditions: Conditions, app: App) -> Bool {
  conditions == app.visit.conditions(app.supplied.weather)
}

fn kits_screen(edit app: App) {
  kit_table(edit app)
  ui.separator()
  selected_trial(app)

  is_chosen = app.choice() == :kit(app.kit)
  if ui.is_pressed(:char('c'), help: if is_chosen { "clear choice" } else { "choose" }) {
    app.toggle_choice()
  }

  if ui.is_pressed(
    :char('e'),
    help: if app.shows_extras { "essentials only" } else { "everything" },
  ) {
    app.shows_extras = not app.shows_extras
  }

  if ui.is_pressed(:char('j'), help: "later days") { ui.scroll_by("trial", 3) }
  if ui.is_pressed(:char('k'), help: "earlier days") { ui.scroll_by("trial", -3) }
}

spec fn is_selected_trial(
  kit: Kit,
  household: [Appliance],
  conditions: Conditions,
  app: App,
) -> Bool {
  kit == app.supplied.kits[app.kit]
    and household == app.visit.appliances.filter(item => item.is_essential or app.shows_extras)
    and is_as_entered(conditions, app)
}

fn selected_trial(app: App) {
  // The account and the chart are of the selected kit, in the home that was entered.
  claim before account.of_trial(told, load, tested, weather, _) {
    is_selected_trial(told, load, tested, app) and weather == app.supplied.weather
  }

  claim before battery_chart(drawn, load, tested) { is_selected_trial(drawn, load, tested, app) }

  kit = app.supplied.kits[app.kit]
  household = if app.shows_extras { app.visit.appliances } else { essentials(app.visit.appliances) }
  conditions = app.conditions()
  kit_heading(kit)
  ui.scroll("trial", takes_focus: false, () => {
    namesakes = Namesakes(app.visit.appliances)
    ui.text(account.of_trial(kit, household, conditions, app.supplied.weather, namesakes))
    timeline_heading("Battery, with {if app.shows_extras { "everything" } else { "essentials" }}")
    battery_chart(kit, household, conditions)
    ui.label("Bars: charge at the hour's end   xx battery flat   !! overload", style: muted)
  })
}

// A long name gets a line of its own, since the table may have shown only its ends.
fn kit_heading(kit: Kit) {
  style = Style { bold: true }
  heading = "{kit.name}: {kit.ratings_text()}"
  ui.with_size(height: :fit, (columns, _) => {
    if unicode.display_width(heading) <= columns { return ui.label(heading, style) }
    name_label("", kit.name, ":", style)
    ui.label(kit.ratings_text(), style)
  })
}

fn kit_table(edit app: App) {
  claim before result_cell(_, household, tested, weather) {
    everything = (old app).visit.appliances
    is_as_entered(tested, old app)
      and weather == (old app).supplied.weather
      and (household == everything or household == everything.filter(item => item.is_essential))
  }

  kits = app.supplied.kits
  weather = app.supplied.weather
  conditions = app.conditions()
  recommendation = app.recommendation()
  height: ui.Length = :fixed(min(kits.size, max_kit_rows) + 1)
  app.kit = ui.table_list(
    "kits",
    kit_columns,
    kits.size,
    app.kit,
    height: height,
    (row, column) => {
      kit = kits[row]
      match column {
        0 => {
          mark = if recommendation == :kit(row) { "►" } else { " " }
          name_label("{mark} ", kit.name, "", Style { reverse: row == app.kit })
        }
        1 => ui.label(" {kit.price_text()}", align: :right)
        2 => result_cell(kit, essentials(app.visit.appliances), conditions, weather)
        else => result_cell(kit, app.visit.appliances, conditions, weather)
      }
    },
  )
}

fn result_cell(kit: Kit, household: [Appliance], conditions: Conditions, weather: [Day]) {
  claim before ui.label(text, style, _, _, _) {
    if text == " stays on" or style == good {
      model.lasts(kit, household, conditions)
        and model.can_keep_up(kit, household, weather, conditions.shade)
    }
  }

  outage = trial.first_outage(kit, household, conditions) else {
    if endurance.can_keep_up(kit, household, weather, conditions.shade) {
      return ui.label(" stays on", style: good)
    }

    return ui.label(" test days only", style: Style { color: :yellow })
  }

  hour = hour_after_dawn(outage.elapsed)
  time = hours.clock(hour)
  period = if hour < hours.dawn { "night" } else { "day" }
  text = match outage.cause {
    :overload => "overload at {time}"
    :flat_battery => "flat {period} {outage.elapsed / 24 + 1}, {time}"
  }

  ui.label(" {text}", style: Style { color: :red })
}

fn battery_chart(kit: Kit, household: [Appliance], conditions: Conditions) {
  readings = trial.run(kit, household, conditions)
  for index, day in conditions.days {
    timeline(row_title(day_title(index, day), false), elapsed => {
      reading = readings[index * 24 + elapsed]
      match reading.outage {
        none => Run { text: bar(reading.charge, trial.capacity(kit)), style: good }
        some(:flat_battery) => Run { text: "xx", style: warning }
        some(:overload) => Run { text: "!!", style: warning }
      }
    })
  }
}
