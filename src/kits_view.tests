import random
import ./fixtures { at, essential, lamp, long_name, television }
import ./form_driver { Form, down, end, home, some_form, up }
import ./generators
import ./readers { between, cells_on, line_with, unwrapped }
import ./slow_models { runs_for_good }

// The table and the chart.

test "the kits screen opens at the recommended kit, and charts its outages" {
  var form = Form([Appliance { ..lamp, count: 2 }, television])
  screen = form.press("3")
  expect screen.contains("Taa 20: 20 W panel, 75 Wh battery, up to 30 W at once")
  expect screen.contains("overload at 19:00") and screen.contains("!!!!!!")
  expect form.press("e").contains("The lights stay on")
  expect form.press(up).contains("The lights go out")
}

test "a long test scrolls" {
  var form = Form([lamp])
  expect not form.press("2{"a".repeat(12)}3").contains("Day 15, cloudy")
  expect form.press("jjjj").contains("Day 15, cloudy")
  expect form.press("kkkk").contains("Day 1, sunny")
}

fn result_in_words(kit: Kit, household: [Appliance], app: App) -> Text {
  outage = trial.first_outage(kit, household, app.conditions()) else {
    is_kept = runs_for_good(kit, household, app.supplied.weather, app.visit.shade)
    return if is_kept { "stays on" } else { "test days only" }
  }

  time = hours.clock((6 + outage.elapsed) % 24)
  if outage.cause is :overload { return "overload at {time}" }
  "flat {if outage.elapsed % 24 < 18 { "day" } else { "night" }} {1 + outage.elapsed / 24}, {time}"
}

test "each kit's row and chart show its own trial" {
  var form = some_form(each(0..10))
  form.app.visit.test_days.truncate(each(1, 6))
  App { visit, supplied, .. } = copy form.app
  conditions = visit.conditions(supplied.weather)
  needs = essentials(visit.appliances)
  recommendation = trial.recommend(supplied.kits, visit.appliances, conditions)
  for index, kit in supplied.kits {
    screen = form.press("3{home}{down.repeat(index)}")
    is_recommended = recommendation == :kit(index)
    expect screen.contains("Recommended: {kit.name}, {kit.price_text()}") == is_recommended
    expect line_with(screen, kit.name)
      == "{if is_recommended { "► " } else { "" }}{kit.name} {kit.price_text()} "
        + "{result_in_words(kit, needs, form.app)} {result_in_words(kit, visit.appliances, form.app)}"

    expect screen.contains("Battery, with everything")
    for day, readings in trial.run(kit, visit.appliances, conditions).chunks(24).list() {
      expect cells_on(screen, "Day {day + 1},") == readings.map(reading => match reading.outage {
        some(:overload) => '!'
        some(:flat_battery) => 'x'
        none =>
          "_▁▂▃▄▅▆▇█".char_list()[(reading.charge * 8).ceil_div(kit.battery_watt_hours * 1000)]
      })
    }
  }

  expect form.press("e").contains("Battery, with essentials")
}

test "while an essential has no hours, the Kits table shows its trials but marks no kit" {
  var form = Form([lamp, essential("Refrigerator", 60, "")])
  expect form.press("4")
    .contains("There's nothing to quote until every essential has hours. Press 1 to add them.")
  screen = form.press("3")
  expect form.app.supplied.kits.size == 6 and not screen.contains("►")
  for kit in form.app.supplied.kits {
    expect line_with(screen, kit.name) == "{kit.name} {kit.price_text()} stays on stays on"
  }
}

test "each hour's harvest is rounded down, so the same sunlight in all may not be enough" {
  (sunlight, row, advice) = each(
    ("1000,1000", "► Ndogo KSh 1,000 test days only test days only", "Recommended: Ndogo"),
    ("999,1001", "Ndogo KSh 1,000 flat day 1, 13:00 flat day 1, 13:00", "No listed kit carries"),
  )
  var form = Form([essential("Lamp", 2, "12-14")])
  form.app.supplied.kits = [Kit { ..fixtures.kit(2, 1, 10), name: "Ndogo" }]
  form.app.supplied.weather = weather.parse("name,12,13\nfair,{sunlight}\n")
  form.app.visit.test_days = ["fair"]
  screen = form.press("3")
  expect line_with(screen, "Ndogo") == row and screen.contains(advice)
}

test "the test ends at 06:00, even if a light is still on" {
  var form = Form([essential("Security light", 2, "21-7")])
  page = form.read_quote()
  expect page.contains("Taa 10: KSh 6,500") and page.contains("never falls below 0%")
  expect not page.contains("WARNING")

  form.app.visit.test_days.push("sunny")
  screen = form.press("3")
  expect line_with(screen, "Taa 10") == "Taa 10 KSh 6,500 flat day 4, 06:00 flat day 4, 06:00"
  expect screen.contains("Recommended: Taa 20")
}

test "hours that could move change no trial or recommendation" {
  seed = each(0..5)
  var fixed = some_form(seed), movable = some_form(seed)
  for edit item in movable.app.visit.appliances { item.could_move_to = at("9-17") }
  for keys in ["", "3", "e", end] { expect movable.press(keys) == fixed.press(keys) }
}

test "c moves the choice to another kit, and clears it on the chosen one" {
  var form = Form([lamp])
  expect not form.press("3").contains("Chosen")
  expect form.press("c").contains("Chosen: Taa 10, KSh 6,500")
  expect form.press(down).contains("c choose")
  screen = form.press("c")
  expect screen.contains("Chosen: Taa 20, KSh 12,900") and screen.contains("c clear choice")
  expect not form.press("c").contains("Chosen") and form.app.visit.chosen_kit is none
}

// Kits' long names, here and on the lines below every screen.

fn jua_form() -> Form {
  var form = Form([lamp, essential("Television", 30, "19-23")])
  form.app.supplied.kits = [
    Kit { ..fixtures.kit(20, 75, 40, price: 9000), name: "Jua Home System 200X" },
    Kit { ..fixtures.kit(50, 160, 60, price: 31_000), name: "Jua Home System 500X" },
    Kit { ..fixtures.kit(100, 400, 120, price: 52_000), name: long_name },
  ]
  form
}

test "kits whose names differ only at the end can be told apart" {
  var form = jua_form()
  screen = form.press("3")
  expect line_with(screen, "KSh 9,000").starts_with("Jua Home System 200X KSh 9,000 flat")
  expect line_with(screen, "KSh 31,000").starts_with("Jua Home System 500X KSh 31,000 flat")
  row = line_with(screen, "KSh 52,000")
  expect row.starts_with("► Jua") and row.ends_with("bundle KSh 52,000 stays on stays on")
}

test "a long name doesn't push the price or the ratings off the screen" {
  var form = jua_form()
  expect line_with(form.press(""), "Recommended: Jua").ends_with("bundle, KSh 52,000")
  expect unwrapped(form.press("3"))
    .contains("{long_name}: 100 W panel, 400 Wh battery, up to 120 W at once")
}

test "a long name doesn't push the chosen kit's price off the screen" {
  var form = jua_form()
  form.app.supplied.kits[2].name = long_name.repeat(2)
  expect line_with(form.press("3c"), "Chosen: Jua").ends_with("bundle, KSh 52,000")
}

// Whether this is the whole name, or as much of its start as of its end with a gap between them.
fn is_name_or_its_ends(shown: Str, name: Str) -> Bool {
  (start, rest) = shown.cut_text("…")
  ending = rest else return shown == name
  name.starts_with(start)
    and name.ends_with(ending)
    and (unicode.display_width(start) - unicode.display_width(ending)).abs() <= 3
}

test "a kit's name gets all the room that its price and results leave, and never more" {
  seed = each(0..40)
  var rng = random.new(seed), form = some_form(seed)
  form.app.visit.test_days = List.filled([1, 3, 120][rng.below(3)], "sunny") + ["cloudy"]
  for index, edit kit in form.app.supplied.kits {
    kit.name = "Jua{generators.some_letters(edit rng, 70)}{index}"
    kit.price = 1 + rng.below([10, 100_000, 1_000_000_000][seed % 3])
  }

  columns = [80, 81, 120][rng.below(3)]
  form.session.resize((columns, 24))
  screen = form.press("3")
  App { visit, supplied, .. } = copy form.app
  needs = essentials(visit.appliances)
  cells = supplied.kits.map(kit => [
    kit.price_text(),
    result_in_words(kit, needs, form.app),
    result_in_words(kit, visit.appliances, form.app),
  ])

  // The scroll bar takes one column, and the mark and each gap two. A title can widen its column.
  var room = columns - 3
  for column, title in ["Price", "Essentials", "Everything"] {
    room -= 2 + max(title.size, cells.map(row => row[column].size).max() else 0)
  }

  for index, kit in supplied.kits {
    row = unwrapped(screen.lines()[3 + index]).trim_prefix("► ")
    shown = row.strip_suffix(" {cells[index].join(" ")}") else panic("a cell is cut: {row}")
    expect is_name_or_its_ends(shown, kit.name)
    expect (shown == kit.name) == (unicode.display_width(kit.name) <= room)
    expect shown == kit.name or unicode.display_width(shown) >= room - 1
  }

  expect screen.contains(supplied.kits[form.app.kit].ratings_text())
  :kit(index) = form.app.recommendation() else return
  line = line_with(screen, "Recommended: ")
  kit = supplied.kits[index]
  expect line.ends_with(", {kit.price_text()}")
  shown = between(line, "Recommended: ", ", KSh")
  expect is_name_or_its_ends(shown, kit.name)
  expect shown == kit.name or unicode.display_width(line) >= columns - 1
}

test "a wider price or result is whole as soon as it scrolls into view" {
  var form = jua_form()
  form.app.supplied.kits =
    List.filled_by(9, index => Kit { ..fixtures.kit(100, 400, 120), name: "{long_name} {index}" })
  form.app.supplied.kits.push(Kit {
    ..fixtures.kit(1, 270, 120, price: 1_000_000_000),
    name: long_name,
  })

  expect not form.press("3").contains("flat day")
  row = line_with(form.press(each(end, down.repeat(9))), "KSh 1,000,000,000")
  expect row.contains("bundle KSh 1,000,000,000 flat day 3, 19:00 flat day 3, 19:00")
}
