// A Session runs the view with no terminal.
import random
import ./fixtures {
  at, caution, essential, extra, lamp, refrigerator, television, two_lamps, two_phones,
}
import ./generators
import ./quote
import ./readers { between, unwrapped }
import ./slow_models { runs_for_good }
import ./supplied { Supplied }
import ./visit { Visit }

const up = "\x1b[A"
const down = "\x1b[B"
const right = "\x1b[C"
const left = "\x1b[D"
const home = "\x1b[H"
const end = "\x1b[F"
const escape = "\x1b"
const erase_line = "\x15"

type Form { app: App, session: ui.Session = ui.Session.new((80, 24), theme) }

fn Form.new(household: [Appliance] = []) -> Form {
  supplied = Supplied.samples()
  visit = Visit { ..Visit.new(supplied.weather), appliances: household }
  Form { app: App.new(supplied, visit, fixtures.today) }
}

// Types the keys, and returns the text on the screen.
fn Form.press(edit self, keys: Str) -> Text {
  @session.send_keys(keys, uses_alt: false)
  @frame().text()
}

fn Form.frame(edit self) -> tui.Frame {
  edit state = @app
  @session.render((edit provider) => with ui.View = edit provider { show(edit state) })
}

test "a night's use is one bar on the grid" {
  var form = Form([essential("Yard lamp", 1.5, "22-2")])
  screen = form.press(down)
  expect screen.contains("06    09    12    15    18    21    00    03")
  expect screen.contains(
    "* Yard lamp             1.5 W · · · · · · · · · · · · []· · · ████████· · · ·"
  )
  expect screen.contains("[18:00] Yard lamp: 22:00-02:00, 6 Wh a day")
}

test "Space marks and clears the hour at the cursor" {
  var form = Form([lamp, television])
  _ = form.press("{left} {left} {down}{down}{up}{right} {right} ")
  expect form.app.visit.shade == at("16-18")
  expect form.app.visit.appliances[0].hours == at("17-18, 19-22")
  expect form.app.visit.appliances[1] == television
}

test "e changes whether an appliance is essential" {
  var form = Form([lamp, television])
  _ = form.press("e{down}e{down}e")
  expect form.app.visit.appliances.map(appliance => appliance.is_essential) == [false, true]
}

test "a letter, the hours and Enter add an appliance" {
  var form = Form()
  _ = form.press("l18-22\rt19-23\r")
  expect form.app.visit.appliances == [lamp, television] and form.app.row == 2
}

test "every field of an appliance can be changed" {
  var form = Form([lamp])
  _ = form.press("{down}\r, 5-6{up} quiet{down}{down}2{down}.5{down}{erase_line}50{down} {up}\r")
  expect form.app.visit.appliances
    == [Appliance { ..extra("Lamp quiet", 3.5, "18-22, 5-6"), count: 12, running_percent: 50 }]
}

test "an appliance with no preset starts at its name" {
  var form = Form()
  _ = form.press("oRadio\t6-8\t\t4\r")
  expect form.app.visit.appliances == [extra("Radio", 4, "6-8")]
}

test "a mistake is explained, and changes nothing" {
  var form = Form([lamp])
  expect form.press("{down}\rx\r").contains("Use whole hours")
  expect not form.press(escape).contains("Use whole hours")
  expect form.app.visit.appliances == [lamp] and form.app.dialog is none
}

test "the shade and the customer are typed" {
  var form = Form()
  expect form.press("\r6-9, 16-19\rcWanjikũ, Embu\r").contains("Customer: Wanjikũ, Embu")
  expect form.app.visit.shade == at("6-9, 16-19")
}

test "an appliance is removed only after y" {
  var form = Form([lamp, television])
  expect form.press("d{down}{down}d").contains("Remove Television, used 19:00-23:00?")
  _ = form.press(escape)
  expect form.app.visit.appliances == [lamp, television]
  _ = form.press("dy")
  expect form.app.visit.appliances == [lamp] and form.app.row == 1
}

test "the test days are chosen from the weather table" {
  var form = Form()
  expect form.press("2").contains("Day 3, cloudy")
  _ = form.press("{right}a{left}{left}{down}{down}d")
  expect form.app.visit.test_days == ["partly cloudy", "cloudy", "cloudy"]
}

test "the last test day can't be deleted" {
  var form = Form()
  _ = form.press("2ddddd")
  expect form.app.visit.test_days == ["cloudy"]
}

test "shade is drawn over the sunlight" {
  var form = Form()
  expect form.press("\r6-9\r2").contains("░░░░░░▅▅▇▇▇▇██▇▇▇▇▅▅▄▄▂▂▁▁· ")
}

test "the recommendation follows every change" {
  var form = Form()
  expect form.press("").contains("Add an essential appliance")
  expect form.press("l18-22\r").contains("Recommended: Taa 10, KSh 6,500")
  expect form.press("t19-23\r").contains("Recommended: Taa 10, KSh 6,500")
  expect form.press("e").contains("Recommended: Nyumba 100, KSh 48,000")
  expect form.press("oIron\t7-8\t\t1000\re").contains("No listed kit carries the essentials")
}

test "the kits screen opens at the recommended kit, and charts its outages" {
  var form = Form([Appliance { ..lamp, count: 2 }, television])
  screen = form.press("3")
  expect screen.contains("Taa 20: 20 W panel, 75 Wh battery, up to 30 W at once")
  expect screen.contains("overload at 19:00") and screen.contains("!!!!!!")
  expect form.press("e").contains("The lights stay on")
  expect form.press(up).contains("The lights go out")
}

test "a long test scrolls" {
  var form = Form([lamp])
  expect not form.press("2{"a".repeat(12)}3").contains("Day 15, cloudy")
  expect form.press("jjjj").contains("Day 15, cloudy")
  expect form.press("kkkk").contains("Day 1, sunny")
}

test "the quote is for the visit as it is now" {
  var form = Form()
  expect form.press("4").contains("nothing to quote")
  expect form.press("1l18-22\r4").contains("Taa 10: KSh 6,500")
  expect form.press("1t19-23\re4").contains("Nyumba 100: KSh 48,000")
  expect form.press(down.repeat(10)).contains("The kits and prices are samples")
}

// The view would undo an event that panicked, but a Session doesn't, so a panic fails this test.
test "no keys or clicks break the form" (choices: List<u8>) {
  var form = Form([lamp, television])
  _ = form.press("")
  for choice in choices {
    events = form.session.active_events()
    form.session.send_event(events[choice % events.size])
    _ = form.press("")
    expect form.app.row <= form.app.visit.appliances.size
    expect form.app.day < form.app.visit.test_days.size

    // What w would write is always for the visit as it is now.
    current = quote.write(form.app.visit, form.app.supplied, fixtures.today)
    expect form.app.quote == if form.app.screen is :quote { current } else { none }
    if form.app.message is some(text) {
      expect form.app.screen is :quote and text == message.write(form.app.visit, form.app.supplied)
    }
  }
}

test "every screen can be drawn at any size, with any appliance" (
  columns: u8,
  rows: u8,
  item: Appliance,
) {
  var form = Form([lamp, item])
  form.session.resize((Int(columns), Int(rows)))
  for keys in ["2", "3", "4", "s", "1", "{down}{down}", "\r", escape, "d"] { _ = form.press(keys) }
}

test "an empty form says how to start" {
  var form = Form()
  expect form.press("").contains("Press l, p, t or r")
  expect not form.press("l18-22\r").contains("Press l, p, t or r")
}

test "Enter accepts an appliance from the Essential tick box" {
  var form = Form()
  _ = form.press("t19-22{down.repeat(4)} \r")
  expect form.app.visit.appliances == [essential("Television", 30, "19-22")]
  expect form.app.dialog is none
}

test "Enter accepts an appliance once, or explains its mistake, from any field" {
  moves = down.repeat(each(0..7))
  var form = Form()
  _ = form.press("t19-23{moves}\r")
  expect form.app.visit.appliances == [television] and form.app.dialog is none
  expect form.press("t7pm{moves}\r").contains("Use whole hours")
  expect form.app.visit.appliances == [television]
}

test "Enter doesn't confirm a removal" {
  var form = Form([lamp])
  expect form.press("{down}d\r").contains("Remove Lamp")
  expect form.app.visit.appliances == [lamp]
}

// Returns the line that has this text, with single spaces between its words.
fn line_with(screen: Str, text: Str) -> Text {
  (screen.lines().first_where(line => line.contains(text)) else "").words().list().join(" ")
}

test "the shade counts on every screen" {
  var form = Form([essential("Lamp", 3, "18-23"), extra("Radio", 2, "1-3")])
  expect line_with(form.press("3"), "► Taa 10") == "► Taa 10 KSh 6,500 stays on stays on"
  expect form.press("1\r6-19\r").contains("Recommended: Taa 20")
  expect form.press("3").contains("Taa 20: 20 W panel")

  screen = form.press(up)
  expect line_with(screen, "Taa 10") == "Taa 10 KSh 6,500 flat day 3, 19:00 flat night 2, 01:00"
  expect line_with(screen, "Taa 20") == "► Taa 20 KSh 12,900 test days only test days only"
  expect screen.contains("between 01:00 and 02:00 in the night after day 2 (cloudy)")
  expect line_with(screen, "Day 3")
    == "Day 3, cloudy ________________________xxxxxxxxxx____xxxx______"
  expect line_with(form.press("e"), "Day 3")
    == "Day 3, cloudy ▂▂▂▂▂▂▂▂▂▂▂▂▂▂▂▂▂▂▂▂▂▂▂▂▁▁xxxxxxxx______________"
  expect form.press("4").contains("Taa 20: KSh 12,900")
}

test "the last day of a long test counts on every screen" {
  var form = Form([essential("Lamp", 6, "18-23")])
  form.app.visit.test_days = List.filled(400, "sunny")
  expect form.press("").contains("Recommended: Taa 10")
  form.app.visit.test_days.push("cloudy")
  expect form.press("").contains("Recommended: Taa 20")
  expect line_with(form.press("3"), "Taa 10")
    == "Taa 10 KSh 6,500 flat day 401, 20:00 flat day 401, 20:00"
  expect form.press("4").contains("Taa 20: KSh 12,900")
}

// Does one thing to a visit, and returns the keys that would do it from the Home screen.
fn some_change(edit visit: Visit, edit rng: random.Rng) -> Text {
  index = rng.below(visit.appliances.size)
  day = rng.below(visit.test_days.size)
  on_row = "{home}{down.repeat(index + 1)}"
  on_day = "2{home}{down.repeat(day)}"
  item = generators.some_household(edit rng)[1]
  match rng.below(9) {
    0 => {
      visit.appliances.push(item)
      "o{fields_of(item)}{if item.is_essential { " " } else { "" }}\r"
    }
    1 => {
      before = replace(edit visit.appliances[index], item)
      tick = if item.is_essential == before.is_essential { "" } else { " " }
      "{on_row}\r{up}{fields_of(item)}{tick}\r"
    }
    2 => "{on_row}\r{up}{fields_of(item)} {escape}"
    3 if visit.appliances.size > 1 => {
      _ = visit.appliances.remove(index)
      "{on_row}dy"
    }
    4 => {
      visit.appliances[index].is_essential = not visit.appliances[index].is_essential
      "{on_row}e"
    }
    5 => {
      visit.shade = item.hours
      "{home}\r{erase_line}{item.hours}\r"
    }
    6 => {
      visit.test_days[day] = match visit.test_days[day] {
        "sunny" => "partly cloudy"
        "partly cloudy" => "cloudy"
        else => "sunny"
      }

      "{on_day}{right}1"
    }
    7 if visit.test_days.size > 1 => {
      _ = visit.test_days.remove(day)
      "{on_day}d1"
    }
    else => {
      visit.test_days.insert(day + 1, visit.test_days[day])
      "{on_day}a1"
    }
  }
}

// Types over each field from the name down, and stops on the tick box.
fn fields_of(item: Appliance) -> Text {
  values: List<Text> = [
    item.name,
    "{item.hours}",
    "{item.count}",
    "{item.watts}",
    "{item.running_percent}",
  ]
  values.map(value => "{erase_line}{value}{down}").join("")
}

test "each change reaches the visit, and nothing else in it changes" {
  var rng = random.new(each(0..6)), form = Form([lamp, television])
  var expected = copy form.app.visit
  for _ in 0..20 {
    _ = form.press(some_change(edit expected, edit rng))
    expect form.app.visit == expected and form.app.dialog is none
  }
}

test "shade that can't be read is refused, and the old shade is kept" {
  var form = Form()
  expect form.press("\r6-9\r\r, 4pm\r").contains("Use whole hours")
  _ = form.press(escape)
  expect form.app.visit.shade == at("6-9")
}

test "the cursor wraps past midnight, and marks the hour that it's drawn at" {
  var form = Form([lamp])
  screen = form.press("{down}{right.repeat(7)} ")
  expect form.app.visit.appliances[0].hours == at("18-22, 1-2")
  expect line_with(screen, "* Lamp").ends_with("████████· · · []· · · ·")
}

test "the box is ready for the next appliance after one is added from the tick box" {
  var form = Form()
  _ = form.press("t19-22{down.repeat(4)} \rl18-22\roRadio\t6-8\t\t4\r")
  expect form.app.visit.appliances
    == [essential("Television", 30, "19-22"), lamp, extra("Radio", 4, "6-8")]
}

// A form for a home of any kind, on a screen that's tall enough to show all of it.
fn some_form(seed: Int) -> Form {
  var rng = random.new(seed)
  var form = Form(generators.some_household(edit rng))
  form.app.visit.shade = generators.some_hours(edit rng)
  form.app.visit.test_days = List.filled_by(6, _ => form.app.supplied.weather[rng.below(3)].name)
  form.app.supplied.kits = generators.some_kits(edit rng, 7)
  form.session.resize((80, 80))
  form
}

// Returns the first character of each hour's cell, from dawn, on the line that has this text.
fn cells_on(screen: Str, text: Str) -> List<Char> {
  line = screen.lines().first_where(line => line.contains(text)) else panic("{text} is shown")
  chars = line.char_list()
  List.filled_by(24, elapsed => chars[30 + 2 * elapsed])
}

fn marks_of(marked: Hours) -> List<Char> {
  List.filled_by(24, elapsed => if marked.has((6 + elapsed) % 24) { '█' } else { '·' })
}

test "the grid shows the shade, and each appliance's hours and whether it's essential" {
  var form = some_form(each(0..10))
  visit = copy form.app.visit
  screen = form.press("")
  for item in visit.appliances {
    expect cells_on(screen, item.name) == marks_of(item.hours)
    expect line_with(screen, item.name).starts_with("*") == item.is_essential
  }

  expect cells_on(form.press(down), "Roof is shaded") == marks_of(visit.shade)
}

fn result_in_words(kit: Kit, household: [Appliance], app: App) -> Text {
  outage = trial.first_outage(kit, household, app.conditions()) else {
    is_kept = runs_for_good(kit, household, app.supplied.weather, app.visit.shade)
    return if is_kept { "stays on" } else { "test days only" }
  }

  time = hours.clock((6 + outage.elapsed) % 24)
  if outage.cause is :overload { return "overload at {time}" }
  "flat {if outage.elapsed % 24 < 18 { "day" } else { "night" }} {1 + outage.elapsed / 24}, {time}"
}

test "each kit's row and chart show its own trial" {
  var form = some_form(each(0..10))
  form.app.visit.test_days.truncate(each(1, 6))
  App { visit, supplied, .. } = copy form.app
  conditions = visit.conditions(supplied.weather)
  needs = essentials(visit.appliances)
  recommendation = trial.recommend(supplied.kits, visit.appliances, conditions)
  for index, kit in supplied.kits {
    screen = form.press("3{home}{down.repeat(index)}")
    is_recommended = recommendation == :kit(index)
    expect screen.contains("Recommended: {kit.name}, {kit.price_text()}") == is_recommended
    expect line_with(screen, kit.name)
      == "{if is_recommended { "► " } else { "" }}{kit.name} {kit.price_text()} "
        + "{result_in_words(kit, needs, form.app)} {result_in_words(kit, visit.appliances, form.app)}"

    expect screen.contains("Battery, with everything")
    for day, readings in trial.run(kit, visit.appliances, conditions).chunks(24).list() {
      expect cells_on(screen, "Day {day + 1},") == readings.map(reading => match reading.outage {
        some(:overload) => '!'
        some(:flat_battery) => 'x'
        none =>
          "_▁▂▃▄▅▆▇█".char_list()[(reading.charge * 8).ceil_div(kit.battery_watt_hours * 1000)]
      })
    }
  }

  expect form.press("e").contains("Battery, with essentials")
}

test "a long quote can be read to its end" {
  var form = Form([lamp] + List.filled(20, television))
  expect form.press("4").contains("SOLAR KIT QUOTE")
  expect form.press(end).contains("The sunlight figures are samples")
}

test "a box opens on what it's about" {
  var form = Form([lamp, television])
  expect form.press("{down}d").contains("Remove Lamp, used 18:00-22:00?")
  _ = form.press("{escape}cAmina\rc, Embu\r")
  expect form.app.visit.customer == "Amina, Embu"
}

test "advice on the essentials alone can't be taken to mean an extra of the same name" {
  var form = Form([extra("Lamp", 1, "18-22"), essential("Lamp", 6, "18-22")])
  expect unwrapped(form.press("3e{home}")).contains("is the Lamp (6 W) from 18:00")
}

// Opens the quote's screen, and returns all of the quote on one line.
fn Form.read_quote(edit self) -> Text {
  _ = @press("4")
  unwrapped(@app.quote else "")
}

fn shaded_form(household: [Appliance], shade: Str) -> Form {
  var form = Form(household)
  form.app.visit.shade = at(shade)
  form
}

const small_home = [essential("Lamp", 1, "18-22"), extra("Television", 5, "19-23")]

test "advice that only lasts through the test days says so" {
  var form = shaded_form(small_home, "9-17")
  advice = "Switch it off at 20:00 each day, and the lights stay on. {caution}"
  screen = form.press("3")
  expect screen.contains("Recommended: Taa 10") and unwrapped(screen).contains(advice)
  lamp_alone = unwrapped(form.press("e"))
  expect lamp_alone.contains("The lights stay on") and not lamp_alone.contains(caution)

  (runs, some(left_out)) = form.read_quote().cut_text("CANNOT RUN") else panic("it's left out")
  expect left_out.contains(advice)
  expect not runs.contains(caution) and not runs.contains("WARNING")
}

test "a kit that only lasts through the test days isn't shown as staying on" {
  var form = shaded_form(small_home, "9-17")
  screen = form.press("3")
  for kit in form.app.supplied.kits {
    expect line_with(screen, kit.name).contains("{kit.price_text()} stays on")
  }

  expect line_with(screen, "Taa 20") == "Taa 20 KSh 12,900 stays on test days only"
  expect line_with(screen, "Nyumba 50") == "Nyumba 50 KSh 27,500 stays on stays on"
  runs = form.frame().runs().flat_map(line => copy line)
  expect runs.all(run => not run.text.contains("stays on") or run.style.color == :green)
  expect runs.all(run => not run.text.contains("test days only") or run.style.color != :green)
}

test "the same home with no shade needs no caution" {
  var form = Form(small_home)
  expect unwrapped(form.press("3")).contains("Switch it off at 22:00")
  expect form.read_quote().contains("Switch it off at 22:00")
  expect not form.read_quote().contains(caution)
  text = unwrapped(form.press("3{down.repeat(each(0..6))}{each("", "e")}"))
  expect not text.contains(caution) and not text.contains("test days only")
}

test "each promise is judged by its own appliances, hours and shade" {
  var form = shaded_form([lamp, extra("Television", 12, "19-23")], "9-17")
  screen = form.press("3")
  expect line_with(screen, "Taa 10").contains("KSh 6,500 test days only")
  expect line_with(screen, "Taa 20").contains("KSh 12,900 test days only")
  expect between(unwrapped(form.press("{home}{down}{down}")), "Switch it off ", " Battery,")
    == "at 22:00 each day, and the lights stay on. {caution} "
      + "Moving the panel out of the shade would be enough by itself."
  expect between(unwrapped(form.press(down)), "The lights stay on", " Battery,")
    .ends_with("%. {caution}")

  runs = between(form.read_quote(), "WHAT IT CAN RUN", "WHAT IT CANNOT RUN")
  expect runs.contains("%. WARNING: These") and not runs.contains(caution)
}

test "moving out of the shade isn't promised for good if the battery can't last the night" {
  var form = shaded_form([essential("Lamp", 2.8, "18-8")], "6-19")
  form.app.visit.test_days = ["sunny"]
  expect between(unwrapped(form.press("3{home}")), "Switch it off ", " Battery,")
    == "at 06:00 each day, and the lights stay on. {caution} "
      + "Moving the panel out of the shade would be enough by itself. {caution}"
}

// Takes each promise in an account at its word. Adds its kind and whether it was kept to `seen`.
fn check_promises(
  text: Str,
  kit: Kit,
  household: [Appliance],
  app: App,
  edit seen: Set<(Text, Bool)>,
) {
  var cautions = 0
  for ending in ["%.", "and the lights stay on.", "enough by itself."] {
    rest = text.cut_text(ending).1 else continue
    load = if ending == "and the lights stay on." {
      readers.taking_advice(household, text)
    } else {
      copy household
    }

    shade = if ending == "enough by itself." { at("") } else { app.visit.shade }
    is_kept = runs_for_good(kit, load, app.supplied.weather, shade)
    expect is_kept == not (rest.starts_with(" {caution}") or rest.starts_with(" WARNING"))
    if not is_kept and not text.contains("WARNING") { cautions += 1 }
    seen.add((ending, is_kept))
  }

  expect text.count(caution) == cautions
}

// After a short test, many kits are still living on their first charge.
fn briefly_tested_form(seed: Int) -> Form {
  var form = some_form(seed)
  form.app.visit.test_days.truncate(1 + seed % 2)
  form
}

test "a promise on the Kits screen has a caution exactly if it wouldn't be kept for good" {
  var seen = Set<(Text, Bool)>()
  for seed in 0..40 {
    var form = briefly_tested_form(seed)
    if seed % 4 == 0 { _ = form.press("3e") }
    app = copy form.app
    household = app.visit.appliances.filter(item => item.is_essential or app.shows_extras)
    for index, kit in app.supplied.kits {
      screen = unwrapped(form.press("3{home}{down.repeat(index)}"))
      check_promises(between(screen, "W at once", "Battery,"), kit, household, app, edit seen)
    }
  }

  expect seen.size == 6
}

test "a promise on the quote has a caution or a warning exactly if it wouldn't be kept for good" {
  var seen = Set<(Text, Bool)>()
  for seed in 0..400 {
    var app = briefly_tested_form(seed).app
    app.supplied.kits.truncate(2)
    page = unwrapped(quote.write(app.visit, app.supplied, app.today) else continue)
    text = page.cut_text("HOW IT WAS TESTED").0.cut_text("To run everything").0
    match verdict.reach(app.supplied, app.visit.appliances, app.conditions()) {
      :incomplete => panic("there's a quote")
      :unlisted_choice | :rationing(_) | :too_small(_, _) => panic("no kit is chosen")
      :refusal(refusal) => check_promises(text, refusal.closest, refusal.needs, app, edit seen)
      :offer(offer) => {
        (runs, left_out) = text.cut_text("WHAT IT CANNOT RUN")
        check_promises(runs, offer.kit, offer.plan.runs, app, edit seen)
        for item in offer.plan.left_out {
          told = between(left_out else "", "- {item.name},", " - Thing")
          check_promises(told, offer.kit, offer.plan.runs + [item], app, edit seen)
        }
      }
    }
  }

  expect seen.size == 6
}

test "no keys, boxes or crowding hide the notice of samples" (choices: List<u8>) {
  set_time_limit(120s)
  var form = Form(List.filled(25, Appliance { ..lamp, name: "Lamp ".repeat(60) }) + [television])
  form.app.visit.test_days = List.filled(25, "cloudy")
  form.app.save_failure = "The visit isn't saved. ".repeat(10)
  expect readers.sample_notice(form.press("")) == "SAMPLE KITS AND WEATHER"
  for choice in choices.first_items(30) {
    events = form.session.active_events()
    form.session.send_event(events[choice % events.size])
    expect readers.sample_notice(form.press("")) == "SAMPLE KITS AND WEATHER"
  }
}

const bundle = "Jua Home System 500X with 24 inch television and radio bundle"

fn jua_form() -> Form {
  var form = Form([lamp, essential("Television", 30, "19-23")])
  form.app.supplied.kits = [
    Kit { ..fixtures.kit(20, 75, 40, price: 9000), name: "Jua Home System 200X" },
    Kit { ..fixtures.kit(50, 160, 60, price: 31_000), name: "Jua Home System 500X" },
    Kit { ..fixtures.kit(100, 400, 120, price: 52_000), name: bundle },
  ]
  form
}

test "kits whose names differ only at the end can be told apart" {
  var form = jua_form()
  screen = form.press("3")
  expect line_with(screen, "KSh 9,000").starts_with("Jua Home System 200X KSh 9,000 flat")
  expect line_with(screen, "KSh 31,000").starts_with("Jua Home System 500X KSh 31,000 flat")
  row = line_with(screen, "KSh 52,000")
  expect row.starts_with("► Jua") and row.ends_with("bundle KSh 52,000 stays on stays on")
}

test "a long name doesn't push the price or the ratings off the screen" {
  var form = jua_form()
  expect line_with(form.press(""), "Recommended: Jua").ends_with("bundle, KSh 52,000")
  expect unwrapped(form.press("3"))
    .contains("{bundle}: 100 W panel, 400 Wh battery, up to 120 W at once")
}

// Whether this is the whole name, or as much of its start as of its end with a gap between them.
fn is_name_or_its_ends(shown: Str, name: Str) -> Bool {
  (start, rest) = shown.cut_text("…")
  ending = rest else return shown == name
  name.starts_with(start)
    and name.ends_with(ending)
    and (unicode.display_width(start) - unicode.display_width(ending)).abs() <= 3
}

test "a kit's name gets all the room that its price and results leave, and never more" {
  seed = each(0..40)
  var rng = random.new(seed), form = some_form(seed)
  form.app.visit.test_days = List.filled([1, 3, 120][rng.below(3)], "sunny") + ["cloudy"]
  for index, edit kit in form.app.supplied.kits {
    kit.name = "Jua{generators.some_letters(edit rng, 70)}{index}"
    kit.price = 1 + rng.below([10, 100_000, 1_000_000_000][seed % 3])
  }

  columns = [80, 81, 120][rng.below(3)]
  form.session.resize((columns, 24))
  screen = form.press("3")
  App { visit, supplied, .. } = copy form.app
  needs = essentials(visit.appliances)
  cells = supplied.kits.map(kit => [
    kit.price_text(),
    result_in_words(kit, needs, form.app),
    result_in_words(kit, visit.appliances, form.app),
  ])

  // The scroll bar takes one column, and the mark and each gap two. A title can widen its column.
  var room = columns - 3
  for column, title in ["Price", "Essentials", "Everything"] {
    room -= 2 + max(title.size, cells.map(row => row[column].size).max() else 0)
  }

  for index, kit in supplied.kits {
    row = unwrapped(screen.lines()[3 + index]).trim_prefix("► ")
    shown = row.strip_suffix(" {cells[index].join(" ")}") else panic("a cell is cut: {row}")
    expect is_name_or_its_ends(shown, kit.name)
    expect (shown == kit.name) == (unicode.display_width(kit.name) <= room)
    expect shown == kit.name or unicode.display_width(shown) >= room - 1
  }

  expect screen.contains(supplied.kits[form.app.kit].ratings_text())
  :kit(index) = form.app.recommendation() else return
  line = line_with(screen, "Recommended: ")
  kit = supplied.kits[index]
  expect line.ends_with(", {kit.price_text()}")
  shown = between(line, "Recommended: ", ", KSh")
  expect is_name_or_its_ends(shown, kit.name)
  expect shown == kit.name or unicode.display_width(line) >= columns - 1
}

test "a wider price or result is whole as soon as it scrolls into view" {
  var form = jua_form()
  form.app.supplied.kits =
    List.filled_by(9, index => Kit { ..fixtures.kit(100, 400, 120), name: "{bundle} {index}" })
  form.app.supplied.kits.push(Kit {
    ..fixtures.kit(1, 270, 120, price: 1_000_000_000),
    name: bundle,
  })

  expect not form.press("3").contains("flat day")
  row = line_with(form.press(each(end, down.repeat(9))), "KSh 1,000,000,000")
  expect row.contains("bundle KSh 1,000,000,000 flat day 3, 19:00 flat day 3, 19:00")
}

test "the hours that an appliance could move to are its last field, and start empty" {
  var form = Form()
  screen = form.press("l18-22")
  expect screen.cut_text("Essential:").1 is some(rest) and rest.contains("Could move to")
  _ = form.press("\r")
  expect form.app.visit.appliances == [lamp] and lamp.could_move_to == at("")

  _ = form.press("\r{down.repeat(5)}9-17\r")
  expect form.app.visit.appliances == [Appliance { ..lamp, could_move_to: at("9-17") }]
  expect form.press("\r{down.repeat(5)}pm\r").contains("Use whole hours for Could move to")
  _ = form.press("{erase_line}\r")
  expect form.app.visit.appliances == [lamp]
}

test "hours that could move change no trial or recommendation" {
  seed = each(0..5)
  var fixed = some_form(seed), movable = some_form(seed)
  for edit item in movable.app.visit.appliances { item.could_move_to = at("9-17") }
  for keys in ["", "3", "e", end] { expect movable.press(keys) == fixed.press(keys) }
}

test "every screen shows the chosen kit as well as the recommended one" {
  var form = Form([two_lamps, two_phones])
  screen = form.press("3{up}c{each(1..=4)}")
  expect line_with(screen, "Chosen") == "Chosen: Taa 20, KSh 12,900"
  expect screen.contains("Recommended: Nyumba 50, KSh 27,500") and screen.contains("q quit")
  expect form.press("1{down}{down}").contains("Phone (2): 19:00-21:00")
  expect form.app.visit.appliances == [two_lamps, two_phones]
}

test "c moves the choice to another kit, and clears it on the chosen one" {
  var form = Form([lamp])
  expect not form.press("3").contains("Chosen")
  expect form.press("c").contains("Chosen: Taa 10, KSh 6,500")
  expect form.press(down).contains("c choose")
  screen = form.press("c")
  expect screen.contains("Chosen: Taa 20, KSh 12,900") and screen.contains("c clear choice")
  expect not form.press("c").contains("Chosen") and form.app.visit.chosen_kit is none
}

test "a choice that the table lacks is kept and shown until another kit is chosen" {
  var form = Form([lamp])
  form.app.visit.chosen_kit = "Taa 15"
  expect form.press("{each(1..=4)}").contains("The chosen kit isn't in the table: Taa 15")
  expect form.app.visit.chosen_kit == "Taa 15"
  expect form.press("3c").contains("Chosen: Taa 10")
}

test "a long name doesn't push the chosen kit's price off the screen" {
  var form = jua_form()
  form.app.supplied.kits[2].name = bundle.repeat(2)
  expect line_with(form.press("3c"), "Chosen: Jua").ends_with("bundle, KSh 52,000")
}

test "s switches between the full quote and its message, and the screen opens on the full one" {
  var form = Form([lamp])
  full = form.press("4")
  expect full.contains("SOLAR KIT QUOTE") and full.contains("s text message")
  screen = form.press("s")
  expect screen.contains("\nSAMPLE quote: Taa 10, KSh 6,500. The lights stay on with Lamp 18-22.")
  expect screen.contains("68 of 160 characters") and screen.contains("s full quote")
  expect not screen.contains("SOLAR KIT QUOTE")
  expect form.press(each("s", "14", "24", "34", "4")) == full
}

test "s does nothing with nothing to quote, or on another screen" {
  (household, choice, keys) = each(
    (List<Appliance>(), "", "4"),
    (List.filled(1, lamp), "Taa 15", "4"),
    (List.filled(1, lamp), "", "4s{each(1..=3)}"),
  )
  var form = Form(household)
  form.app.visit.chosen_kit = appliances.Name.of(choice)
  before = form.press(keys)
  expect form.press("s") == before and not before.contains("text message")
}

test "all of a message shows at 80 by 24, however wide its letters and crowded the screen" {
  var form = Form([lamp])
  name = each("a", "光", "光 ", "a-", "{"光".repeat(20)} ").repeat(each(4, 20, 87, 200)) + "X"
  form.app.supplied.kits[0].name = name
  _ = form.press("3c4")
  form.app.quote_notice =
    "The quote isn't saved: the disk is full.\nThe old one is kept as quote-1.txt."
  form.app.quote_file = :out_of_date
  form.app.save_failure = "The visit isn't saved. ".repeat(10)
  screen = form.press("s")
  text = form.app.message else panic("it's shown")
  expect screen.words().list().join("").contains(text.replace(" ", ""))
  expect screen.contains("\n{text.char_count()} of 160 characters")
}

test "a message wraps only at its spaces, so that a price or a range of hours is copied whole" {
  var form = Form([two_lamps, two_phones])
  form.app.visit.customer = "A".repeat(each(1..=60))
  screen = form.press("4s")
  expect unwrapped(screen).contains(form.app.message else "none")
}

test "the quote gives up an extra television, and not the essential refrigerator" {
  var form = Form([lamp, refrigerator, extra("Television", 30, "6-8, 18-23")])
  page = form.read_quote()
  expect page.contains("Familia 200: KSh 89,000")
  expect between(page, "when the battery runs flat. ", " To run everything")
    == "Go without the Television altogether and the lights stay on."
}

test "the quote and the Kits screen give up an extra, or all of them, and not the only lamp" {
  var form = Form([lamp, extra("Radio", 3, "6-9, 12-14, 19-22")])
  advice = "Go without the Radio altogether and the lights stay on."
  expect form.read_quote().contains("Taa 10: KSh 6,500") and form.read_quote().contains(advice)
  expect unwrapped(form.press("3")).contains(advice)
  expect unwrapped(form.press("1t19-23\r3"))
    .contains("Go without the extras and the lights stay on.")
}

test "the first essential with no hours is named, and a long name doesn't hide the reason" {
  var form = Form([extra("Fan", 9, ""), essential(bundle, 3, ""), essential("Phone", 5, "")])
  line = line_with(form.press("{each(1..=4)}"), "is essential")
  expect line.starts_with("Jua Home") and line.ends_with("bundle is essential, but has no hours.")
}

test "while an essential has no hours, the Kits table shows its trials but marks no kit" {
  var form = Form([lamp, essential("Refrigerator", 60, "")])
  expect form.press("4")
    .contains("There's nothing to quote until every essential has hours. Press 1 to add them.")
  screen = form.press("3")
  expect form.app.supplied.kits.size == 6 and not screen.contains("►")
  for kit in form.app.supplied.kits {
    expect line_with(screen, kit.name) == "{kit.name} {kit.price_text()} stays on stays on"
  }
}

test "each hour's harvest is rounded down, so the same sunlight in all may not be enough" {
  (sunlight, row, advice) = each(
    ("1000,1000", "► Ndogo KSh 1,000 test days only test days only", "Recommended: Ndogo"),
    ("999,1001", "Ndogo KSh 1,000 flat day 1, 13:00 flat day 1, 13:00", "No listed kit carries"),
  )
  var form = Form([essential("Lamp", 2, "12-14")])
  form.app.supplied.kits = [Kit { ..fixtures.kit(2, 1, 10), name: "Ndogo" }]
  form.app.supplied.weather = weather.parse("name,12,13\nfair,{sunlight}\n")
  form.app.visit.test_days = ["fair"]
  screen = form.press("3")
  expect line_with(screen, "Ndogo") == row and screen.contains(advice)
}

test "the test ends at 06:00, even if a light is still on" {
  var form = Form([essential("Security light", 2, "21-7")])
  page = form.read_quote()
  expect page.contains("Taa 10: KSh 6,500") and page.contains("never falls below 0%")
  expect not page.contains("WARNING")

  form.app.visit.test_days.push("sunny")
  screen = form.press("3")
  expect line_with(screen, "Taa 10") == "Taa 10 KSh 6,500 flat day 4, 06:00 flat day 4, 06:00"
  expect screen.contains("Recommended: Taa 20")
}
