// What the Kits screen and the quote advise, and whether their promises would be kept.
import ./app { App }
import ./appliances { Appliance }
import ./fixtures { at, caution, essential, extra, lamp, refrigerator }
import ./form_driver { Form, down, home, some_form }
import ./kits { Kit }
import ./quote
import ./readers { between, line_with, unwrapped }
import ./slow_models { runs_for_good }
import ./verdict

// What to give up.

test "the quote gives up an extra television, and not the essential refrigerator" {
  var form = Form([lamp, refrigerator, extra("Television", 30, "6-8, 18-23")])
  page = form.read_quote()
  expect page.contains("Familia 200: KSh 89,000")
  expect between(page, "when the battery runs flat. ", " To run everything")
    == "Go without the Television altogether and the lights stay on."
}

test "the quote and the Kits screen give up an extra, or all of them, and not the only lamp" {
  var form = Form([lamp, extra("Radio", 3, "6-9, 12-14, 19-22")])
  advice = "Go without the Radio altogether and the lights stay on."
  expect form.read_quote().contains("Taa 10: KSh 6,500") and form.read_quote().contains(advice)
  expect unwrapped(form.press("3")).contains(advice)
  expect unwrapped(form.press("1t19-23\r3"))
    .contains("Go without the extras and the lights stay on.")
}

test "advice on the essentials alone can't be taken to mean an extra of the same name" {
  var form = Form([extra("Lamp", 1, "18-22"), essential("Lamp", 6, "18-22")])
  expect unwrapped(form.press("3e{home}")).contains("is the Lamp (6 W) from 18:00")
}

// The caution.

fn shaded_form(household: [Appliance], shade: Str) -> Form {
  var form = Form(household)
  form.app.visit.shade = at(shade)
  form
}

const small_home = [essential("Lamp", 1, "18-22"), extra("Television", 5, "19-23")]

test "advice that only lasts through the test days says so" {
  var form = shaded_form(small_home, "9-17")
  advice = "Switch it off at 20:00 each day, and the lights stay on. {caution}"
  screen = form.press("3")
  expect screen.contains("Recommended: Taa 10") and unwrapped(screen).contains(advice)
  lamp_alone = unwrapped(form.press("e"))
  expect lamp_alone.contains("The lights stay on") and not lamp_alone.contains(caution)

  (runs, some(left_out)) = form.read_quote().cut_text("CANNOT RUN") else panic("it's left out")
  expect left_out.contains(advice)
  expect not runs.contains(caution) and not runs.contains("WARNING")
}

test "a kit that only lasts through the test days isn't shown as staying on" {
  var form = shaded_form(small_home, "9-17")
  screen = form.press("3")
  for kit in form.app.supplied.kits {
    expect line_with(screen, kit.name).contains("{kit.price_text()} stays on")
  }

  expect line_with(screen, "Taa 20") == "Taa 20 KSh 12,900 stays on test days only"
  expect line_with(screen, "Nyumba 50") == "Nyumba 50 KSh 27,500 stays on stays on"
  runs = form.frame().runs().flat_map(line => copy line)
  expect runs.all(run => not run.text.contains("stays on") or run.style.color == :green)
  expect runs.all(run => not run.text.contains("test days only") or run.style.color != :green)
}

test "the same home with no shade needs no caution" {
  var form = Form(small_home)
  expect unwrapped(form.press("3")).contains("Switch it off at 22:00")
  expect form.read_quote().contains("Switch it off at 22:00")
  expect not form.read_quote().contains(caution)
  text = unwrapped(form.press("3{down.repeat(each(0..6))}{each("", "e")}"))
  expect not text.contains(caution) and not text.contains("test days only")
}

test "each promise is judged by its own appliances, hours and shade" {
  var form = shaded_form([lamp, extra("Television", 12, "19-23")], "9-17")
  screen = form.press("3")
  expect line_with(screen, "Taa 10").contains("KSh 6,500 test days only")
  expect line_with(screen, "Taa 20").contains("KSh 12,900 test days only")
  expect between(unwrapped(form.press("{home}{down}{down}")), "Switch it off ", " Battery,")
    == "at 22:00 each day, and the lights stay on. {caution} "
      + "Moving the panel out of the shade would be enough by itself."
  expect between(unwrapped(form.press(down)), "The lights stay on", " Battery,")
    .ends_with("%. {caution}")

  runs = between(form.read_quote(), "WHAT IT CAN RUN", "WHAT IT CANNOT RUN")
  expect runs.contains("%. WARNING: These") and not runs.contains(caution)
}

test "moving out of the shade isn't promised for good if the battery can't last the night" {
  var form = shaded_form([essential("Lamp", 2.8, "18-8")], "6-19")
  form.app.visit.test_days = ["sunny"]
  expect between(unwrapped(form.press("3{home}")), "Switch it off ", " Battery,")
    == "at 06:00 each day, and the lights stay on. {caution} "
      + "Moving the panel out of the shade would be enough by itself. {caution}"
}

// Made-up homes.

// Takes each promise in an account at its word. Adds its kind and whether it was kept to `seen`.
fn check_promises(
  text: Str,
  kit: Kit,
  household: [Appliance],
  app: App,
  edit seen: Set<(Text, Bool)>,
) {
  var cautions = 0
  for ending in ["%.", "and the lights stay on.", "enough by itself."] {
    rest = text.cut_text(ending).1 else continue
    load = if ending == "and the lights stay on." {
      readers.taking_advice(household, text)
    } else {
      copy household
    }

    shade = if ending == "enough by itself." { at("") } else { app.visit.shade }
    is_kept = runs_for_good(kit, load, app.supplied.weather, shade)
    expect is_kept == not (rest.starts_with(" {caution}") or rest.starts_with(" WARNING"))
    if not is_kept and not text.contains("WARNING") { cautions += 1 }
    seen.add((ending, is_kept))
  }

  expect text.count(caution) == cautions
}

// After a short test, many kits are still living on their first charge.
fn briefly_tested_form(seed: Int) -> Form {
  var form = some_form(seed)
  form.app.visit.test_days.truncate(1 + seed % 2)
  form
}

test "a promise on the Kits screen has a caution exactly if it wouldn't be kept for good" {
  var seen = Set<(Text, Bool)>()
  for seed in 0..40 {
    var form = briefly_tested_form(seed)
    if seed % 4 == 0 { _ = form.press("3e") }
    app = copy form.app
    household = app.visit.appliances.filter(item => item.is_essential or app.shows_extras)
    for index, kit in app.supplied.kits {
      screen = unwrapped(form.press("3{home}{down.repeat(index)}"))
      check_promises(between(screen, "W at once", "Battery,"), kit, household, app, edit seen)
    }
  }

  expect seen.size == 6
}

test "a promise on the quote has a caution or a warning exactly if it wouldn't be kept for good" {
  var seen = Set<(Text, Bool)>()
  for seed in 0..400 {
    var app = briefly_tested_form(seed).app
    app.supplied.kits.truncate(2)
    page = unwrapped(quote.write(app.visit, app.supplied, app.today) else continue)
    text = page.cut_text("HOW IT WAS TESTED").0.cut_text("To run everything").0
    match verdict.reach(app.supplied, app.visit.appliances, app.conditions(), :undecided) {
      :incomplete => panic("there's a quote")
      :unlisted_choice | :rationing(_) | :too_small(_, _) => panic("no kit is chosen")
      :refusal(refusal) => check_promises(text, refusal.closest, refusal.needs, app, edit seen)
      :offer(offer) => {
        (runs, left_out) = text.cut_text("WHAT IT CANNOT RUN")
        check_promises(runs, offer.kit, offer.plan.runs, app, edit seen)
        for item in offer.plan.left_out {
          told = between(left_out else "", "- {item.name},", " - Thing")
          check_promises(told, offer.kit, offer.plan.runs + [item], app, edit seen)
        }
      }
    }
  }

  expect seen.size == 6
}
