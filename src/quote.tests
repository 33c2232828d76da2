import random
import ./appliances { essentials }
import ./fixtures {
  all_weather, at, bright, dark, dull, essential, extra, fixed_phones, kit, lamp, refrigerator,
  sample_visit, security_light, television, ten_watt_lamp, through, today, two_lamps, two_phones,
}
import ./generators { some_flexible_visit, some_visit }
import ./kits { Kit }
import ./readers { between, listed_hours, unwrapped }
import ./slow_models

const stock = [kit(100, 400, 100, price: 40_000), kit(20, 100, 50, price: 12_000)]

fn quote_for(household: [Appliance], shade: Str = "") -> Text {
  visit = Visit {
    customer: "Amina",
    appliances: household,
    shade: at(shade),
    test_days: ["bright", "dull"],
  }

  write(visit, Supplied { kits: stock, weather: [bright, dull] }, today) else "none"
}

test "the whole quote" {
  household = [
    extra("TV", 30, "19-21"),
    ten_watt_lamp,
    extra("Phone", 5, "12-14"),
    extra("Fan", 9, ""),
  ]
  expect quote_for(household, shade: "6-9") == """
    SOLAR KIT QUOTE, 2027-01-07
    For Amina

    Kit 12000: KSh 12,000
    20 W panel, 100 Wh battery, up to 50 W at once
    This is the cheapest of our kits that keeps your essential appliances on
    through the test days.

    WHAT IT CAN RUN, ALL TOGETHER, EVERY DAY
    - Lamp, 10 W, 18:00-22:00 (essential)
    - Phone, 5 W, 12:00-14:00 (extra)
    The lights stay on, and the battery never falls below 22%.

    WHAT IT CANNOT RUN AS WELL
    - TV, 30 W, 19:00-21:00 (extra)
      The lights go out between 18:00 and 19:00 on day 2 (dull), when the
      battery runs flat. The habit that makes the difference is the TV from
      19:00 to 21:00. Go without it and the lights stay on.

    To run everything, you would need Kit 40000, at KSh 40,000.

    HOW IT WAS TESTED
    - Hour by hour, from a full battery at 06:00, through these days: bright,
      dull.
    - Your roof is shaded 06:00-09:00.
    - We count on 75% of the panel's rating, and on nothing in shade.
    - More use, or more cloud than this, can put the lights out.
    - Not tested: Fan, 9 W, no hours (extra)

    """
}

test "two extras that each fit aren't both promised" {
  radio = extra("Radio", 10, "20-21")
  fan = extra("Fan", 10, "22-23")
  days = through([bright, dull])
  expect trial.carries(stock[1], [ten_watt_lamp, fan], days)
  supplied = Supplied { kits: stock, weather: [bright, dull] }
  expect verdict.reach(supplied, [radio, ten_watt_lamp, fan], days) is :offer(offer)
    and offer.plan == verdict.Plan { runs: [ten_watt_lamp, radio], left_out: [fan] }
}

test "an extra that would overload the kit is named" {
  text = unwrapped(quote_for([ten_watt_lamp, extra("Iron", 1000, "7-8")]))
  expect text.contains("CANNOT RUN AS WELL - Iron") and text.contains("1,000 W is needed at once")
  expect text.contains("None of our kits can run everything.")
}

test "a kit that passes on its first charge alone comes with a warning" {
  expect unwrapped(quote_for([ten_watt_lamp], shade: "6-18"))
    .contains("WARNING: These use 40 Wh a day")
  expect not quote_for([ten_watt_lamp], shade: "6-11").contains("WARNING")
}

test "when no kit will do, none is offered" {
  text = unwrapped(quote_for([essential("Heater", 100, "18-22")]))
  expect text.contains("None of our kits keeps") and not text.contains("WHAT IT CAN RUN")
  expect text.contains("The closest is Kit 40000") and text.contains("Switch it off at 20:00")
}

test "there's no quote without something essential" {
  expect quote_for([extra("TV", 30, "19-21")]) == "none"
}

test "every appliance is accounted for" (household: [Appliance; 3]) {
  named = [0, 1, 2].map(index => Appliance { ..household[index], name: "Thing{index}" })
  text = quote_for(named + [ten_watt_lamp])
  if named.any(item => item.is_essential and item.hours == at("")) {
    expect text == "none"
    return
  }

  for item in named {
    expect text.contains(item.name)
      or (text.contains("None of our kits keeps") and not item.is_essential)
  }
}

test "advice for two extras isn't offered as if both could be followed" {
  text = quote_for([ten_watt_lamp, extra("TV", 30, "19-21"), extra("Fan", 30, "22-24")])
  expect text.contains("Each was tried alone")
}

test "the kit for everything allows for every extra" {
  household = [ten_watt_lamp, extra("TV", 60, "19-20"), extra("Fan", 60, "19-20")]
  expect quote_for(household[..2]).contains("you would need Kit 40000")
  expect quote_for(household).contains("None of our kits can run everything.")
}

test "the warning counts the extras that the kit is said to run, and no others" {
  radio = Appliance { ..extra("Radio", 5, "12-14"), count: 2, running_percent: 50 }
  text = unwrapped(quote_for([ten_watt_lamp, radio, extra("Iron", 1000, "7-8")], shade: "6-11"))
  expect text.contains("WARNING: These use 50 Wh a day")

  // The panel makes 45 Wh on a bright day, which exactly replaces this.
  expect not quote_for([ten_watt_lamp, extra("Radio", 5, "12-13")], shade: "6-11")
    .contains("WARNING")
}

test "a refusal lists the essentials alone, and names the cheaper of two kits that come as close" {
  household = [extra("TV", 30, "19-21"), essential("Iron", 1000, "7-8"), extra("Fan", 9, "")]
  expect between(unwrapped(quote_for(household)), "the test days: ", " The lights")
    == "- Iron, 1,000 W, 07:00-08:00 (essential) The closest is Kit 12000, at KSh 12,000."
}

test "a promise that rests on part-time running says so" {
  iron = essential("Iron", 50, "16-22")
  expect not quote_for([iron]).contains("Kit 12000") and not quote_for([iron]).contains("running")
  text = quote_for([Appliance { ..iron, running_percent: 10 }])
  expect text.contains("Kit 12000: ")
  expect text.contains("- Iron, 50 W, 16:00-22:00, running 10% of the time (essential)")
}

test "every test day is named, however many there are" {
  visit = Visit { appliances: [ten_watt_lamp], test_days: List.filled(40, "bright") + ["dull"] }
  text = unwrapped(write(visit, Supplied { kits: stock, weather: [bright, dull] }, today) else "")
  expect between(text, "these days: ", ".") == "{"bright, ".repeat(40)}dull"
}

test "the quote says which of its tables are samples" {
  supplied = Supplied {
    kits: stock,
    weather: [bright],
    has_sample_kits: each(false, true),
    has_sample_weather: each(false, true),
  }

  text =
    write(Visit { appliances: [ten_watt_lamp], test_days: ["bright"] }, supplied, today) else "none"
  expect text.contains("prices are samples") == supplied.has_sample_kits
  expect text.contains("figures are samples") == supplied.has_sample_weather
}

// The next part of this file works out what a quote should say from the rules, using the proved
// trial.

fn listed(items: [Appliance]) -> Text {
  items
    .map(item => {
      rating =
        "{if item.count > 1 { "{item.count} × " } else { "" }}{F64(item.watts.units) / 10.0} W"
      running = if item.running_percent == 100 {
        ""
      } else {
        ", running {item.running_percent}% of the time"
      }

      "- {item.name}, {rating}, {item.hours.in_words()}{running} ({if item.is_essential { "essential" } else { "extra" }})"
    })
    .join(" ")
}

fn priced(kit: Kit) -> Text { "{kit.name}, at KSh {kit.price.with_commas()}." }

fn expected_refusal(by_price: [Kit], needs: [Appliance], days: Conditions) -> Text {
  closest = by_price.sorted_by(kit => trial.hours_out(kit, needs, days))[0]
  "None of our kits keeps your essential appliances on through the test days: {listed(needs)} "
    + "The closest is {priced(closest)} {account.of_trial(closest, needs, days, all_weather)}"
}

fn expected_drain(kit: Kit, load: [Appliance], days: Conditions) -> Drain? {
  used = load.sum(item => item.daily_energy())
  if used > trial.daily_harvest(kit, bright, days.shade) { return :small_panel(used) }
  week = Conditions { ..days, days: List.filled(7, bright) }
  if trial.carries(kit, load, week) { none } else { :small_battery }
}

fn expected_heading(kit: Kit, grounds: Str) -> Text {
  "{kit.name}: KSh {kit.price.with_commas()} {kit.panel_watts} W panel, "
    + "{kit.battery_watt_hours} Wh battery, up to {kit.output_watts} W at once {grounds}"
}

const cheapest_words =
  "This is the cheapest of our kits that keeps your essential appliances on through the test days."

fn expected_offer(
  kit: Kit,
  by_price: [Kit],
  household: [Appliance],
  days: Conditions,
  grounds: Str = cheapest_words,
) -> Text {
  var runs = essentials(household), left_out = List<Appliance>()
  for item in household.filter(item => not item.is_essential) {
    if trial.carries(kit, runs + [item], days) { runs.push(item) } else { left_out.push(item) }
  }

  var parts: List<Text> = [
    expected_heading(kit, grounds),
    "WHAT IT CAN RUN, ALL TOGETHER, EVERY DAY {listed(runs)} {account.reserve(kit, runs, days)}",
  ]
  if expected_drain(kit, runs, days) is some(drain) {
    parts.push(drain_warning(drain, "These", "the"))
  }

  if left_out.is_empty() { return parts.join(" ") }

  parts.push("WHAT IT CANNOT RUN AS WELL")
  if left_out.size > 1 {
    parts.push(
      "Each was tried alone with the list above, so its advice doesn't allow for the others."
    )
  }

  for item in left_out {
    parts.push("{listed([item])} {account.of_trial(kit, runs + [item], days, all_weather)}")
  }

  "{parts.join(" ")} {expected_upgrade(by_price, household, days)}"
}

fn expected_upgrade(by_price: [Kit], household: [Appliance], days: Conditions) -> Text {
  larger = by_price.first_where(other => trial.carries(other, household, days))
    else return "None of our kits can run everything."
  words = "To run everything, you would need {priced(larger)}"
  drain = expected_drain(larger, household, days) else return words
  "{words} {drain_warning(drain, "All your appliances", "that kit's")}"
}

const phrases: List<Text> = [
  "The closest", "WARNING: These", "WARNING: All", "panel makes", "battery holds", "tried alone",
  "you would need", "can run everything",
]

test "the page says what the rules give, for homes of every kind" {
  var seen = Set<Text>()
  for seed in 0..300 {
    (visit, supplied) = some_visit(seed)
    household = visit.appliances
    days = visit.conditions(all_weather)
    needs = essentials(household)
    page = write(visit, supplied, today)
    expect (page is none) == needs.is_empty()
    text = unwrapped(page else continue)

    by_price = supplied.kits.sorted_by(kit => kit.price)
    expected = match by_price.first_where(kit => trial.carries(kit, needs, days)) {
      some(kit) => expected_offer(kit, by_price, household, days)
      none => expected_refusal(by_price, needs, days)
    }

    expect between(text, "2027-01-07 ", " HOW IT WAS TESTED") == expected
    expect between(text, "these days: ", ".") == visit.test_days.join(", ")
    expect between(text, "Your roof is ", ".")
      == if days.shade == at("") { "never shaded" } else { "shaded {days.shade.in_words()}" }
    for phrase in phrases {
      if text.contains(phrase) { seen.add(phrase) }
    }
  }

  expect seen == Set.of(phrases)
}

test "the advice says which appliance it means when a namesake is on the other list" {
  household = [
    essential("Lamp", 1, "18-22"),
    extra("Radio", 12, "18-22"),
    extra("Radio", 100, "18-22"),
    extra("Fan", 10, "17-18, 20-21"),
  ]
  expect unwrapped(quote_for(household))
    .contains("is the Radio (12 W) from 18:00 to 22:00. Switch it off at 20:00")
}

// A home whose rows are often alike in all but one thing.
fn home_of_namesakes(edit rng: random.Rng) -> List<Appliance> {
  List.filled_by(3 + rng.below(4), index => Appliance {
    name: ["Lamp", "Lamp", "Radio"][rng.below(3)],
    count: 1 + rng.below(2),
    watts: appliances.Tenths.units([20, 90, 300][rng.below(3)]),
    running_percent: [100, 100, 50, 20][rng.below(4)],
    hours: at(["18-22", "18-22", "17-18, 20-21", "18-22, 5-6"][rng.below(4)]),
    is_essential: index == 0 or rng.below(4) == 0,
  })
}

// Whether a customer could take words such as "Lamp (2 × 9 W) from 18:00 to 22:00" to mean this.
fn could_mean(words: Str, item: Appliance) -> Bool {
  titles: List<Text> = [
    item.name,
    "{item.name} ({item.count})",
    "{item.name} ({item.rating_text()})",
    "{item.name} ({item.rating_text()}, running {item.running_percent}% of the time)",
  ]
  (title, times) = words.cut_text(" from ")
  titles.any(text => text == title)
    and item.hours.spans().any(span => span.in_words().replace("-", " to ") == (times else ""))
}

test "whichever appliance the advice could mean, it draws the same" {
  var rng = random.new(each(0..200))
  household = home_of_namesakes(edit rng)
  text = unwrapped(quote_for(household))
  for (opening, closing) in [("difference is the ", "."), ("Going without the ", " helps")] {
    for rest in text.split_text(opening).list()[1..] {
      meant = household.filter(item => could_mean(rest.cut_text(closing).0, item))
      expect Set.of(meant.map(item => (item.rating_text(), item.running_percent))).size == 1
    }
  }
}

test "an extra that's to go altogether can't be taken for a row that's any different" {
  var told = 0
  for seed in 0..1000 {
    var rng = random.new(seed)
    household = home_of_namesakes(edit rng)
    text = unwrapped(quote_for(household))
    for rest in text.split_text("Go without the ").list()[1..] {
      (name, details) = rest.cut_text(" altogether").0.trim_suffix(")").cut_text(" (")
      meant = household.filter(item => {
        row = listed([item]).trim_suffix(")").replace(" (", ", ")
        facts = "{item.count}, {row}, {item.running_text()}"
        item.name == name
          and (details else "{item.count}").split_text(", ")
            .all(it => facts.split_text(", ").has(it))
      })

      expect not meant.is_empty() and meant.all(item => item == meant[0] and not item.is_essential)
      told += 1
    }
  }

  expect told >= 100
}

test "a running time or a lack of hours is put on the appliance that has it" {
  household = [
    ten_watt_lamp,
    extra("Lamp", 10, ""),
    Appliance { ..extra("Fan", 2, "12-14"), running_percent: 10 },
    extra("Fan", 2, "19-21"),
  ]
  text = unwrapped(quote_for(household))
  expect text.contains("- Fan, 2 W, 12:00-14:00, running 10% of the time (extra)")
  expect text.contains("- Fan, 2 W, 19:00-21:00 (extra)")
  expect text.contains("- Not tested: Lamp, 10 W, no hours (extra)")
}

test "each line that begins with an appliance gives all that was entered for it" {
  var rng = random.new(each(0..100))
  var household = home_of_namesakes(edit rng)
  if rng.below(2) == 0 { household[1].hours = at("") }
  text = unwrapped(quote_for(household))
  if household[1].is_essential and not household[1].is_used() {
    expect text == "none"
    return
  }

  is_refusal = text.contains("None of our kits keeps")
  expected = household
    .filter(item => item.is_essential or not is_refusal or not item.is_used())
    .map(item => listed([item]))

  items = text.replace("Not tested: ", "").split_text(" - ").list()
  found = items
    .filter(rest => rest.starts_with("Lamp") or rest.starts_with("Radio"))
    .map(rest => "- {rest.cut(')').0})")
  expect found.sorted() == expected.sorted()
}

test "the kit for everything comes with a warning if its panel can't keep up" {
  household = [essential("Lamp", 1, "18-20"), television]
  visit = Visit { ..sample_visit(household), shade: at("9-17") }
  text = unwrapped(write(visit, Supplied.samples(), today) else "none")
  expect between(text, "you would need ", " a day")
    == "Nyumba 100, at KSh 48,000. WARNING: All your appliances use 122 Wh"
}

test "a kit that can't last from one sunset to the next day's sun comes with a warning" {
  // The lamp needs 39.2 Wh from a battery of 35, but a test of one day has it in two pieces.
  visit = Visit { appliances: [essential("Lamp", 2.8, "18-8")], test_days: ["sunny"] }
  text = unwrapped(write(visit, Supplied.samples(), today) else "none")
  expect text.contains("Taa 10: KSh 6,500")
  expect text.contains("WARNING: These need more than the battery holds")
}

test "what a kit is said to run with no warning, it runs for a month of the best weather" {
  (visit, supplied) = some_visit(each(0..400))
  household = visit.appliances
  days = visit.conditions(all_weather)
  :offer(offer) = verdict.reach(supplied, household, days) else return
  text = unwrapped(write(visit, supplied, today) else "none")
  (first, second) = text.cut_text("you would need ")
  month = Conditions { ..days, days: List.filled(30, bright) }
  expect first.contains("WARNING") or trial.carries(offer.kit, offer.plan.runs, month)
  if second is some(rest) {
    larger =
      supplied.kits.first_where(kit => rest.starts_with(kit.name)) else panic("it's a listed kit")
    expect rest.contains("WARNING") or trial.carries(larger, household, month)
  }
}

fn fan_quote(percent: appliances.Percent) -> Text {
  fan = Appliance { ..essential("Fan", 10, "13-15"), running_percent: percent }
  unwrapped(write(sample_visit([fan]), Supplied.samples(), today) else "none")
}

const motor_line =
  "- A motor, as in a refrigerator, needs extra power to start. That wasn't tested."

test "every running percentage below 100 is given, with the line about a motor" {
  percent = each(1..=99)
  text = fan_quote(percent)
  expect text.contains("Taa 10: KSh 6,500")
  expect text.contains("- Fan, 10 W, 13:00-15:00, running {percent}% of the time (essential)")
  expect between(text, "HOW IT WAS TESTED", "The kits and prices").contains(motor_line)
}

test "an appliance that runs all the time has no percentage, and no line about a motor" {
  expect fan_quote(100).contains("- Fan, 10 W, 13:00-15:00 (essential)")
  expect not fan_quote(100).contains("motor")
}

test "the line about a motor is given once, for any appliance that has hours" {
  fridge = Appliance { ..extra("Fridge", each(1, 900), each("0-24", "")), running_percent: 35 }
  need = each(ten_watt_lamp, essential("Iron", 1000, "7-8"))
  expect unwrapped(quote_for([need, fridge, fridge])).count(motor_line)
    == if fridge.hours == at("") { 0 } else { 1 }
}

// The tests below use the sample tables.

// Returns the page from below its date to above its method.
fn body_of(visit: Visit) -> Text {
  page = write(visit, Supplied.samples(), today) else return "none"
  between(page, "2027-01-07\n\n", "\n\nHOW IT WAS TESTED")
}

fn timetable_on(visit: Visit) -> Text {
  between(unwrapped(body_of(visit)), "ONLY IF YOU KEEP TO THIS TIMETABLE ", "%.")
    .replace("The lights stay on, and the battery never falls below", "Lowest:")
}

test "a smaller kit is quoted with a timetable" {
  expect body_of(sample_visit([two_lamps, two_phones], "Taa 20")) == """
    Taa 20: KSh 12,900
    20 W panel, 75 Wh battery, up to 30 W at once
    You chose this kit.
    The recommended kit is Nyumba 50, at KSh 27,500.

    ONLY IF YOU KEEP TO THIS TIMETABLE
    - Lamp, 2 × 3 W, 18:00-22:00 (essential)
    - Phone, 2 × 5 W, 11:00-13:00 (essential)
      Instead of 19:00-21:00.
    The lights stay on, and the battery never falls below 12%.

    To run everything, you would need Nyumba 50, at KSh 27,500.
    """
}

test "what moves keeps out of the shade" {
  visit = Visit { ..sample_visit([two_lamps, two_phones], "Taa 20"), shade: at("12-13") }
  expect timetable_on(visit)
    == "- Lamp, 2 × 3 W, 18:00-22:00 (essential) "
      + "- Phone, 2 × 5 W, 11:00-12:00, 13:00-14:00 (essential) Instead of 19:00-21:00. Lowest: 3"
}

test "if nothing could move, an hour is lost instead" {
  expect timetable_on(sample_visit([two_lamps, fixed_phones], "Taa 20"))
    == "- Lamp, 2 × 3 W, 18:00-21:00 (essential) Instead of 18:00-22:00. 1 hour fewer. "
      + "- Phone, 2 × 5 W, 19:00-21:00 (essential) Lowest: 10"
}

test "an appliance can both move and lose hours" {
  expect timetable_on(sample_visit([two_lamps, two_phones], "Taa 10"))
    == "- Lamp, 2 × 3 W, 18:00-20:00 (essential) Instead of 18:00-22:00. 2 hours fewer. "
      + "- Phone, 2 × 5 W, 12:00-13:00 (essential) Instead of 19:00-21:00. 1 hour fewer. Lowest: 6"
}

test "the extras get what the essentials can't use" {
  household = [
    Appliance { ..two_lamps, hours: at("18-22, 5-7") },
    security_light,
    extra("Radio", 1, "12-14"),
    television,
  ]
  visit = sample_visit(household, "Taa 10")
  expect timetable_on(visit).cut_text(" Lowest").0
    == "- Lamp, 2 × 3 W, 18:00-20:00 (essential) Instead of 18:00-22:00, 05:00-07:00. 4 hours fewer. "
      + "- Security light, 2 W, 19:00-22:00 (essential) Instead of 19:00-06:00. 8 hours fewer. "
      + "- Radio, 1 W, 12:00-14:00 (extra)"
  expect unwrapped(body_of(visit)).ends_with(
    "WHAT YOU WOULD GO WITHOUT - Television, 30 W, 19:00-23:00 (extra) "
      + "To run everything, you would need Nyumba 100, at KSh 48,000."
  )
}

test "a night's use is shortened from its end, across midnight" {
  expect timetable_on(sample_visit([essential("Lamp", 3, "22-6")], "Taa 10"))
    .starts_with("- Lamp, 3 W, 22:00-04:00 (essential) Instead of 22:00-06:00. 2 hours fewer.")
}

test "an essential that gets no hours is listed as gone without" {
  visit = sample_visit([lamp, refrigerator, television], "Nyumba 50")
  expect timetable_on(visit).cut_text(" Lowest").0
    == "- Lamp, 3 W, 18:00-22:00 (essential) "
      + "- Television, 30 W, 19:00-21:00 (extra) Instead of 19:00-23:00. 2 hours fewer."
  text = unwrapped(body_of(visit))
  expect text.contains("The recommended kit is Familia 200, at KSh 89,000.")
  expect text.ends_with(
    "WHAT YOU WOULD GO WITHOUT - Refrigerator, 60 W, all day and night, running 35% of the time "
      + "(essential) To run everything, you would need Familia 400, at KSh 165,000."
  )
}

test "a kit that gives no essential an hour isn't offered, even if it could run an extra" {
  household = [refrigerator, extra("Radio", 1, "12-14")][..each(1, 2)]
  expect body_of(sample_visit(household, "Taa 10")) == """
    Taa 10 can't run any of your essential appliances.
    - Refrigerator, 60 W, all day and night, running 35% of the time (essential)

    The recommended kit is Familia 200, at KSh 89,000.
    """
}

test "an hour that would get the warning isn't handed out" {
  visit = Visit {
    ..sample_visit([essential("Lamp", 3, "18-6")], "Taa 10"),
    shade: at("9-17"),
    test_days: ["sunny"],
  }

  expect timetable_on(visit)
    == "- Lamp, 3 W, 18:00-19:00 (essential) Instead of 18:00-06:00. 11 hours fewer. Lowest: 91"
  expect unwrapped(body_of(visit)).contains("is Taa 20, at KSh 12,900. {fixtures.caution}")
}

test "a chosen kit that carries the essentials has no timetable" {
  household = [lamp, television]
  expect body_of(sample_visit(household, "Nyumba 100")) == """
    Nyumba 100: KSh 48,000
    100 W panel, 400 Wh battery, up to 120 W at once
    You chose this kit.
    The recommended kit is Taa 10, at KSh 6,500.

    WHAT IT CAN RUN, ALL TOGETHER, EVERY DAY
    - Lamp, 3 W, 18:00-22:00 (essential)
    - Television, 30 W, 19:00-23:00 (extra)
    The lights stay on, and the battery never falls below 59%.
    """
  expect body_of(sample_visit(household, "Taa 20"))
    .contains("WHAT IT CANNOT RUN AS WELL\n- Television")
  expect body_of(sample_visit(household, "Taa 10")) == body_of(sample_visit(household))
}

test "a chosen kit's quote says so if none is recommended" {
  text = unwrapped(body_of(sample_visit([lamp, essential("Iron", 1000, "7-8")], "Taa 10")))
  expect text.contains("You chose this kit. There's no recommended kit")
  expect text.ends_with("07:00-08:00 (essential) None of our kits can run everything.")
}

test "there's no quote for a choice that the table lacks, or without something essential" {
  expect body_of(sample_visit([lamp], "Taa 15")) == "none"
  expect body_of(sample_visit([television], "Taa 20")) == "none"
}

test "a cheaper kit is named if moving an essential is all that it needs" {
  plain = body_of(sample_visit([two_lamps, fixed_phones]))
  expect plain.starts_with("Nyumba 50: KSh 27,500") and not plain.contains("PAY LESS")
  expect body_of(sample_visit([two_lamps, two_phones], each(none, "Nyumba 50"))) == """
    {plain}

    HOW TO PAY LESS
    You could buy Taa 20, at KSh 12,900. That's a saving of KSh 14,600.
    None of your essential appliances would lose an hour, if you moved these:
    - Phone, 2 × 5 W, 11:00-13:00 (essential)
      Instead of 19:00-21:00.
    """
}

test "there's no advice on paying less once another kit is chosen" {
  visit = sample_visit([two_lamps, two_phones], each("Taa 10", "Taa 20", "Nyumba 100"))
  expect not body_of(visit).contains("PAY LESS")
}

test "paying less leaves the extras out, and says so" {
  text = unwrapped(body_of(sample_visit([television, two_lamps, two_phones])))
  expect between(text, "HOW TO PAY LESS ", "None of").contains("Taa 20")
  expect text.ends_with("Instead of 19:00-21:00. That doesn't allow for your extras.")
}

test "when no kit is recommended, one that would do with a move is named with no saving" {
  iron = Appliance { ..essential("Iron", 400, "19-20"), could_move_to: at("9-17") }
  text = unwrapped(body_of(sample_visit([iron, essential("Kettle", 400, "19-20")])))
  expect text.starts_with("None of our kits keeps")
  expect text.contains("HOW TO PAY LESS You could buy Familia 400, at KSh 165,000. None of")
  expect text.ends_with("these: - Iron, 400 W, 12:00-13:00 (essential) Instead of 19:00-20:00.")
}

test "the way to pay less is the first listed of two that tie, and must really cost less" {
  var supplied = Supplied.samples()
  supplied.kits.push(Kit { ..supplied.kits[1], name: "Jua 20" })
  visit = sample_visit([two_lamps, two_phones])
  expect (write(visit, supplied, today) else "").contains("You could buy Taa 20")
  supplied.kits[6].price -= 1
  expect (write(visit, supplied, today) else "").contains("You could buy Jua 20")
  supplied.kits[2].price = supplied.kits[6].price
  expect not (write(visit, supplied, today) else "PAY LESS").contains("PAY LESS")
}

// The rest of this file tries made-up homes in which a kit may be chosen, and hours could move.

fn expected_row(given: Appliance, entered: Appliance) -> Text {
  var row = listed([given])
  if given != entered { row.add(" Instead of {entered.hours.in_words()}.") }
  match entered.hours.count() - given.hours.count() {
    0 => row
    1 => "{row} 1 hour fewer."
    lost => "{row} {lost} hours fewer."
  }
}

fn expected_choice(kit: Kit, by_price: [Kit], household: [Appliance], days: Conditions) -> Text {
  needs = essentials(household)
  advice: Text = match by_price.first_where(other => trial.carries(other, needs, days)) {
    none =>
      "There's no recommended kit: none carries your essential appliances at your usual hours."
    some(best) if expected_drain(best, needs, days) is none =>
      "The recommended kit is {priced(best)}"
    some(best) => "The recommended kit is {priced(best)} {fixtures.caution}"
  }

  grounds = "You chose this kit. {advice}"
  if trial.carries(kit, needs, days) {
    return expected_offer(kit, by_price, household, days, grounds)
  }

  ordered = household.sorted_by(item => not item.is_essential)
  given = slow_models.plain_timetable(kit, ordered, days, all_weather)
  if not essentials(given).any(item => item.is_used()) {
    return "{kit.name} can't run any of your essential appliances. {listed(needs)} {advice}"
  }

  var parts: List<Text> = [expected_heading(kit, grounds), "ONLY IF YOU KEEP TO THIS TIMETABLE"]
  var dropped = List<Appliance>()
  for index, item in ordered {
    if given[index].is_used() {
      parts.push(expected_row(given[index], item))
    } else {
      dropped.push(item)
    }
  }

  parts.push(account.reserve(kit, given, days))
  if not dropped.is_empty() { parts.push("WHAT YOU WOULD GO WITHOUT {listed(dropped)}") }
  "{parts.join(" ")} {expected_upgrade(by_price, household, days)}"
}

fn expected_saving(best: Kit?, by_price: [Kit], household: [Appliance], days: Conditions) -> Text {
  for kit in by_price {
    given = slow_models.plain_timetable(kit, household, days, all_weather)
    pairs = List
      .filled_by(household.size, index => (copy given[index], copy household[index]))
      .filter(((_, entered)) => entered.is_essential)
    if pairs.any(((now, entered)) => now.hours.count() < entered.hours.count()) { continue }

    var text = " HOW TO PAY LESS You could buy {priced(kit)}"
    if best is some(dearer) {
      if kit.price >= dearer.price { return "" }
      text.add(" That's a saving of KSh {(dearer.price - kit.price).with_commas()}.")
    }

    text.add(" None of your essential appliances would lose an hour, if you moved these:")
    for (now, entered) in pairs {
      if now != entered { text.add(" {expected_row(now, entered)}") }
    }

    if pairs.size < household.size { text.add(" That doesn't allow for your extras.") }
    return text
  }

  ""
}

const choice_phrases: List<Text> = [
  "You chose this kit.",
  "no recommended kit",
  "can't run any",
  "Instead of",
  "1 hour fewer",
  "hours fewer",
  "GO WITHOUT",
  "PAY LESS",
  "a saving of",
  "your extras",
]

test "the page says what the rules give, whichever kit is chosen and whatever could move" {
  var seen = Set<Text>()
  for seed in 0..600 {
    (visit, supplied) = some_flexible_visit(seed)
    household = visit.appliances.filter(item => item.is_used())
    days = visit.conditions(all_weather)
    needs = essentials(household)
    page = write(visit, supplied, today)
    expect (page is none) == (needs.is_empty() or needs != essentials(visit.appliances))
    text = unwrapped(page else continue)

    by_price = supplied.kits.sorted_by(kit => kit.price)
    best = by_price.first_where(kit => trial.carries(kit, needs, days))
    chosen = by_price.first_where(kit => visit.chosen_kit is some(name) and name == kit.name)
    expected = match (chosen, best) {
      (some(kit), _) if chosen != best => expected_choice(kit, by_price, household, days)
      (_, some(kit)) => expected_offer(kit, by_price, household, days)
        + expected_saving(kit, by_price, household, days)
      (_, none) =>
        expected_refusal(by_price, needs, days) + expected_saving(none, by_price, household, days)
    }

    expect between(text, "2027-01-07 ", " HOW IT WAS TESTED") == expected
    seen.extend(choice_phrases.filter(phrase => text.contains(phrase)))
  }

  expect seen == Set.of(choice_phrases)
}

// This uses nothing but the page, and none of the timetable's rules.
test "whoever keeps to the hours on the page has light, and was told of every change" {
  (visit, supplied) = some_flexible_visit(each(0..600))
  text = unwrapped(write(visit, supplied, today) else return).cut_text(" HOW IT WAS TESTED").0
  saving = text.cut_text("You could buy ").1
  rest = saving else text.cut_text("KEEP TO THIS TIMETABLE").1 else return
  (timetabled, dropped) = rest.cut_text("GO WITHOUT")
  name = if saving is none { between(text, "2027-01-07 ", ":") } else { rest.cut(',').0 }
  kit = supplied.kits.first_where(kit => kit.name == name) else panic("it's a listed kit")

  var kept = List<Appliance>()
  for item in visit.appliances.filter(item => item.is_used()) {
    if listed_hours(timetabled, item.name) is some(given) {
      row = between(timetabled, "- {item.name}, ", " - ")
      expect row.contains("Instead of {item.hours.in_words()}.") == (given != item.hours)
      expect row.contains(" fewer.") == (given.count() < item.hours.count())
      kept.push(Appliance { ..item, hours: given })
    } else if saving is none {
      expect listed_hours(dropped else "", item.name) == item.hours
    } else if item.is_essential {
      kept.push(item)
    }
  }

  expect trial.hours_out(kit, kept, visit.conditions(all_weather)) == 0
  expect slow_models.runs_for_good(kit, kept, all_weather, visit.shade)
}

test "the order of entry can decide whether a way to pay less is found" {
  phone = Appliance { ..two_phones, count: 1 }
  noon_television = essential("Television", 30, "12-13")
  phone_first = body_of(sample_visit([lamp, phone, noon_television]))
  expect phone_first.starts_with("Nyumba 50: KSh 27,500") and not phone_first.contains("PAY LESS")
  expect body_of(sample_visit([lamp, noon_television, phone])).contains(
    "HOW TO PAY LESS\nYou could buy Taa 20, at KSh 12,900. That's a saving of KSh 14,600."
  )
}
