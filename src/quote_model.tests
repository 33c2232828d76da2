// Works out from the rules what a whole page should say, using the proved trial, and compares that
// with the quotes for made-up homes.
import ./account
import ./appliances { Appliance, essentials, in_whole_units }
import ./fixtures { all_weather, at, bright, today }
import ./generators { some_flexible_visit, some_visit }
import ./kits { Kit }
import ./namesakes { Namesakes }
import ./quote
import ./readers { between, unwrapped }
import ./slow_models { listed }
import ./trial { Conditions }

// With no kit chosen, and nothing that could move.

fn priced(kit: Kit) -> Text { "{kit.name}, at KSh {kit.price.with_commas()}." }

fn expected_refusal(by_price: [Kit], needs: [Appliance], days: Conditions) -> Text {
  closest = by_price.sorted_by(kit => trial.hours_out(kit, needs, days))[0]
  told = account.of_trial(closest, needs, days, all_weather, Namesakes(needs))
  "None of our kits keeps your essential appliances on through the test days: {listed(needs)} "
    + "The closest is {priced(closest)} {told}"
}

// Returns the page's warning for this load after a space, or "" if it needs none.
fn expected_warning(
  kit: Kit,
  load: [Appliance],
  days: Conditions,
  subject: Str,
  whose: Str,
) -> Text {
  used = load.sum(item => item.daily_energy())
  week = Conditions { ..days, days: List.filled(7, bright) }
  reason: Text = if used > trial.daily_harvest(kit, bright, days.shade) {
    "use {in_whole_units(used)} Wh a day, "
      + "which is more than {whose} panel makes here even on the best day"
  } else if not trial.carries(kit, load, week) {
    "need more than {whose} battery holds between one day's sun and the next, even on the best days"
  } else {
    return ""
  }

  " WARNING: {subject} {reason}. "
    + "The battery lasts through the test days, but sooner or later it will run flat."
}

fn expected_heading(kit: Kit, grounds: Str) -> Text {
  "{kit.name}: KSh {kit.price.with_commas()} {kit.panel_watts} W panel, "
    + "{kit.battery_watt_hours} Wh battery, up to {kit.output_watts} W at once {grounds}"
}

const cheapest_words =
  "This is the cheapest of our kits that keeps your essential appliances on through the test days."

fn expected_offer(
  kit: Kit,
  by_price: [Kit],
  household: [Appliance],
  days: Conditions,
  grounds: Str = cheapest_words,
) -> Text {
  var runs = essentials(household), left_out = List<Appliance>()
  for item in household.filter(item => not item.is_essential) {
    if trial.carries(kit, runs + [item], days) { runs.push(item) } else { left_out.push(item) }
  }

  var parts: List<Text> = [
    expected_heading(kit, grounds),
    "WHAT IT CAN RUN, ALL TOGETHER, EVERY DAY {listed(runs)} {account.reserve(kit, runs, days)}"
      + expected_warning(kit, runs, days, "These", "the"),
  ]
  if left_out.is_empty() { return parts.join(" ") }

  parts.push("WHAT IT CANNOT RUN AS WELL")
  if left_out.size > 1 {
    parts.push(
      "Each was tried alone with the list above, so its advice doesn't allow for the others."
    )
  }

  for item in left_out {
    told = account.of_trial(kit, runs + [item], days, all_weather, Namesakes(household))
    parts.push("{listed([item])} {told}")
  }

  "{parts.join(" ")} {expected_upgrade(by_price, household, days)}"
}

fn expected_upgrade(by_price: [Kit], household: [Appliance], days: Conditions) -> Text {
  larger = by_price.first_where(other => trial.carries(other, household, days))
    else return "None of our kits can run everything."
  "To run everything, you would need {priced(larger)}"
    + expected_warning(larger, household, days, "All your appliances", "that kit's")
}

const phrases: List<Text> = [
  "The closest", "WARNING: These", "WARNING: All", "panel makes", "battery holds", "tried alone",
  "you would need", "can run everything",
]

test "the page says what the rules give, for homes of every kind" {
  var seen = Set<Text>()
  for seed in 0..300 {
    (visit, supplied) = some_visit(seed)
    household = visit.appliances
    days = visit.conditions(all_weather)
    needs = essentials(household)
    page = quote.write(visit, supplied, today)
    expect (page is none) == needs.is_empty()
    text = unwrapped(page else continue)

    by_price = supplied.kits.sorted_by(kit => kit.price)
    expected = match by_price.first_where(kit => trial.carries(kit, needs, days)) {
      some(kit) => expected_offer(kit, by_price, household, days)
      none => expected_refusal(by_price, needs, days)
    }

    expect between(text, "2027-01-07 ", " HOW IT WAS TESTED") == expected
    expect between(text, "these days: ", ".") == visit.test_days.join(", ")
    expect between(text, "Your roof is ", ".")
      == if days.shade == at("") { "never shaded" } else { "shaded {days.shade.in_words()}" }
    for phrase in phrases {
      if text.contains(phrase) { seen.add(phrase) }
    }
  }

  expect seen == Set.of(phrases)
}

// With a chosen kit, or hours that could move.

fn expected_row(given: Appliance, entered: Appliance) -> Text {
  var row = listed([given])
  if given != entered { row.add(" Instead of {entered.hours.in_words()}.") }
  match entered.hours.count() - given.hours.count() {
    0 => row
    1 => "{row} 1 hour fewer."
    lost => "{row} {lost} hours fewer."
  }
}

fn expected_choice(kit: Kit, by_price: [Kit], household: [Appliance], days: Conditions) -> Text {
  needs = essentials(household)
  advice: Text = match by_price.first_where(other => trial.carries(other, needs, days)) {
    none =>
      "There's no recommended kit: none carries your essential appliances at your usual hours."
    some(best) if expected_warning(best, needs, days, "These", "the").is_empty() =>
      "The recommended kit is {priced(best)}"
    some(best) => "The recommended kit is {priced(best)} {fixtures.caution}"
  }

  grounds = "You chose this kit. {advice}"
  if trial.carries(kit, needs, days) {
    return expected_offer(kit, by_price, household, days, grounds)
  }

  ordered = household.sorted_by(item => not item.is_essential)
  given = slow_models.plain_timetable(kit, ordered, days, all_weather)
  if not essentials(given).any(item => item.is_used()) {
    return "{kit.name} can't run any of your essential appliances. {listed(needs)} {advice}"
  }

  var parts: List<Text> = [expected_heading(kit, grounds), "ONLY IF YOU KEEP TO THIS TIMETABLE"]
  var dropped = List<Appliance>()
  for index, item in ordered {
    if given[index].is_used() {
      parts.push(expected_row(given[index], item))
    } else {
      dropped.push(item)
    }
  }

  parts.push(account.reserve(kit, given, days))
  if not dropped.is_empty() { parts.push("WHAT YOU WOULD GO WITHOUT {listed(dropped)}") }
  "{parts.join(" ")} {expected_upgrade(by_price, household, days)}"
}

fn expected_saving(best: Kit?, by_price: [Kit], household: [Appliance], days: Conditions) -> Text {
  for kit in by_price {
    given = slow_models.plain_timetable(kit, household, days, all_weather)
    pairs = List
      .filled_by(household.size, index => (copy given[index], copy household[index]))
      .filter(((_, entered)) => entered.is_essential)
    if pairs.any(((now, entered)) => now.hours.count() < entered.hours.count()) { continue }

    var text = " HOW TO PAY LESS You could buy {priced(kit)}"
    if best is some(dearer) {
      if kit.price >= dearer.price { return "" }
      text.add(" That's a saving of KSh {(dearer.price - kit.price).with_commas()}.")
    }

    text.add(" None of your essential appliances would lose an hour, if you moved these:")
    for (now, entered) in pairs {
      if now != entered { text.add(" {expected_row(now, entered)}") }
    }

    if pairs.size < household.size { text.add(" That doesn't allow for your extras.") }
    return text
  }

  ""
}

const choice_phrases: List<Text> = [
  "You chose this kit.",
  "no recommended kit",
  "can't run any",
  "Instead of",
  "1 hour fewer",
  "hours fewer",
  "GO WITHOUT",
  "PAY LESS",
  "a saving of",
  "your extras",
]

test "the page says what the rules give, whichever kit is chosen and whatever could move" {
  var seen = Set<Text>()
  for seed in 0..600 {
    (visit, supplied) = some_flexible_visit(seed)
    household = visit.appliances.filter(item => item.is_used())
    days = visit.conditions(all_weather)
    needs = essentials(household)
    page = quote.write(visit, supplied, today)
    expect (page is none) == (needs.is_empty() or needs != essentials(visit.appliances))
    text = unwrapped(page else continue)

    by_price = supplied.kits.sorted_by(kit => kit.price)
    best = by_price.first_where(kit => trial.carries(kit, needs, days))
    chosen = by_price.first_where(kit => visit.chosen_kit is some(name) and name == kit.name)
    expected = match (chosen, best) {
      (some(kit), _) if chosen != best => expected_choice(kit, by_price, household, days)
      (_, some(kit)) => expected_offer(kit, by_price, household, days)
        + expected_saving(kit, by_price, household, days)
      (_, none) =>
        expected_refusal(by_price, needs, days) + expected_saving(none, by_price, household, days)
    }

    expect between(text, "2027-01-07 ", " HOW IT WAS TESTED") == expected
    seen.extend(choice_phrases.filter(phrase => text.contains(phrase)))
  }

  expect seen == Set.of(choice_phrases)
}
