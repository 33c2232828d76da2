import random
import ./fixtures { at, bright, dark, dull, essential, extra, kit, ten_watt_lamp, through }
import ./generators
import ./readers { between, obeying }

// A panel of 1 W can't keep up with the lamp in any of this weather, so its promises have a
// caution.
fn in_words(small: Kit, household: [Appliance], days: Conditions) -> Text {
  of_trial(small, household, days, fixtures.all_weather, Namesakes(household))
}

// Whether, when and why the lights go out.

test "a kit that lasts has its reserve given, rounded down" {
  expect in_words(kit(1, 60, 50), [ten_watt_lamp], through([dark]))
    == "The lights stay on, and the battery never falls below 33%. {caution}"
}

test "the reserve is the lowest charge of the whole test, rounded down" {
  expect in_words(kit(100, 120, 50), [ten_watt_lamp], through([bright, dark, bright]))
    .ends_with("below 33%.")
  expect in_words(kit(100, 120, 50), [ten_watt_lamp], through([bright])).ends_with("below 66%.")
}

test "a flat battery is explained, with the habit to change" {
  household = [ten_watt_lamp, extra("TV", 30, "19-23")]
  expect in_words(kit(1, 260, 50), household, through([bright, dark]))
    == "The lights go out between 21:00 and 22:00 on day 2 (dark), when the battery runs flat. "
      + "The habit that makes the difference is the TV from 19:00 to 23:00. "
      + "Switch it off at 22:00 each day, and the lights stay on. {caution}"
}

test "an overload is explained in watts" {
  expect in_words(kit(1, 999, 50), [ten_watt_lamp, extra("TV", 40.5, "21-1")], through([dark]))
    == "The lights go out at 21:00 on day 1 (dark), "
      + "when 50.5 W is needed at once and the kit gives only 50 W. "
      + "The habit that makes the difference is the TV from 21:00 to 01:00. "
      + "Wait until 22:00 to switch it on each day, and the lights stay on. {caution}"
}

test "an overload counts the full watts of every appliance on a row" {
  pumps = Appliance { ..extra("Pump", 30, "9-10"), count: 2, running_percent: 10 }
  text = in_words(kit(1, 999, 50), [pumps], through([dark]))
  expect text.contains("when 60 W is needed at once")
    and text.contains("is the Pump (2) from 09:00")
}

test "an outage after midnight belongs to the night of the day before" {
  text = in_words(kit(1, 45, 50), [ten_watt_lamp, extra("Fan", 10, "2-3")], through([dark, dark]))
  expect text.starts_with(
    "The lights go out between 02:00 and 03:00 in the night after day 1 (dark),"
  )
  expect text.ends_with(
    "is the Lamp from 18:00 to 22:00. Switch it off at 19:00 each day, and the lights stay on. {caution}"
  )
}

test "an outage is put on the right day, at the turn of the day and of the night" {
  days = through([bright, dull, dark])
  expect when(Outage { elapsed: 17, cause: :flat_battery }, days)
    == "between 23:00 and 00:00 on day 1 (bright)"
  expect when(Outage { elapsed: 18, cause: :overload }, days)
    == "at 00:00 in the night after day 1 (bright)"
  expect when(Outage { elapsed: 47, cause: :overload }, days)
    == "at 05:00 in the night after day 2 (dull)"
  expect when(Outage { elapsed: 48, cause: :overload }, days) == "at 06:00 on day 3 (dark)"
}

test "the shade is blamed only when it's the cause" {
  expect in_words(kit(20, 50, 50), [ten_watt_lamp], through([bright, bright], "11-17"))
    .contains("shade")
  expect not in_words(kit(20, 50, 50), [ten_watt_lamp], through([bright, dark], "11-17"))
    .contains("shade")
}

// What to give up.

test "what's never switched off has no hours to name" {
  expect in_words(kit(1, 50, 50), [ten_watt_lamp, extra("Fridge", 20, "0-24")], through([dark]))
    .ends_with("is the always-on Fridge. Go without it and the lights stay on. {caution}")
}

test "a later start is named however many hours must go, even past midnight" {
  night_lamp = essential("Lamp", 10, "20-1")
  expect in_words(kit(1, 999, 50), [night_lamp, extra("TV", 45, "22-4")], through([dark]))
    .ends_with("Wait until 01:00 to switch it on each day, and the lights stay on. {caution}")
}

test "when no one habit is enough, the one that helps most is named" {
  text = in_words(kit(1, 35, 50), [ten_watt_lamp, extra("TV", 40, "16-18")], through([dark]))
  expect text.ends_with(
    "Going without the TV from 16:00 to 18:00 helps most: the hours with a power cut fall from 6 to 1."
  )
}

// What's advised for one dark day, on a battery of this size.
fn given_up(battery: kits.Rating, household: [Appliance]) -> Text {
  text = in_words(kit(1, battery, 50), household, through([dark]))
  between(text, "Go without ", " and the lights stay on. {caution}")
}

test "of the extras that would do, it's the fewest hours, the most energy, and then the first" {
  radio = extra("Radio", 6, "7-8, 9-10")
  fan = extra("Fan", 6, "11-12, 13-14")
  expect given_up(60, [ten_watt_lamp, extra("Pump", 6, "6-7, 8-9, 10-11"), radio])
    == "the Radio altogether"
  expect given_up(56, [ten_watt_lamp, radio, Appliance { ..fan, watts: 7 }]) == "the Fan altogether"
  expect given_up(54, [ten_watt_lamp, radio, fan]) == "the Radio altogether"
  expect given_up(54, [fan, ten_watt_lamp, radio]) == "the Fan altogether"
  expect given_up(51, [ten_watt_lamp, radio, fan]) == "the extras"
}

test "where the kit carries the essentials, the advice takes the least that it can from the extras" {
  var seen = Set<Text>()
  for seed in 0..1500 {
    var rng = random.new(seed)
    household = generators.some_household(edit rng)
    small = generators.some_kit(edit rng)
    days = generators.some_conditions(edit rng)
    needs = appliances.essentials(household)
    if trial.carries(small, household, days) or not trial.carries(small, needs, days) { continue }

    text = in_words(small, household, days)
    changed = readers.taking_advice(household, text)
    expect appliances.essentials(changed) == needs and trial.carries(small, changed, days)

    extras = household.filter(item => not item.is_essential)
    is_a_habit_enough = extras.any(item => item.hours.spans().any(span => {
      shortened = Appliance { ..item, hours: item.hours.minus(span) }
      trial.carries(small, household.filter(other => other != item) + [shortened], days)
    }))

    enough = extras
      .sorted_by(item => -item.hourly_energy())
      .sorted_by(item => item.hours.count())
      .filter(item => trial.carries(small, household.filter(other => other != item), days))
    expected: Text = match (is_a_habit_enough, enough.first()) {
      (true, _) => "The habit that makes the difference"
      (false, some(item)) => "Go without the {item.title()} altogether"
      (false, none) => "Go without the extras"
    }

    expect text.contains(expected)
    seen.add(expected.words().last() else "")
  }

  expect seen.size == 3
}

const phrases: List<Text> = [
  "never falls", "Wait until", "Switch it off", "Go without it", "altogether", "the extras",
  "always-on", "helps most", "shade",
]

test "a customer who follows the words gets what they promise" {
  var seen = Set<Text>()
  for seed in 0..400 {
    var rng = random.new(seed)
    household = generators.some_household(edit rng)
    small = generators.some_kit(edit rng)
    days = generators.some_conditions(edit rng)
    text = in_words(small, household, days)
    lasts = trial.carries(small, household, days)
    expect text.starts_with(if lasts { "The lights stay on" } else { "The lights go out" })
    expect text.contains("out of the shade")
      == (not lasts and trial.carries(small, household, through(days.days)))

    if text.contains(" and the lights stay on.") {
      expect trial.carries(small, readers.taking_advice(household, text), days)
    } else if text.contains("helps most") {
      changed = obeying(household, between(text, "Going without ", " helps most"), text)
      expect between(text, "fall from ", ".")
        == "{trial.hours_out(small, household, days)} to {trial.hours_out(small, changed, days)}"
    }

    for phrase in phrases {
      if text.contains(phrase) { seen.add(phrase) }
    }
  }

  expect seen == Set.of(phrases)
}

// Rows that have the same name.

test "of two appliances with one name and the same hours, the advice says which" {
  bulb = essential("lamp", 1, "18-22, 5-6")
  expect in_words(kit(1, 35, 50), [bulb, ten_watt_lamp], through([dark]))
    .contains("is the Lamp (10 W) from 18:00 to 22:00. Switch it off at 21:00")

  fridge = extra("Fridge", 10, "0-24")
  expect in_words(kit(1, 50, 50), [Appliance { ..fridge, running_percent: 10 }, fridge], through([
    dark,
  ])).contains("is the always-on Fridge (10 W, running 100% of the time). Go without it")
}

test "of two rows with one name and the same hours, the advice says which, whatever their counts" {
  bulbs = Appliance { ..essential("Lamp", 0.5, "18-22"), count: 2 }
  expect in_words(kit(1, 35, 50), [bulbs, ten_watt_lamp], through([dark]))
    .contains("is the Lamp (10 W) from 18:00 to 22:00. Switch it off at 21:00")
}

test "a rating isn't given if the hours tell two appliances apart, or either would do" {
  other = each(essential("Lamp", 1, "18-23"), ten_watt_lamp)
  expect in_words(
    kit(1, 44, 50),
    [Appliance { ..ten_watt_lamp, is_essential: false }, other],
    through([dark]),
  ).contains("is the Lamp from 18:00 to 22:00.")
}

test "an extra that's to go altogether is told apart from its namesakes" {
  radio = extra("Radio", 6, "7-8, 9-10")
  (other, title) = each(
    (essential("RADIO", 3, "18-22"), "Radio (6 W)"),
    (
      Appliance { ..essential("Radio", 6, "18-22"), running_percent: 50 },
      "Radio (6 W, running 100% of the time)",
    ),
    (essential("Radio", 6, "18-20"), "Radio (07:00-08:00, 09:00-10:00)"),
    (essential("Radio", 6, "7-8, 9-10"), "Radio (extra)"),
  )
  expect given_up(12, [other, radio]) == "the {title} altogether"
}
