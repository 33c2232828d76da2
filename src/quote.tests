// Quotes for the recommended kit, or for none. quote_choice.tests has chosen kits and ways to pay
// less, and quote_model.tests compares whole pages with the rules.
import ./fixtures {
  all_weather, at, bright, dull, essential, extra, kit, sample_visit, television, ten_watt_lamp,
  through, today,
}
import ./generators { some_visit }
import ./readers { between, unwrapped }

const stock = [kit(100, 400, 100, price: 40_000), kit(20, 100, 50, price: 12_000)]

pub fn quote_for(household: [Appliance], shade: Str = "") -> Text {
  visit = Visit {
    customer: "Amina",
    appliances: household,
    shade: at(shade),
    test_days: ["bright", "dull"],
  }

  write(visit, Supplied { kits: stock, weather: [bright, dull] }, today) else "none"
}

test "the whole quote" {
  household = [
    extra("TV", 30, "19-21"),
    ten_watt_lamp,
    extra("Phone", 5, "12-14"),
    extra("Fan", 9, ""),
  ]
  expect quote_for(household, shade: "6-9") == """
    SOLAR KIT QUOTE, 2027-01-07
    For Amina

    Kit 12000: KSh 12,000
    20 W panel, 100 Wh battery, up to 50 W at once
    This is the cheapest of our kits that keeps your essential appliances on
    through the test days.

    WHAT IT CAN RUN, ALL TOGETHER, EVERY DAY
    - Lamp, 10 W, 18:00-22:00 (essential)
    - Phone, 5 W, 12:00-14:00 (extra)
    The lights stay on, and the battery never falls below 22%.

    WHAT IT CANNOT RUN AS WELL
    - TV, 30 W, 19:00-21:00 (extra)
      The lights go out between 18:00 and 19:00 on day 2 (dull), when the
      battery runs flat. The habit that makes the difference is the TV from
      19:00 to 21:00. Go without it and the lights stay on.

    To run everything, you would need Kit 40000, at KSh 40,000.

    HOW IT WAS TESTED
    - Hour by hour, from a full battery at 06:00, through these days: bright,
      dull.
    - Your roof is shaded 06:00-09:00.
    - We count on 75% of the panel's rating, and on nothing in shade.
    - More use, or more cloud than this, can put the lights out.
    - Not tested: Fan, 9 W, no hours (extra)

    """
}

// When no kit is offered.

test "there's no quote without something essential" {
  expect quote_for([extra("TV", 30, "19-21")]) == "none"
}

test "when no kit will do, none is offered" {
  text = unwrapped(quote_for([essential("Heater", 100, "18-22")]))
  expect text.contains("None of our kits keeps") and not text.contains("WHAT IT CAN RUN")
  expect text.contains("The closest is Kit 40000") and text.contains("Switch it off at 20:00")
}

test "a refusal lists the essentials alone, and names the cheaper of two kits that come as close" {
  household = [extra("TV", 30, "19-21"), essential("Iron", 1000, "7-8"), extra("Fan", 9, "")]
  expect between(unwrapped(quote_for(household)), "the test days: ", " The lights")
    == "- Iron, 1,000 W, 07:00-08:00 (essential) The closest is Kit 12000, at KSh 12,000."
}

// The extras.

test "two extras that each fit aren't both promised" {
  radio = extra("Radio", 10, "20-21")
  fan = extra("Fan", 10, "22-23")
  days = through([bright, dull])
  expect trial.carries(stock[1], [ten_watt_lamp, fan], days)
  supplied = Supplied { kits: stock, weather: [bright, dull] }
  expect verdict.reach(supplied, [radio, ten_watt_lamp, fan], days, :undecided) is :offer(offer)
    and offer.plan == verdict.Plan { runs: [ten_watt_lamp, radio], left_out: [fan] }
}

test "an extra that would overload the kit is named" {
  text = unwrapped(quote_for([ten_watt_lamp, extra("Iron", 1000, "7-8")]))
  expect text.contains("CANNOT RUN AS WELL - Iron") and text.contains("1,000 W is needed at once")
  expect text.contains("None of our kits can run everything.")
}

test "advice for two extras isn't offered as if both could be followed" {
  text = quote_for([ten_watt_lamp, extra("TV", 30, "19-21"), extra("Fan", 30, "22-24")])
  expect text.contains("Each was tried alone")
}

test "the kit for everything allows for every extra" {
  household = [ten_watt_lamp, extra("TV", 60, "19-20"), extra("Fan", 60, "19-20")]
  expect quote_for(household[..2]).contains("you would need Kit 40000")
  expect quote_for(household).contains("None of our kits can run everything.")
}

test "every appliance is accounted for" (household: [Appliance; 3]) {
  named = [0, 1, 2].map(index => Appliance { ..household[index], name: "Thing{index}" })
  text = quote_for(named + [ten_watt_lamp])
  if named.any(item => item.is_essential and item.hours == at("")) {
    expect text == "none"
    return
  }

  for item in named {
    expect text.contains(item.name)
      or (text.contains("None of our kits keeps") and not item.is_essential)
  }
}

// The warning.

test "a kit that passes on its first charge alone comes with a warning" {
  expect unwrapped(quote_for([ten_watt_lamp], shade: "6-18"))
    .contains("WARNING: These use 40 Wh a day")
  expect not quote_for([ten_watt_lamp], shade: "6-11").contains("WARNING")
}

test "the warning counts the extras that the kit is said to run, and no others" {
  radio = Appliance { ..extra("Radio", 5, "12-14"), count: 2, running_percent: 50 }
  text = unwrapped(quote_for([ten_watt_lamp, radio, extra("Iron", 1000, "7-8")], shade: "6-11"))
  expect text.contains("WARNING: These use 50 Wh a day")

  // The panel makes 45 Wh on a bright day, which exactly replaces this.
  expect not quote_for([ten_watt_lamp, extra("Radio", 5, "12-13")], shade: "6-11")
    .contains("WARNING")
}

test "the kit for everything comes with a warning if its panel can't keep up" {
  household = [essential("Lamp", 1, "18-20"), television]
  visit = Visit { ..sample_visit(household), shade: at("9-17") }
  text = unwrapped(write(visit, Supplied.samples(), today) else "none")
  expect between(text, "you would need ", " a day")
    == "Nyumba 100, at KSh 48,000. WARNING: All your appliances use 122 Wh"
}

test "a kit that can't last from one sunset to the next day's sun comes with a warning" {
  // The lamp needs 39.2 Wh from a battery of 35, but a test of one day has it in two pieces.
  visit = Visit { appliances: [essential("Lamp", 2.8, "18-8")], test_days: ["sunny"] }
  text = unwrapped(write(visit, Supplied.samples(), today) else "none")
  expect text.contains("Taa 10: KSh 6,500")
  expect text.contains("WARNING: These need more than the battery holds")
}

test "what a kit is said to run with no warning, it runs for a month of the best weather" {
  (visit, supplied) = some_visit(each(0..400))
  household = visit.appliances
  days = visit.conditions(all_weather)
  :offer(offer) = verdict.reach(supplied, household, days, :undecided) else return
  text = unwrapped(write(visit, supplied, today) else "none")
  (first, second) = text.cut_text("you would need ")
  month = Conditions { ..days, days: List.filled(30, bright) }
  expect first.contains("WARNING") or trial.carries(offer.kit, offer.plan.runs, month)
  if second is some(rest) {
    larger =
      supplied.kits.first_where(kit => rest.starts_with(kit.name)) else panic("it's a listed kit")
    expect rest.contains("WARNING") or trial.carries(larger, household, month)
  }
}

// Appliances that run for a part of each hour.

test "a promise that rests on part-time running says so" {
  iron = essential("Iron", 50, "16-22")
  expect not quote_for([iron]).contains("Kit 12000") and not quote_for([iron]).contains("running")
  text = quote_for([Appliance { ..iron, running_percent: 10 }])
  expect text.contains("Kit 12000: ")
  expect text.contains("- Iron, 50 W, 16:00-22:00, running 10% of the time (essential)")
}

fn fan_quote(percent: appliances.Percent) -> Text {
  fan = Appliance { ..essential("Fan", 10, "13-15"), running_percent: percent }
  unwrapped(write(sample_visit([fan]), Supplied.samples(), today) else "none")
}

const motor_line =
  "- A motor, as in a refrigerator, needs extra power to start. That wasn't tested."

test "every running percentage below 100 is given, with the line about a motor" {
  percent = each(1..=99)
  text = fan_quote(percent)
  expect text.contains("Taa 10: KSh 6,500")
  expect text.contains("- Fan, 10 W, 13:00-15:00, running {percent}% of the time (essential)")
  expect between(text, "HOW IT WAS TESTED", "The kits and prices").contains(motor_line)
}

test "an appliance that runs all the time has no percentage, and no line about a motor" {
  expect fan_quote(100).contains("- Fan, 10 W, 13:00-15:00 (essential)")
  expect not fan_quote(100).contains("motor")
}

test "the line about a motor is given once, for any appliance that has hours" {
  fridge = Appliance { ..extra("Fridge", each(1, 900), each("0-24", "")), running_percent: 35 }
  need = each(ten_watt_lamp, essential("Iron", 1000, "7-8"))
  expect unwrapped(quote_for([need, fridge, fridge])).count(motor_line)
    == if fridge.hours == at("") { 0 } else { 1 }
}

// How it was tested.

test "every test day is named, however many there are" {
  visit = Visit { appliances: [ten_watt_lamp], test_days: List.filled(40, "bright") + ["dull"] }
  text = unwrapped(write(visit, Supplied { kits: stock, weather: [bright, dull] }, today) else "")
  expect between(text, "these days: ", ".") == "{"bright, ".repeat(40)}dull"
}

test "the quote says which of its tables are samples" {
  supplied = Supplied {
    kits: stock,
    weather: [bright],
    has_sample_kits: each(false, true),
    has_sample_weather: each(false, true),
  }

  text =
    write(Visit { appliances: [ten_watt_lamp], test_days: ["bright"] }, supplied, today) else "none"
  expect text.contains("prices are samples") == supplied.has_sample_kits
  expect text.contains("figures are samples") == supplied.has_sample_weather
}
