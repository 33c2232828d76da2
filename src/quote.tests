import ./fixtures { at, bright, dull, essential, extra, kit, through, today }

const lamp = essential("Lamp", 10, "18-22")
const stock = [kit(100, 400, 100, price: 40_000), kit(20, 100, 50, price: 12_000)]

fn quote_for(household: [Appliance], shade: Str = "") -> Text {
  visit = Visit {
    customer: "Amina",
    appliances: household,
    shade: at(shade),
    test_days: ["bright", "dull"],
  }

  write(visit, Supplied { kits: stock, weather: [bright, dull] }, today) else "none"
}

fn unwrapped(text: Str) -> Text { text.words().list().join(" ") }

test "the whole quote" {
  household = [extra("TV", 30, "19-21"), lamp, extra("Phone", 5, "12-14"), extra("Fan", 9, "")]
  expect quote_for(household, shade: "6-9") == """
    SOLAR KIT QUOTE, 2027-01-07
    For Amina

    Kit 12000: KSh 12,000
    20 W panel, 100 Wh battery, up to 50 W at once
    This is the cheapest of our kits that keeps your essential appliances on
    through the test days.

    WHAT IT CAN RUN, ALL TOGETHER, EVERY DAY
    - Lamp, 10 W, 18:00-22:00 (essential)
    - Phone, 5 W, 12:00-14:00 (extra)
    The lights stay on, and the battery never falls below 22%.

    WHAT IT CANNOT RUN AS WELL
    - TV, 30 W, 19:00-21:00 (extra)
      The lights go out between 18:00 and 19:00 on day 2 (dull), when the
      battery runs flat. The habit that makes the difference is the TV from
      19:00 to 21:00. Go without it and the lights stay on.

    To run everything, you would need Kit 40000, at KSh 40,000.

    HOW IT WAS TESTED
    - Hour by hour, from a full battery at 06:00, through these days: bright,
      dull.
    - Your roof is shaded 06:00-09:00.
    - We count on 75% of the panel's rating, and on nothing in shade.
    - More use, or more cloud than this, can put the lights out.
    - Fan was not tested, since it has no hours of use.

    """
}

test "two extras that each fit aren't both promised" {
  radio = extra("Radio", 10, "20-21")
  fan = extra("Fan", 10, "22-23")
  days = through([bright, dull])
  expect trial.carries(stock[1], [lamp, fan], days)
  supplied = Supplied { kits: stock, weather: [bright, dull] }
  expect verdict.reach(supplied, [radio, lamp, fan], days) is :offer(offer)
    and offer.plan == verdict.Plan { runs: [lamp, radio], left_out: [fan] }
}

test "an extra that would overload the kit is named" {
  text = unwrapped(quote_for([lamp, extra("Iron", 1000, "7-8")]))
  expect text.contains("CANNOT RUN AS WELL - Iron") and text.contains("1,000 W is needed at once")
  expect text.contains("None of our kits can run everything.")
}

test "a kit that passes on its first charge alone comes with a warning" {
  expect unwrapped(quote_for([lamp], shade: "6-18")).contains("WARNING: These use 40 Wh a day")
  expect not quote_for([lamp], shade: "6-11").contains("WARNING")
}

test "when no kit will do, none is offered" {
  text = unwrapped(quote_for([essential("Heater", 100, "18-22")]))
  expect text.contains("None of our kits keeps") and not text.contains("WHAT IT CAN RUN")
  expect text.contains("The closest is Kit 40000") and text.contains("Switch it off at 20:00")
}

test "there's no quote without something essential" {
  expect quote_for([extra("TV", 30, "19-21")]) == "none"
}

test "every appliance is accounted for" (household: [Appliance; 3]) {
  named = [0, 1, 2].map(index => Appliance { ..household[index], name: "Thing{index}" })
  text = quote_for(named + [lamp])
  for item in named {
    expect text.contains(item.name)
      or (text.contains("None of our kits keeps") and not item.is_essential)
  }
}

test "advice for two extras isn't offered as if both could be followed" {
  text = quote_for([lamp, extra("TV", 30, "19-21"), extra("Fan", 30, "22-24")])
  expect text.contains("Each was tried alone")
}
