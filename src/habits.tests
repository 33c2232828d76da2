import ./fixtures { dark, essential, extra, kit, ten_watt_lamp, through }

const one_night = through([dark])

// Returns the appliance and the hours that it should give up.
fn cure(battery: kits.Rating, household: [Appliance]) -> Text {
  cut = smallest_cure(kit(1, battery, 50), household, one_night) else return "none"
  "{household[cut.appliance].name} {cut.dropped.in_words()}"
}

test "a habit is shortened by as little as will do" {
  household = [ten_watt_lamp, extra("TV", 30, "19-23")]
  expect cure(130, household) == "TV 22:00-23:00"
  expect cure(129, household) == "TV 21:00-23:00"
  expect cure(40, household) == "TV 19:00-23:00"
  expect cure(39, household) == "none"
}

test "an extra gives way before an essential, even if it loses more hours" {
  expect cure(50, [ten_watt_lamp, extra("Radio", 5, "12-16")]) == "Radio 14:00-16:00"
  expect cure(45, [ten_watt_lamp, extra("Radio", 5, "12-13, 15-16"), extra("Phone", 5, "7-8")])
    == "Lamp 21:00-22:00"
}

test "of two equally short changes, the one that saves more energy is chosen" {
  radio = extra("Radio", 10, "12-14")
  fan = Appliance { ..extra("Fan", 8, "15-17"), count: 2 }
  pump = Appliance { ..extra("Pump", 40, "8-10"), running_percent: 25 }
  expect cure(65, each([radio, fan, pump], [fan, pump, radio], [pump, radio, fan]))
    == "Fan 16:00-17:00"
}

test "starting later can avoid an overload" {
  expect cure(1000, [ten_watt_lamp, extra("TV", 45, "21-1")]) == "TV 21:00-22:00"
}

test "a habit that crosses midnight is one habit" {
  expect cure(30, [extra("TV", 30, "22-2")]) == "TV 23:00-02:00"
}

test "a refrigerator is given up whole or not at all" {
  expect cure(270, [ten_watt_lamp, extra("Fridge", 10, "0-24")]) == "Fridge all day and night"
}

test "when no one change is enough, the habit that matters most is found" {
  household = [ten_watt_lamp, extra("TV", 30, "17-19"), extra("Radio", 5, "22-23")]
  expect cure(40, household) == "none"
  expect greatest_help(kit(1, 40, 50), household, one_night)?.appliance == 1

  two_irons = [extra("Iron", 900, "7-8"), extra("Kettle", 900, "7-8")]
  expect greatest_help(kit(1, 40, 50), two_irons, one_night) is none
}

test "of two habits that help equally, the extra is named" {
  household = [essential("Iron", 900, "7-8"), extra("Kettle", 800, "9-10")]
  expect greatest_help(kit(1, 40, 50), household, one_night)?.appliance == 1
}

type Small = Int where 1 <= it <= 30

test "a cure is found whenever giving up one habit would do" (
  uses: [(Small, Span, Bool); 3],
  battery: Small,
) {
  household = uses.map(((watts, span, is_essential)) => Appliance {
    name: "Thing",
    watts: appliances.Tenths.units(watts * 10),
    hours: hours.Hours.new().plus(span),
    is_essential,
  })

  small = kit(20, battery * 15, 50)
  days = through([fixtures.bright, fixtures.dull])
  can_be_cured = [0, 1, 2].any(index => {
    trial.carries(small, household[..index] + household[index + 1..], days)
  })

  expect (smallest_cure(small, household, days) is not none) == can_be_cured
}
