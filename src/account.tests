import ./fixtures { bright, dark, essential, extra, kit, through }

const lamp = essential("Lamp", 10, "18-22")

test "a kit that lasts has its reserve given, rounded down" {
  expect of_trial(kit(1, 60, 50), [lamp], through([dark]))
    == "The lights stay on, and the battery never falls below 33%."
}

test "a flat battery is explained, with the habit to change" {
  expect of_trial(kit(1, 260, 50), [lamp, extra("TV", 30, "19-23")], through([bright, dark]))
    == "The lights go out between 21:00 and 22:00 on day 2 (dark), when the battery runs flat. "
      + "The habit that makes the difference is the TV from 19:00 to 23:00. "
      + "Switch it off at 22:00 each day, and the lights stay on."
}

test "an overload is explained in watts" {
  expect of_trial(kit(1, 999, 50), [lamp, extra("TV", 40.5, "21-1")], through([dark]))
    == "The lights go out at 21:00 on day 1 (dark), "
      + "when 50.5 W is needed at once and the kit gives only 50 W. "
      + "The habit that makes the difference is the TV from 21:00 to 01:00. "
      + "Wait until 22:00 to switch it on each day, and the lights stay on."
}

test "an outage after midnight belongs to the night of the day before" {
  text = of_trial(kit(1, 45, 50), [lamp, extra("Fan", 10, "2-3")], through([dark, dark]))
  expect text.starts_with(
    "The lights go out between 02:00 and 03:00 in the night after day 1 (dark),"
  )
  expect text.ends_with(
    "is the Lamp from 18:00 to 22:00. Switch it off at 19:00 each day, and the lights stay on."
  )
}

test "when no one habit is enough, the one that helps most is named" {
  text = of_trial(kit(1, 35, 50), [lamp, extra("TV", 40, "16-18")], through([dark]))
  expect text.ends_with(
    "Going without the TV from 16:00 to 18:00 helps most: the hours with a power cut fall from 6 to 1."
  )
}

test "the shade is blamed only when it's the cause" {
  expect of_trial(kit(20, 50, 50), [lamp], through([bright, bright], "11-17")).contains("shade")
  expect not of_trial(kit(20, 50, 50), [lamp], through([bright, dark], "11-17")).contains("shade")
}

test "what's never switched off has no hours to name" {
  expect of_trial(kit(1, 50, 50), [lamp, extra("Fridge", 20, "0-24")], through([dark]))
    .ends_with("is the always-on Fridge. Go without it and the lights stay on.")
}

test "of two appliances with one name and the same hours, the advice says which" {
  bulb = essential("lamp", 1, "18-22, 5-6")
  expect of_trial(kit(1, 35, 50), [bulb, lamp], through([dark]))
    .contains("is the Lamp (10 W) from 18:00 to 22:00. Switch it off at 21:00")

  fridge = extra("Fridge", 10, "0-24")
  expect of_trial(kit(1, 50, 50), [Appliance { ..fridge, running_percent: 10 }, fridge], through([
    dark,
  ])).contains("is the always-on Fridge (10 W, running 100% of the time). Go without it")
}

test "a rating isn't given if the hours tell two appliances apart, or either would do" {
  other = each(essential("Lamp", 1, "18-23"), lamp)
  expect of_trial(kit(1, 44, 50), [Appliance { ..lamp, is_essential: false }, other], through([
    dark,
  ])).contains("is the Lamp from 18:00 to 22:00.")
}
