// Quotes for homes that choose a kit, or in which hours could move.
import ./appliances { Appliance }
import ./fixtures {
  all_weather, at, essential, extra, fixed_phones, lamp, refrigerator, sample_visit, security_light,
  television, today, two_lamps, two_phones,
}
import ./generators { some_flexible_visit }
import ./kits { Kit }
import ./quote
import ./readers { between, listed_hours, unwrapped }
import ./slow_models
import ./supplied { Supplied }
import ./trial
import ./visit { Visit }

// Returns the page from below its date to above its method.
fn body_of(visit: Visit) -> Text {
  page = quote.write(visit, Supplied.samples(), today) else return "none"
  between(page, "2027-01-07\n\n", "\n\nHOW IT WAS TESTED")
}

fn timetable_on(visit: Visit) -> Text {
  between(unwrapped(body_of(visit)), "ONLY IF YOU KEEP TO THIS TIMETABLE ", "%.")
    .replace("The lights stay on, and the battery never falls below", "Lowest:")
}

// A chosen kit.

test "a chosen kit that carries the essentials has no timetable" {
  household = [lamp, television]
  expect body_of(sample_visit(household, "Nyumba 100")) == """
    Nyumba 100: KSh 48,000
    100 W panel, 400 Wh battery, up to 120 W at once
    You chose this kit.
    The recommended kit is Taa 10, at KSh 6,500.

    WHAT IT CAN RUN, ALL TOGETHER, EVERY DAY
    - Lamp, 3 W, 18:00-22:00 (essential)
    - Television, 30 W, 19:00-23:00 (extra)
    The lights stay on, and the battery never falls below 59%.
    """
  expect body_of(sample_visit(household, "Taa 20"))
    .contains("WHAT IT CANNOT RUN AS WELL\n- Television")
  expect body_of(sample_visit(household, "Taa 10")) == body_of(sample_visit(household))
}

test "a chosen kit's quote says so if none is recommended" {
  text = unwrapped(body_of(sample_visit([lamp, essential("Iron", 1000, "7-8")], "Taa 10")))
  expect text.contains("You chose this kit. There's no recommended kit")
  expect text.ends_with("07:00-08:00 (essential) None of our kits can run everything.")
}

test "there's no quote for a choice that the table lacks, or without something essential" {
  expect body_of(sample_visit([lamp], "Taa 15")) == "none"
  expect body_of(sample_visit([television], "Taa 20")) == "none"
}

test "a kit that gives no essential an hour isn't offered, even if it could run an extra" {
  household = [refrigerator, extra("Radio", 1, "12-14")][..each(1, 2)]
  expect body_of(sample_visit(household, "Taa 10")) == """
    Taa 10 can't run any of your essential appliances.
    - Refrigerator, 60 W, all day and night, running 35% of the time (essential)

    The recommended kit is Familia 200, at KSh 89,000.
    """
}

// Its timetable.

test "a smaller kit is quoted with a timetable" {
  expect body_of(sample_visit([two_lamps, two_phones], "Taa 20")) == """
    Taa 20: KSh 12,900
    20 W panel, 75 Wh battery, up to 30 W at once
    You chose this kit.
    The recommended kit is Nyumba 50, at KSh 27,500.

    ONLY IF YOU KEEP TO THIS TIMETABLE
    - Lamp, 2 × 3 W, 18:00-22:00 (essential)
    - Phone, 2 × 5 W, 11:00-13:00 (essential)
      Instead of 19:00-21:00.
    The lights stay on, and the battery never falls below 12%.

    To run everything, you would need Nyumba 50, at KSh 27,500.
    """
}

test "what moves keeps out of the shade" {
  visit = Visit { ..sample_visit([two_lamps, two_phones], "Taa 20"), shade: at("12-13") }
  expect timetable_on(visit)
    == "- Lamp, 2 × 3 W, 18:00-22:00 (essential) "
      + "- Phone, 2 × 5 W, 11:00-12:00, 13:00-14:00 (essential) Instead of 19:00-21:00. Lowest: 3"
}

test "if nothing could move, an hour is lost instead" {
  expect timetable_on(sample_visit([two_lamps, fixed_phones], "Taa 20"))
    == "- Lamp, 2 × 3 W, 18:00-21:00 (essential) Instead of 18:00-22:00. 1 hour fewer. "
      + "- Phone, 2 × 5 W, 19:00-21:00 (essential) Lowest: 10"
}

test "an appliance can both move and lose hours" {
  expect timetable_on(sample_visit([two_lamps, two_phones], "Taa 10"))
    == "- Lamp, 2 × 3 W, 18:00-20:00 (essential) Instead of 18:00-22:00. 2 hours fewer. "
      + "- Phone, 2 × 5 W, 12:00-13:00 (essential) Instead of 19:00-21:00. 1 hour fewer. Lowest: 6"
}

test "the extras get what the essentials can't use" {
  household = [
    Appliance { ..two_lamps, hours: at("18-22, 5-7") },
    security_light,
    extra("Radio", 1, "12-14"),
    television,
  ]
  visit = sample_visit(household, "Taa 10")
  expect timetable_on(visit).cut_text(" Lowest").0
    == "- Lamp, 2 × 3 W, 18:00-20:00 (essential) Instead of 18:00-22:00, 05:00-07:00. 4 hours fewer. "
      + "- Security light, 2 W, 19:00-22:00 (essential) Instead of 19:00-06:00. 8 hours fewer. "
      + "- Radio, 1 W, 12:00-14:00 (extra)"
  expect unwrapped(body_of(visit)).ends_with(
    "WHAT YOU WOULD GO WITHOUT - Television, 30 W, 19:00-23:00 (extra) "
      + "To run everything, you would need Nyumba 100, at KSh 48,000."
  )
}

test "a night's use is shortened from its end, across midnight" {
  expect timetable_on(sample_visit([essential("Lamp", 3, "22-6")], "Taa 10"))
    .starts_with("- Lamp, 3 W, 22:00-04:00 (essential) Instead of 22:00-06:00. 2 hours fewer.")
}

test "an essential that gets no hours is listed as gone without" {
  visit = sample_visit([lamp, refrigerator, television], "Nyumba 50")
  expect timetable_on(visit).cut_text(" Lowest").0
    == "- Lamp, 3 W, 18:00-22:00 (essential) "
      + "- Television, 30 W, 19:00-21:00 (extra) Instead of 19:00-23:00. 2 hours fewer."
  text = unwrapped(body_of(visit))
  expect text.contains("The recommended kit is Familia 200, at KSh 89,000.")
  expect text.ends_with(
    "WHAT YOU WOULD GO WITHOUT - Refrigerator, 60 W, all day and night, running 35% of the time "
      + "(essential) To run everything, you would need Familia 400, at KSh 165,000."
  )
}

test "an hour that would get the warning isn't handed out" {
  visit = Visit {
    ..sample_visit([essential("Lamp", 3, "18-6")], "Taa 10"),
    shade: at("9-17"),
    test_days: ["sunny"],
  }

  expect timetable_on(visit)
    == "- Lamp, 3 W, 18:00-19:00 (essential) Instead of 18:00-06:00. 11 hours fewer. Lowest: 91"
  expect unwrapped(body_of(visit)).contains("is Taa 20, at KSh 12,900. {fixtures.caution}")
}

// How to pay less.

test "a cheaper kit is named if moving an essential is all that it needs" {
  plain = body_of(sample_visit([two_lamps, fixed_phones]))
  expect plain.starts_with("Nyumba 50: KSh 27,500") and not plain.contains("PAY LESS")
  expect body_of(sample_visit([two_lamps, two_phones], each(none, "Nyumba 50"))) == """
    {plain}

    HOW TO PAY LESS
    You could buy Taa 20, at KSh 12,900. That's a saving of KSh 14,600.
    None of your essential appliances would lose an hour, if you moved these:
    - Phone, 2 × 5 W, 11:00-13:00 (essential)
      Instead of 19:00-21:00.
    """
}

test "there's no advice on paying less once another kit is chosen" {
  visit = sample_visit([two_lamps, two_phones], each("Taa 10", "Taa 20", "Nyumba 100"))
  expect not body_of(visit).contains("PAY LESS")
}

test "paying less leaves the extras out, and says so" {
  text = unwrapped(body_of(sample_visit([television, two_lamps, two_phones])))
  expect between(text, "HOW TO PAY LESS ", "None of").contains("Taa 20")
  expect text.ends_with("Instead of 19:00-21:00. That doesn't allow for your extras.")
}

test "when no kit is recommended, one that would do with a move is named with no saving" {
  iron = Appliance { ..essential("Iron", 400, "19-20"), could_move_to: at("9-17") }
  text = unwrapped(body_of(sample_visit([iron, essential("Kettle", 400, "19-20")])))
  expect text.starts_with("None of our kits keeps")
  expect text.contains("HOW TO PAY LESS You could buy Familia 400, at KSh 165,000. None of")
  expect text.ends_with("these: - Iron, 400 W, 12:00-13:00 (essential) Instead of 19:00-20:00.")
}

test "the way to pay less is the first listed of two that tie, and must really cost less" {
  var supplied = Supplied.samples()
  supplied.kits.push(Kit { ..supplied.kits[1], name: "Jua 20" })
  visit = sample_visit([two_lamps, two_phones])
  expect (quote.write(visit, supplied, today) else "").contains("You could buy Taa 20")
  supplied.kits[6].price -= 1
  expect (quote.write(visit, supplied, today) else "").contains("You could buy Jua 20")
  supplied.kits[2].price = supplied.kits[6].price
  expect not (quote.write(visit, supplied, today) else "PAY LESS").contains("PAY LESS")
}

test "the order of entry can decide whether a way to pay less is found" {
  phone = Appliance { ..two_phones, count: 1 }
  noon_television = essential("Television", 30, "12-13")
  phone_first = body_of(sample_visit([lamp, phone, noon_television]))
  expect phone_first.starts_with("Nyumba 50: KSh 27,500") and not phone_first.contains("PAY LESS")
  expect body_of(sample_visit([lamp, noon_television, phone])).contains(
    "HOW TO PAY LESS\nYou could buy Taa 20, at KSh 12,900. That's a saving of KSh 14,600."
  )
}

// Made-up homes.

// This uses nothing but the page, and none of the timetable's rules.
test "whoever keeps to the hours on the page has light, and was told of every change" {
  (visit, supplied) = some_flexible_visit(each(0..600))
  text = unwrapped(quote.write(visit, supplied, today) else return).cut_text(" HOW IT WAS TESTED").0
  saving = text.cut_text("You could buy ").1
  rest = saving else text.cut_text("KEEP TO THIS TIMETABLE").1 else return
  (timetabled, dropped) = rest.cut_text("GO WITHOUT")
  name = if saving is none { between(text, "2027-01-07 ", ":") } else { rest.cut(',').0 }
  kit = supplied.kits.first_where(kit => kit.name == name) else panic("it's a listed kit")

  var kept = List<Appliance>()
  for item in visit.appliances.filter(item => item.is_used()) {
    if listed_hours(timetabled, item.name) is some(given) {
      row = between(timetabled, "- {item.name}, ", " - ")
      expect row.contains("Instead of {item.hours.in_words()}.") == (given != item.hours)
      expect row.contains(" fewer.") == (given.count() < item.hours.count())
      kept.push(Appliance { ..item, hours: given })
    } else if saving is none {
      expect listed_hours(dropped else "", item.name) == item.hours
    } else if item.is_essential {
      kept.push(item)
    }
  }

  expect trial.hours_out(kit, kept, visit.conditions(all_weather)) == 0
  expect slow_models.runs_for_good(kit, kept, all_weather, visit.shade)
}
