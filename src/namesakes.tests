import random
import ./fixtures { at, essential, extra, lamp, television, ten_watt_lamp }
import ./quote { quote_for }
import ./readers { unwrapped }
import ./slow_models { listed }

test "a row isn't its own namesake, and one that's just the same is no rival" {
  shouted = essential("LAMP", 3, "18-22")
  namesakes = Namesakes([lamp, television, shouted, lamp])
  expect not namesakes.exist_for(television) and namesakes.rivals_of(television).is_empty()
  expect namesakes.exist_for(lamp) and namesakes.rivals_of(lamp) == [shouted]
  expect Namesakes([lamp, lamp]).exist_for(lamp)
}

// Quotes for homes in which several rows have one name.

test "the advice says which appliance it means when a namesake is on the other list" {
  household = [
    essential("Lamp", 1, "18-22"),
    extra("Radio", 12, "18-22"),
    extra("Radio", 100, "18-22"),
    extra("Fan", 10, "17-18, 20-21"),
  ]
  expect unwrapped(quote_for(household))
    .contains("is the Radio (12 W) from 18:00 to 22:00. Switch it off at 20:00")
}

test "a running time or a lack of hours is put on the appliance that has it" {
  household = [
    ten_watt_lamp,
    extra("Lamp", 10, ""),
    Appliance { ..extra("Fan", 2, "12-14"), running_percent: 10 },
    extra("Fan", 2, "19-21"),
  ]
  text = unwrapped(quote_for(household))
  expect text.contains("- Fan, 2 W, 12:00-14:00, running 10% of the time (extra)")
  expect text.contains("- Fan, 2 W, 19:00-21:00 (extra)")
  expect text.contains("- Not tested: Lamp, 10 W, no hours (extra)")
}

// A home whose rows are often alike in all but one thing.
fn home_of_namesakes(edit rng: random.Rng) -> List<Appliance> {
  List.filled_by(3 + rng.below(4), index => Appliance {
    name: ["Lamp", "Lamp", "Radio"][rng.below(3)],
    count: 1 + rng.below(2),
    watts: appliances.Tenths.units([20, 90, 300][rng.below(3)]),
    running_percent: [100, 100, 50, 20][rng.below(4)],
    hours: at(["18-22", "18-22", "17-18, 20-21", "18-22, 5-6"][rng.below(4)]),
    is_essential: index == 0 or rng.below(4) == 0,
  })
}

// Whether a customer could take words such as "Lamp (2 × 9 W) from 18:00 to 22:00" to mean this.
fn could_mean(words: Str, item: Appliance) -> Bool {
  titles: List<Text> = [
    item.name,
    "{item.name} ({item.count})",
    "{item.name} ({item.rating_text()})",
    "{item.name} ({item.rating_text()}, running {item.running_percent}% of the time)",
  ]
  (title, times) = words.cut_text(" from ")
  titles.any(text => text == title)
    and item.hours.spans().any(span => span.in_words().replace("-", " to ") == (times else ""))
}

test "whichever appliance the advice could mean, it draws the same" {
  var rng = random.new(each(0..200))
  household = home_of_namesakes(edit rng)
  text = unwrapped(quote_for(household))
  for (opening, closing) in [("difference is the ", "."), ("Going without the ", " helps")] {
    for rest in text.split_text(opening).list()[1..] {
      meant = household.filter(item => could_mean(rest.cut_text(closing).0, item))
      expect Set.of(meant.map(item => (item.rating_text(), item.running_percent))).size == 1
    }
  }
}

test "an extra that's to go altogether can't be taken for a row that's any different" {
  var told = 0
  for seed in 0..1000 {
    var rng = random.new(seed)
    household = home_of_namesakes(edit rng)
    text = unwrapped(quote_for(household))
    for rest in text.split_text("Go without the ").list()[1..] {
      (name, details) = rest.cut_text(" altogether").0.trim_suffix(")").cut_text(" (")
      meant = household.filter(item => {
        row = listed([item]).trim_suffix(")").replace(" (", ", ")
        facts = "{item.count}, {row}, {item.running_text()}"
        item.name == name
          and (details else "{item.count}").split_text(", ")
            .all(it => facts.split_text(", ").has(it))
      })

      expect not meant.is_empty() and meant.all(item => item == meant[0] and not item.is_essential)
      told += 1
    }
  }

  expect told >= 100
}

test "each line that begins with an appliance gives all that was entered for it" {
  var rng = random.new(each(0..100))
  var household = home_of_namesakes(edit rng)
  if rng.below(2) == 0 { household[1].hours = at("") }
  text = unwrapped(quote_for(household))
  if household[1].is_essential and not household[1].is_used() {
    expect text == "none"
    return
  }

  is_refusal = text.contains("None of our kits keeps")
  expected = household
    .filter(item => item.is_essential or not is_refusal or not item.is_used())
    .map(item => listed([item]))

  items = text.replace("Not tested: ", "").split_text(" - ").list()
  found = items
    .filter(rest => rest.starts_with("Lamp") or rest.starts_with("Radio"))
    .map(rest => "- {rest.cut(')').0})")
  expect found.sorted() == expected.sorted()
}
