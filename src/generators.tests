// Makes up homes and kits from a seed.
//
// The values that Stet generates lean toward the ends of their ranges, where every kit passes or
// every kit fails. These homes and kits are of like size, so that each outcome is common.
import random
import ./appliances { Appliance, Tenths }
import ./fixtures { all_weather, at, bright, dark, dull, kit }
import ./hours { Hours, Span }
import ./kits { Kit }
import ./supplied { Supplied }
import ./trial { Conditions }
import ./visit { Visit }

pub fn some_hours(edit rng: random.Rng) -> Hours {
  if rng.below(10) == 0 { return at("0-24") }
  var hours = Hours.new()
  for _ in 0..=rng.below(2) {
    hours = hours.plus(Span { start: rng.below(24), length: 1 + rng.below(7) })
  }

  hours
}

// Its appliances are called Thing0, Thing1 and so on.
pub fn some_household(edit rng: random.Rng) -> List<Appliance> {
  List.filled_by(2 + rng.below(4), index => Appliance {
    name: "Thing{index}",
    count: if rng.below(4) == 0 { 2 } else { 1 },
    watts: Tenths.units(10 + rng.below(150)),
    running_percent: if rng.below(4) == 0 { 35 } else { 100 },
    hours: some_hours(edit rng),
    is_essential: rng.below(5) < 2,
  })
}

// About half of its appliances could move, and a few have no hours.
pub fn some_flexible_household(edit rng: random.Rng) -> List<Appliance> {
  var household = some_household(edit rng)
  for edit item in household {
    item.is_essential = rng.below(3) > 0
    if rng.below(2) == 0 {
      item.could_move_to = [at("9-17"), some_hours(edit rng)][rng.below(2)]
    }

    if rng.below(12) == 0 { item.hours = Hours.new() }
  }

  household
}

pub fn some_kit(edit rng: random.Rng) -> Kit {
  kit(
    5 + rng.below(120),
    20 + rng.below(400),
    10 + rng.below(50),
    price: 1000 + 1000 * rng.below(5),
  )
}

// They're called Kit0, Kit1 and so on.
pub fn some_kits(edit rng: random.Rng, count: Size) -> List<Kit> {
  List.filled_by(count, index => Kit { ..some_kit(edit rng), name: "Kit{index}" })
}

pub fn some_conditions(edit rng: random.Rng) -> Conditions {
  Conditions {
    days: List.filled_by(1 + rng.below(3), _ => [bright, dull, dark][rng.below(3)]),
    shade: if rng.below(2) == 0 { some_hours(edit rng) } else { Hours.new() },
  }
}

// No kit is chosen, and nothing could move.
pub fn some_visit(seed: Int) -> (Visit, Supplied) {
  var rng = random.new(seed)
  household = some_household(edit rng)
  some_visit_to(household, edit rng)
}

// Its household is a flexible one, and a kit is chosen if the seed is odd.
pub fn some_flexible_visit(seed: Int) -> (Visit, Supplied) {
  var rng = random.new(seed)
  household = some_flexible_household(edit rng)
  (visit, supplied) = some_visit_to(household, edit rng)
  if seed % 2 == 0 { return (visit, supplied) }
  (Visit { ..visit, chosen_kit: supplied.kits[rng.below(supplied.kits.size)].name }, supplied)
}

fn some_visit_to(household: [Appliance], edit rng: random.Rng) -> (Visit, Supplied) {
  Conditions { days, shade } = some_conditions(edit rng)
  visit = Visit { appliances: household, shade, test_days: days.map(day => day.name) }
  (visit, Supplied { kits: some_kits(edit rng, 4), weather: all_weather })
}

// Returns fewer than `limit` letters, which differ in their bytes and in their width on a screen.
pub fn some_letters(edit rng: random.Rng, limit: Int) -> Text {
  List.filled_by(rng.below(limit), _ => ["a", "b", "ũ", "光"][rng.below(4)]).join("")
}
