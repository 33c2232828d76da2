// Makes up homes and kits from a seed.
//
// The values that Stet generates lean toward the ends of their ranges, where every kit passes or
// every kit fails. These homes and kits are of like size, so that each outcome is common.
import random
import ./appliances { Appliance, Tenths }
import ./fixtures { at, bright, dark, dull, kit }
import ./hours { Hours, Span }
import ./kits { Kit }
import ./trial { Conditions }

pub fn some_hours(edit rng: random.Rng) -> Hours {
  if rng.below(10) == 0 { return at("0-24") }
  var hours = Hours.new()
  for _ in 0..=rng.below(2) {
    hours = hours.plus(Span { start: rng.below(24), length: 1 + rng.below(7) })
  }

  hours
}

// Its appliances are called Thing0, Thing1 and so on.
pub fn some_household(edit rng: random.Rng) -> List<Appliance> {
  List.filled_by(2 + rng.below(4), index => Appliance {
    name: "Thing{index}",
    count: if rng.below(4) == 0 { 2 } else { 1 },
    watts: Tenths.units(10 + rng.below(150)),
    running_percent: if rng.below(4) == 0 { 35 } else { 100 },
    hours: some_hours(edit rng),
    is_essential: rng.below(5) < 2,
  })
}

// About half of its appliances could move, and a few have no hours.
pub fn some_flexible_household(edit rng: random.Rng) -> List<Appliance> {
  var household = some_household(edit rng)
  for edit item in household {
    item.is_essential = rng.below(3) > 0
    if rng.below(2) == 0 {
      item.could_move_to = [at("9-17"), some_hours(edit rng)][rng.below(2)]
    }

    if rng.below(12) == 0 { item.hours = Hours.new() }
  }

  household
}

pub fn some_kit(edit rng: random.Rng) -> Kit {
  kit(
    5 + rng.below(120),
    20 + rng.below(400),
    10 + rng.below(50),
    price: 1000 + 1000 * rng.below(5),
  )
}

pub fn some_conditions(edit rng: random.Rng) -> Conditions {
  Conditions {
    days: List.filled_by(1 + rng.below(3), _ => [bright, dull, dark][rng.below(3)]),
    shade: if rng.below(2) == 0 { some_hours(edit rng) } else { Hours.new() },
  }
}
