// What it means for a kit to carry a household, for the claims in other modules. It's written apart
// from the code that it checks, and none of it is built into the program.
//
// Power is in milliwatts and energy in milliwatt-hours. Hour 0 of a test begins at 06:00.
import ./appliances { Appliance }
import ./kits { Kit }
import ./trial { Conditions }

pub spec fn power_drawn(household: [Appliance], hour: Int) -> Int {
  household.sum(item => if item.hours.has(hour.floor_mod(24)) {
    item.watts.units * 100 * item.count
  } else {
    0
  })
}

pub spec fn energy_used(household: [Appliance], hour: Int) -> Int {
  household.sum(item => if item.hours.has(hour.floor_mod(24)) {
    item.watts.units * item.count * item.running_percent
  } else {
    0
  })
}

pub spec fn energy_made(kit: Kit, conditions: Conditions, elapsed: Int) -> Int {
  if not 0 <= elapsed < conditions.days.size * 24 { return 0 }
  hour = (6 + elapsed) % 24
  if conditions.shade.has(hour) { return 0 }
  kit.panel_watts * conditions.days[elapsed / 24].sunlight[hour] * 3 / 4
}

// What the battery would hold if every demand so far had been met. Below zero, one can't have been.
pub spec fn balance(kit: Kit, household: [Appliance], conditions: Conditions, elapsed: Int) -> Int {
  full = kit.battery_watt_hours * 1000
  if elapsed <= 0 { return full }
  last = elapsed - 1
  before = balance(kit, household, conditions, last)
  min(full, before + energy_made(kit, conditions, last) - energy_used(household, 6 + last))
}

pub spec fn stays_on(
  kit: Kit,
  household: [Appliance],
  conditions: Conditions,
  elapsed: Int,
) -> Bool {
  power_drawn(household, 6 + elapsed) <= kit.output_watts * 1000
    and balance(kit, household, conditions, elapsed + 1) >= 0
}

pub spec fn stays_on_until(
  kit: Kit,
  household: [Appliance],
  conditions: Conditions,
  end: Int,
) -> Bool {
  every elapsed in 0..end { stays_on(kit, household, conditions, elapsed) }
}

pub spec fn lasts(kit: Kit, household: [Appliance], conditions: Conditions) -> Bool {
  stays_on_until(kit, household, conditions, conditions.days.size * 24)
}
