// What it means for a kit to carry a household, for the claims in other modules. It's written apart
// from the code that it checks, and none of it is built into the program.
//
// Power is in milliwatts and energy in milliwatt-hours. Hour 0 of a test begins at 06:00.
import ./appliances { Appliance }
import ./hours { Hour, Hours }
import ./kits { Kit }
import ./trial { Conditions }
import ./weather { Day }

pub spec fn power_drawn(household: [Appliance], hour: Int) -> Int {
  household.sum(item => if item.hours.has(hour.floor_mod(24)) {
    item.watts.units * 100 * item.count
  } else {
    0
  })
}

pub spec fn energy_used(household: [Appliance], hour: Int) -> Int {
  household.sum(item => if item.hours.has(hour.floor_mod(24)) {
    item.watts.units * item.count * item.running_percent
  } else {
    0
  })
}

pub spec fn energy_made(kit: Kit, conditions: Conditions, elapsed: Int) -> Int {
  if not 0 <= elapsed < conditions.days.size * 24 { return 0 }
  hour = (6 + elapsed) % 24
  if conditions.shade.has(hour) { return 0 }
  kit.panel_watts * conditions.days[elapsed / 24].sunlight[hour] * 3 / 4
}

pub spec fn daily_use(household: [Appliance]) -> Int {
  range_list(0, 24).sum(hour => energy_used(household, hour))
}

pub spec fn daily_yield(kit: Kit, day: Day, shade: Hours) -> Int {
  range_list(0, 24).sum(hour => if shade.has(hour.floor_mod(24)) {
    0
  } else {
    kit.panel_watts * day.sunlight[hour.floor_mod(24)] * 3 / 4
  })
}

// What the battery would hold if every demand so far had been met. Below zero, one can't have been.
pub spec fn balance(kit: Kit, household: [Appliance], conditions: Conditions, elapsed: Int) -> Int {
  full = kit.battery_watt_hours * 1000
  if elapsed <= 0 { return full }
  last = elapsed - 1
  before = balance(kit, household, conditions, last)
  min(full, before + energy_made(kit, conditions, last) - energy_used(household, 6 + last))
}

pub spec fn stays_on(
  kit: Kit,
  household: [Appliance],
  conditions: Conditions,
  elapsed: Int,
) -> Bool {
  power_drawn(household, 6 + elapsed) <= kit.output_watts * 1000
    and balance(kit, household, conditions, elapsed + 1) >= 0
}

pub spec fn stays_on_until(
  kit: Kit,
  household: [Appliance],
  conditions: Conditions,
  end: Int,
) -> Bool {
  every elapsed in 0..end { stays_on(kit, household, conditions, elapsed) }
}

pub spec fn lasts(kit: Kit, household: [Appliance], conditions: Conditions) -> Bool {
  stays_on_until(kit, household, conditions, conditions.days.size * 24)
}

// Any kit would keep on an essential that has no hours, so a trial says nothing about one.
pub spec fn tests_every_essential(household: [Appliance]) -> Bool {
  every item in household { not item.is_essential or item.hours.count() > 0 }
}

// The panel replaces a day's use, and the battery lasts from one such day into the next.
pub spec fn keeps_up(kit: Kit, household: [Appliance], day: Day, shade: Hours) -> Bool {
  daily_yield(kit, day, shade) >= daily_use(household)
    and lasts(kit, household, Conditions { days: [day, day], shade })
}

pub spec fn can_keep_up(kit: Kit, household: [Appliance], weather: [Day], shade: Hours) -> Bool {
  any day in weather { keeps_up(kit, household, day, shade) }
}

// The lights stay on through the test days, and for good in at least one kind of weather.
pub spec fn holds_up(
  kit: Kit,
  household: [Appliance],
  conditions: Conditions,
  weather: [Day],
) -> Bool {
  lasts(kit, household, conditions) and can_keep_up(kit, household, weather, conditions.shade)
}

pub spec fn is_overloaded(kit: Kit, household: [Appliance], elapsed: Int) -> Bool {
  power_drawn(household, 6 + elapsed) > kit.output_watts * 1000
}

// What the battery really holds, even after an outage. It can't go below empty, and a kit that's
// overloaded supplies nothing.
pub spec fn charge(kit: Kit, household: [Appliance], conditions: Conditions, elapsed: Int) -> Int {
  full = kit.battery_watt_hours * 1000
  if elapsed <= 0 { return full }
  last = elapsed - 1
  drawn = if is_overloaded(kit, household, last) { 0 } else { energy_used(household, 6 + last) }
  before = charge(kit, household, conditions, last)
  max(0, min(full, before + energy_made(kit, conditions, last) - drawn))
}

// Whether the power fails in an hour, even if it has failed before.
pub spec fn is_out(kit: Kit, household: [Appliance], conditions: Conditions, elapsed: Int) -> Bool {
  is_overloaded(kit, household, elapsed)
    or energy_used(household, 6 + elapsed)
      > charge(kit, household, conditions, elapsed) + energy_made(kit, conditions, elapsed)
}

pub spec fn hours_out(kit: Kit, household: [Appliance], conditions: Conditions) -> Int {
  range_list(0, conditions.days.size * 24)
    .count(elapsed => is_out(kit, household, conditions, elapsed))
}

// The rest of this file says that the model can't do harm, without using its hourly steps.

// A kit that lasts is never asked for more than its output, at any hour on the clock.
pub proof fn is_never_overloaded(
  kit: Kit,
  household: [Appliance],
  conditions: Conditions,
  hour: Hour,
) {
  require conditions.days.size > 0, lasts(kit, household, conditions)
  claim power_drawn(household, hour) <= kit.output_watts * 1000

  prove stays_on(kit, household, conditions, (hour + 18) % 24)
}

pub spec fn asks_no_more(lighter: [Appliance], heavier: [Appliance]) -> Bool {
  every hour: Hour {
    power_drawn(lighter, hour) <= power_drawn(heavier, hour)
      and energy_used(lighter, hour) <= energy_used(heavier, hour)
  }
}

// Using less than was tested never puts the lights out.
pub proof fn less_use_lasts(
  kit: Kit,
  lighter: [Appliance],
  heavier: [Appliance],
  conditions: Conditions,
) {
  require asks_no_more(lighter, heavier), lasts(kit, heavier, conditions)
  claim lasts(kit, lighter, conditions)

  less_use_leaves_more(kit, lighter, heavier, conditions, conditions.days.size * 24)
}

// Nor does it bring on the warning.
pub proof fn less_use_holds_up(
  kit: Kit,
  lighter: [Appliance],
  heavier: [Appliance],
  conditions: Conditions,
  weather: [Day],
) {
  require asks_no_more(lighter, heavier), holds_up(kit, heavier, conditions, weather)
  claim holds_up(kit, lighter, conditions, weather)

  less_use_lasts(kit, lighter, heavier, conditions)
}

proof fn less_use_leaves_more(
  kit: Kit,
  lighter: [Appliance],
  heavier: [Appliance],
  conditions: Conditions,
  end: Int,
) {
  require asks_no_more(lighter, heavier)
  claim balance(kit, lighter, conditions, end) >= balance(kit, heavier, conditions, end)
  claim if stays_on_until(kit, heavier, conditions, end) {
    stays_on_until(kit, lighter, conditions, end)
  }

  if end > 0 {
    less_use_leaves_more(kit, lighter, heavier, conditions, end - 1)
    hour = (6 + end - 1) % 24
    prove energy_used(lighter, hour) <= energy_used(heavier, hour)
  }
}

// The chart and the verdict agree: a kit lasts exactly when it has no hour of outage.
pub proof fn lasts_unless_out(kit: Kit, household: [Appliance], conditions: Conditions) {
  claim lasts(kit, household, conditions) == (hours_out(kit, household, conditions) == 0)

  charge_follows_balance(kit, household, conditions, conditions.days.size * 24)
}

pub proof fn charge_follows_balance(
  kit: Kit,
  household: [Appliance],
  conditions: Conditions,
  end: Int,
) {
  require end >= 0
  claim stays_on_until(kit, household, conditions, end)
    == every elapsed in 0..end { not is_out(kit, household, conditions, elapsed) }
  claim if stays_on_until(kit, household, conditions, end) {
    charge(kit, household, conditions, end) == balance(kit, household, conditions, end)
  }

  if end > 0 { charge_follows_balance(kit, household, conditions, end - 1) }
}

spec fn shortfall(
  kit: Kit,
  household: [Appliance],
  conditions: Conditions,
  from: Int,
  to: Int,
) -> Int {
  range_list(from, to)
    .sum(elapsed => energy_used(household, 6 + elapsed) - energy_made(kit, conditions, elapsed))
}

// A kit that lasts never counts on energy that isn't there. In any stretch of the test, the
// household uses no more than one full battery and what the panel makes in that stretch.
pub proof fn uses_only_real_energy(
  kit: Kit,
  household: [Appliance],
  conditions: Conditions,
  from: Int,
  to: Int,
) {
  require 0 <= from < to <= conditions.days.size * 24, lasts(kit, household, conditions)
  claim shortfall(kit, household, conditions, from, to) <= kit.battery_watt_hours * 1000

  balance_covers_shortfall(kit, household, conditions, from, to)
}

proof fn balance_covers_shortfall(
  kit: Kit,
  household: [Appliance],
  conditions: Conditions,
  from: Int,
  to: Int,
) {
  require 0 <= from <= to
  claim balance(kit, household, conditions, to) + shortfall(kit, household, conditions, from, to)
    <= kit.battery_watt_hours * 1000

  if from < to {
    balance_covers_shortfall(kit, household, conditions, from, to - 1)
  }
}

spec fn hours_on(in_use: Hours, elapsed: Int) -> Int {
  if elapsed <= 0 { return 0 }
  hours_on(in_use, elapsed - 1) + if in_use.has((6 + elapsed - 1) % 24) { 1 } else { 0 }
}

spec fn energy_since_dawn(item: Appliance, elapsed: Int) -> Int {
  claim result
    == item.watts.units * item.count * item.running_percent * hours_on(item.hours, elapsed)

  if elapsed <= 0 { return 0 }
  energy_since_dawn(item, elapsed - 1) + energy_used([item], 6 + elapsed - 1)
}

// Over a test day, a use that crosses midnight costs its hours before midnight and its hours after.
pub proof fn midnight_is_counted_once(item: Appliance, from: Hour, to: Hour) {
  require from > to, item.hours == Hours.between(from, to)
  claim energy_since_dawn(item, 24)
    == item.watts.units * item.count * item.running_percent * ((24 - from) + to)

  // Look at each of the day's hours in turn.
  prove hours_on(item.hours, 24) == (24 - from) + to by { unfold hours_on(item.hours, 24) 25 }
}

// A kit that keeps up on a kind of day lasts through any number of them.
pub proof fn keeps_up_for_good(kit: Kit, household: [Appliance], day: Day, run: Conditions) {
  require keeps_up(kit, household, day, run.shade), every other in run.days { other == day }
  claim lasts(kit, household, run)

  pair = Conditions { days: [day, day], shade: run.shade }
  hours_add_up(kit, household, day, pair, 24)
  second_day_keeps_pace(kit, household, day, pair, 24)
  later_days_keep_pace(kit, household, day, pair, run, run.days.size * 24)
}

// What's used less what's made, from midnight until `end` on the clock.
spec fn net_use(kit: Kit, household: [Appliance], day: Day, shade: Hours, end: Int) -> Int {
  range_list(0, end).sum(hour => energy_used(household, hour))
    - range_list(0, end).sum(hour => if shade.has(hour.floor_mod(24)) {
      0
    } else {
      kit.panel_watts * day.sunlight[hour.floor_mod(24)] * 3 / 4
    })
}

// A day's hours add up to the same from dawn as from midnight.
proof fn hours_add_up(kit: Kit, household: [Appliance], day: Day, pair: Conditions, end: Int) {
  require pair.days == [day, day], 0 <= end <= 24
  claim shortfall(kit, household, pair, 0, end)
    == net_use(kit, household, day, pair.shade, min(6 + end, 24))
      - net_use(kit, household, day, pair.shade, 6)
      + net_use(kit, household, day, pair.shade, max(end - 18, 0))

  if end > 0 { hours_add_up(kit, household, day, pair, end - 1) }
}

// So the second day ends with no less charge than the first, if the panel replaces a day's use.
proof fn second_day_keeps_pace(
  kit: Kit,
  household: [Appliance],
  day: Day,
  pair: Conditions,
  end: Int,
) {
  require pair.days == [day, day], 0 <= end <= 24
  claim balance(kit, household, pair, 24 + end) >= min(
    balance(kit, household, pair, end),
    balance(kit, household, pair, 24) - shortfall(kit, household, pair, 0, end),
  )

  if end > 0 { second_day_keeps_pace(kit, household, day, pair, end - 1) }
}

// Each later day has at least the second day's charge, hour for hour.
proof fn later_days_keep_pace(
  kit: Kit,
  household: [Appliance],
  day: Day,
  pair: Conditions,
  run: Conditions,
  end: Int,
) {
  require pair.days == [day, day], pair.shade == run.shade, every other in run.days { other == day }
  require lasts(kit, household, pair), 0 <= end <= run.days.size * 24
  require balance(kit, household, pair, 48) >= balance(kit, household, pair, 24)
  claim balance(kit, household, run, end)
    >= balance(kit, household, pair, if end < 24 { end } else { 24 + end % 24 })
  claim stays_on_until(kit, household, run, end)

  if end > 0 {
    later_days_keep_pace(kit, household, day, pair, run, end - 1)
    at = if end - 1 < 24 { end - 1 } else { 24 + (end - 1) % 24 }
    prove stays_on(kit, household, pair, at)
    prove energy_used(household, 6 + end - 1) == energy_used(household, 6 + at)
  }
}
