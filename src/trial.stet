// Runs a kit through the test days, hour by hour.
//
// A trial starts at dawn with a full battery, and ends at dawn after the last night. `elapsed` is
// the number of hours since it started. Energy is in milliwatt-hours.
import ./appliances { Appliance, Demand, Load, essentials, is_load_of, load_of }
import ./hours { Hour, Hours, hour_after_dawn }
import ./kits { Kit }
import ./model
import ./weather { Day }

// How much of a panel's rating is left after heat, dust, wiring and charging.
pub const harvest_percent = 75

pub data Conditions { days: List<Day>, shade: Hours }

pub type Cause = overload | flat_battery

// How an hour ended. `outage` is none if everything stayed on for all of it.
pub data Reading { charge: Size, outage: Cause? }

pub data Outage { elapsed: Size, cause: Cause }

pub fn capacity(kit: Kit) -> Size { kit.battery_watt_hours * 1000 }

// A panel's rating is for 1,000 W/m², so its watts times the sunlight are milliwatts. A little
// shade can stop a whole panel, so a shaded hour gives nothing. Each hour is rounded down to a
// whole milliwatt-hour, so a trial never counts on more than the panel makes.
fn harvest(kit: Kit, day: Day, shade: Hours, hour: Hour) -> Size {
  if shade.has(hour) { 0 } else { kit.panel_watts * day.sunlight[hour] * harvest_percent / 100 }
}

pub fn daily_harvest(kit: Kit, day: Day, shade: Hours) -> Size {
  claim result == model.daily_yield(kit, day, shade)

  var total: Size = 0
  for hour in 0..24 { total += harvest(kit, day, shade, hour) }
  total
}

fn run_hour(kit: Kit, available: Size, demand: Demand) -> Reading {
  if demand.power > kit.output_watts * 1000 {
    // The kit cuts out, so it supplies nothing but goes on charging.
    Reading { charge: min(available, capacity(kit)), outage: :overload }
  } else if demand.energy > available {
    Reading { charge: 0, outage: :flat_battery }
  } else {
    Reading { charge: min(available - demand.energy, capacity(kit)), outage: none }
  }
}

// The reading has the hour's closing charge, and says whether and why the power failed in it.
pub spec fn is_reading_of(
  reading: Reading,
  kit: Kit,
  appliances: [Appliance],
  conditions: Conditions,
  elapsed: Int,
) -> Bool {
  reading.charge == model.charge(kit, appliances, conditions, elapsed + 1)
    and (reading.outage is not none) == model.is_out(kit, appliances, conditions, elapsed)
    and (reading.outage is some(:overload)) == model.is_overloaded(kit, appliances, elapsed)
}

// Returns a reading for each hour of the trial.
pub fn run(kit: Kit, appliances: [Appliance], conditions: Conditions) -> List<Reading> {
  claim result.size == conditions.days.size * 24
  claim every elapsed, reading in result {
    is_reading_of(reading, kit, appliances, conditions, elapsed)
  }

  load = load_of(appliances)
  var readings = List<Reading>(), charge = capacity(kit)
  for elapsed in 0..conditions.days.size * 24 {
    invariant readings.size == elapsed
    invariant charge == model.charge(kit, appliances, conditions, elapsed)
    invariant every at, earlier in readings {
      is_reading_of(earlier, kit, appliances, conditions, at)
    }

    hour = hour_after_dawn(elapsed)
    gained = harvest(kit, conditions.days[elapsed / 24], conditions.shade, hour)
    reading = run_hour(kit, charge + gained, load[hour])
    charge = reading.charge
    readings.push(reading)
  }

  readings
}

pub fn first_outage(kit: Kit, appliances: [Appliance], conditions: Conditions) -> Outage? {
  claim (result is none) == model.lasts(kit, appliances, conditions)
  claim if result is some(outage) {
    outage.elapsed < conditions.days.size * 24
      and model.stays_on_until(kit, appliances, conditions, outage.elapsed)
      and not model.stays_on(kit, appliances, conditions, outage.elapsed)
      and (outage.cause is :overload) == model.is_overloaded(kit, appliances, outage.elapsed)
  }

  for elapsed, reading in run(kit, appliances, conditions) {
    invariant model.stays_on_until(kit, appliances, conditions, elapsed)

    // Until the first outage, the charge that a reading has is the balance that `lasts` is about.
    proof model.charge_follows_balance(kit, appliances, conditions, elapsed)
    if reading.outage is some(cause) { return Outage { elapsed, cause } }
  }

  none
}

pub fn carries(kit: Kit, appliances: [Appliance], conditions: Conditions) -> Bool {
  claim result == model.lasts(kit, appliances, conditions)

  carries_load(kit, load_of(appliances), conditions, proof_only(appliances))
}

pub fn is_within_output(kit: Kit, load: Load) -> Bool {
  load.all(demand => demand.power <= kit.output_watts * 1000)
}

// This is for a load that's already been added up. It keeps no readings, since a timetable asks it
// thousands of times.
pub fn carries_load(
  kit: Kit,
  load: Load,
  conditions: Conditions,
  appliances: ProofOnly<List<Appliance>>,
) -> Bool {
  proved require is_load_of(load, appliances)
  claim result == model.lasts(kit, appliances, conditions)

  var charge: Int = capacity(kit)
  for index, day in conditions.days {
    invariant charge == model.balance(kit, appliances, conditions, index * 24)
    invariant model.stays_on_until(kit, appliances, conditions, index * 24)

    for elapsed in 0..24 {
      invariant charge == model.balance(kit, appliances, conditions, index * 24 + elapsed)
      invariant model.stays_on_until(kit, appliances, conditions, index * 24 + elapsed)

      hour = hour_after_dawn(elapsed)
      gain = harvest(kit, day, conditions.shade, hour) - load[hour].energy
      charge = min(charge + gain, capacity(kit))
      prove model.stays_on(kit, appliances, conditions, index * 24 + elapsed)
        == (charge >= 0 and load[hour].power <= kit.output_watts * 1000)
      if charge < 0 or load[hour].power > kit.output_watts * 1000 { return false }
    }
  }

  true
}

// Counts the hours in which the power is off, even for a part of the hour.
pub fn hours_out(kit: Kit, appliances: [Appliance], conditions: Conditions) -> Size {
  claim result == model.hours_out(kit, appliances, conditions)

  run(kit, appliances, conditions).count(reading => reading.outage is not none)
}

pub spec fn is_cheapest(
  choice: Size?,
  kits: [Kit],
  appliances: [Appliance],
  conditions: Conditions,
) -> Bool {
  chosen = choice else return every kit in kits { not model.lasts(kit, appliances, conditions) }
  chosen < kits.size
    and model.lasts(kits[chosen], appliances, conditions)
    and every index, kit in kits {
      if kit.price < kits[chosen].price or (kit.price == kits[chosen].price and index < chosen) {
        not model.lasts(kit, appliances, conditions)
      }
    }
}

// Returns the position of the cheapest kit that carries the appliances. The earlier one wins a tie.
pub fn cheapest(kits: [Kit], appliances: [Appliance], conditions: Conditions) -> Size? {
  claim is_cheapest(result, kits, appliances, conditions)

  var best: Size? = none
  for index, kit in kits {
    is_cheaper = if best is some(rival) { kit.price < kits[rival].price } else { true }
    if is_cheaper and carries(kit, appliances, conditions) { best = index }
  }

  best
}

// Every kit would pass with nothing essential, and too small a one might if an essential has no
// hours. `missing_hours` has the position in the household of the first such.
pub type Recommendation = nothing_essential | missing_hours(Size) | no_kit | kit(Size)

pub spec fn is_ready_to_test(household: [Appliance]) -> Bool {
  model.tests_every_essential(household) and any item in household { item.is_essential }
}

pub spec fn is_right_recommendation(
  recommendation: Recommendation,
  kits: [Kit],
  household: [Appliance],
  conditions: Conditions,
) -> Bool {
  needs = household.filter(item => item.is_essential)
  match recommendation {
    :nothing_essential => every item in household { not item.is_essential }
    :missing_hours(index) => index < household.size
      and household[index].is_essential
      and household[index].hours.count() == 0
      and model.tests_every_essential(household[..index])
    :no_kit => is_ready_to_test(household) and is_cheapest(none, kits, needs, conditions)
    :kit(index) => is_ready_to_test(household) and is_cheapest(index, kits, needs, conditions)
  }
}

pub fn recommend(kits: [Kit], household: [Appliance], conditions: Conditions) -> Recommendation {
  claim is_right_recommendation(result, kits, household, conditions)
  claim if result is :kit(_) { model.tests_every_essential(household) }

  if household.find_where(item => item.is_essential and not item.is_used()) is some(index) {
    return :missing_hours(index)
  }

  needed = essentials(household)
  if needed.is_empty() { return :nothing_essential }
  :kit(cheapest(kits, needed, conditions) else return :no_kit)
}
