// Runs a kit through the test days, hour by hour.
//
// A trial starts at dawn with a full battery, and ends at dawn after the last night. `elapsed` is
// the number of hours since it started. Energy is in milliwatt-hours.
import ./appliances { Appliance, Demand, essentials, load_of }
import ./hours { Hour, Hours, hour_after_dawn }
import ./kits { Kit }
import ./weather { Day }

// How much of a panel's rating is left after heat, dust, wiring and charging.
pub const harvest_percent = 75

pub data Conditions { days: List<Day>, shade: Hours }

pub type Cause = overload | flat_battery

// How an hour ended. `outage` is none if everything stayed on for all of it.
pub data Reading { charge: Size, outage: Cause? }

pub data Outage { elapsed: Size, cause: Cause }

pub fn capacity(kit: Kit) -> Size { kit.battery_watt_hours * 1000 }

// A panel's rating is for 1,000 W/m², so its watts times the sunlight are milliwatts. A little
// shade can stop a whole panel, so a shaded hour gives nothing.
pub fn harvest(kit: Kit, day: Day, shade: Hours, hour: Hour) -> Size {
  if shade.has(hour) { 0 } else { kit.panel_watts * day.sunlight[hour] * harvest_percent / 100 }
}

fn run_hour(kit: Kit, available: Size, demand: Demand) -> Reading {
  if demand.power > kit.output_watts * 1000 {
    // The kit cuts out, so it supplies nothing but goes on charging.
    Reading { charge: min(available, capacity(kit)), outage: :overload }
  } else if demand.energy > available {
    Reading { charge: 0, outage: :flat_battery }
  } else {
    Reading { charge: min(available - demand.energy, capacity(kit)), outage: none }
  }
}

// Returns a reading for each hour of the trial.
pub fn run(kit: Kit, appliances: [Appliance], conditions: Conditions) -> List<Reading> {
  load = load_of(appliances)
  var readings = List<Reading>(), charge = capacity(kit)
  for elapsed in 0..conditions.days.size * 24 {
    hour = hour_after_dawn(elapsed)
    gained = harvest(kit, conditions.days[elapsed / 24], conditions.shade, hour)
    reading = run_hour(kit, charge + gained, load[hour])
    charge = reading.charge
    readings.push(reading)
  }

  readings
}

pub fn first_outage(kit: Kit, appliances: [Appliance], conditions: Conditions) -> Outage? {
  for elapsed, reading in run(kit, appliances, conditions) {
    if reading.outage is some(cause) { return Outage { elapsed, cause } }
  }

  none
}

pub fn carries(kit: Kit, appliances: [Appliance], conditions: Conditions) -> Bool {
  first_outage(kit, appliances, conditions) is none
}

// Returns the position of the cheapest kit that carries the appliances. The earlier one wins a tie.
pub fn cheapest(kits: [Kit], appliances: [Appliance], conditions: Conditions) -> Size? {
  var best: Size? = none
  for index, kit in kits {
    is_cheaper = if best is some(rival) { kit.price < kits[rival].price } else { true }
    if is_cheaper and carries(kit, appliances, conditions) { best = index }
  }

  best
}

pub fn recommend(kits: [Kit], household: [Appliance], conditions: Conditions) -> Size? {
  cheapest(kits, essentials(household), conditions)
}
