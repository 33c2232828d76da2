// Whether a kit would keep going for good, in at least one kind of weather in the table.
//
// This is the rule of the quote's warning. A timetable, and every other promise that the lights
// stay on, is judged by it too.
import ./appliances { Appliance, Load, is_load_of, load_of }
import ./hours { Hours }
import ./kits { Kit }
import ./model
import ./trial { Conditions }
import ./weather { Day }

// Why a kit that passes the test, which it starts full, would run flat even in the best weather.
// `small_panel` has what's used in a day.
pub type Drain = small_panel(Size) | small_battery

// A kit is said to drain exactly when it keeps up on no kind of day. The panel is blamed if it
// never makes enough.
pub spec fn is_drain(
  drain: Drain?,
  kit: Kit,
  household: [Appliance],
  weather: [Day],
  shade: Hours,
) -> Bool {
  used = model.daily_use(household)
  is_panel_small = every day in weather { model.daily_yield(kit, day, shade) < used }
  can_keep_up = model.can_keep_up(kit, household, weather, shade)
  match drain {
    none => can_keep_up
    some(:small_panel(amount)) => is_panel_small and amount == used
    some(:small_battery) => not can_keep_up and not is_panel_small
  }
}

pub fn can_keep_up(kit: Kit, household: [Appliance], weather: [Day], shade: Hours) -> Bool {
  claim result == model.can_keep_up(kit, household, weather, shade)

  drain_of(kit, household, weather, shade) is none
}

pub fn drain_of(kit: Kit, household: [Appliance], weather: [Day], shade: Hours) -> Drain? {
  claim is_drain(result, kit, household, weather, shade)

  drain_of_load(kit, load_of(household), weather, shade, proof_only(household))
}

// This is for a load that's already been added up, as a timetable's has.
pub fn drain_of_load(
  kit: Kit,
  load: Load,
  weather: [Day],
  shade: Hours,
  household: ProofOnly<List<Appliance>>,
) -> Drain? {
  proved require is_load_of(load, household)
  claim is_drain(result, kit, household, weather, shade)

  used: Size = load.sum(demand => demand.energy)
  var drain = Drain.small_panel(used)
  prove used == model.daily_use(household)
  for day in weather {
    if trial.daily_harvest(kit, day, shade) < used { continue }
    if trial.carries_load(kit, load, Conditions { days: [day, day], shade }, household) {
      return none
    }

    drain = :small_battery
  }

  drain
}
