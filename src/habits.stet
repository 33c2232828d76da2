// Finds the habit that makes the difference when the lights go out.
//
// A habit is one unbroken stretch of one appliance's use, such as the television from 19:00 to
// 23:00.
import ./appliances { Appliance }
import ./hours { Span }
import ./kits { Kit }
import ./model
import ./trial { Conditions }

// Gives up the `dropped` hours of a habit, every day. `appliance` is a position in the household.
pub data Cut { appliance: Size, habit: Span, dropped: Span }

pub fn Cut.applied_to(self, household: [Appliance]) -> List<Appliance> {
  claim result.size == household.size
  claim every index in 0..household.size {
    if index == @appliance {
      result[index]
        == Appliance { ..household[index], hours: household[index].hours.minus(@dropped) }
    } else {
      result[index] == household[index]
    }
  }

  var changed = copy household
  changed[@appliance].hours = household[@appliance].hours.minus(@dropped)
  changed
}

// Returns a cut for each habit, which gives up all of it.
fn whole_habits(household: [Appliance]) -> List<Cut> {
  var cuts = List<Cut>()
  for appliance, item in household {
    for habit in item.hours.spans() { cuts.push(Cut { appliance, habit, dropped: habit }) }
  }

  cuts
}

// Returns the ways to stop a habit earlier, start it later or give it up. What runs around the
// clock, such as a refrigerator, has no start or end to move.
fn ways_to_shorten(whole: Cut) -> List<Cut> {
  habit = whole.habit
  var cuts: List<Cut> = [whole]
  if habit.length == 24 { return cuts }
  for length in 1..habit.length {
    cuts.push(Cut { ..whole, dropped: Span { start: (habit.end() + 24 - length) % 24, length } })
    cuts.push(Cut { ..whole, dropped: Span { start: habit.start, length } })
  }

  cuts
}

// Extras give way before essentials. Then the fewest hours win, and then the most energy saved.
fn Cut.sacrifice(self, household: [Appliance]) -> (Bool, Int, Int) {
  item = household[@appliance]
  (item.is_essential, @dropped.length, -item.hourly_energy())
}

// Returns the smallest change to one habit that keeps the power on, if there is one.
pub fn smallest_cure(kit: Kit, household: [Appliance], conditions: Conditions) -> Cut? {
  claim if result is some(cut) { model.lasts(kit, cut.applied_to(household), conditions) }

  // Shortening a habit can't be enough unless giving it up is.
  promising =
    whole_habits(household).filter(cut => trial.carries(kit, cut.applied_to(household), conditions))
  for cut in promising.flat_map(ways_to_shorten).sorted_by(cut => cut.sacrifice(household)) {
    if trial.carries(kit, cut.applied_to(household), conditions) { return cut }
  }

  none
}

// Returns the habit whose loss leaves the fewest hours without power, unless none of them helps.
pub fn greatest_help(kit: Kit, household: [Appliance], conditions: Conditions) -> Cut? {
  best = try whole_habits(household).min_by(cut => {
    (trial.hours_out(kit, cut.applied_to(household), conditions), cut.sacrifice(household))
  })

  remaining = trial.hours_out(kit, best.applied_to(household), conditions)
  if remaining < trial.hours_out(kit, household, conditions) { best } else { none }
}
