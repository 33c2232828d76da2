// Finds the habit, or the extras, that make the difference when the lights go out.
//
// A habit is one unbroken stretch of one appliance's use, such as the television from 19:00 to
// 23:00.
import ./appliances { Appliance, essentials }
import ./hours { Hour, Span }
import ./kits { Kit }
import ./model
import ./trial { Conditions }

// Gives up the `dropped` hours of a habit, every day. `appliance` is a position in the household.
pub data Cut { appliance: Size, habit: Span, dropped: Span }

// The cut gives up the whole of its habit, or its first or last hours.
pub spec fn Cut.is_well_formed(self) -> Bool {
  is_at_one_end = @dropped.start == @habit.start or @dropped.end() == @habit.end()
  @dropped == @habit or (is_at_one_end and @dropped.length < @habit.length < 24)
}

// The habit is also one that the household has.
pub spec fn Cut.is_possible(self, household: [Appliance]) -> Bool {
  @is_well_formed()
    and @appliance < household.size
    and household[@appliance].hours.has_stretch(@habit)
}

// The household as it would be after the cut.
pub spec fn Cut.followed_by(self, household: [Appliance]) -> [Appliance] {
  item = household.get(@appliance) else return household
  household.with_item_at(@appliance, Appliance { ..item, hours: item.hours.minus(@dropped) })
}

pub spec fn Cut.is_cure(self, kit: Kit, household: [Appliance], conditions: Conditions) -> Bool {
  @is_possible(household) and model.lasts(kit, @followed_by(household), conditions)
}

// Whether this cut should be advised in preference to the other.
spec fn Cut.is_gentler(self, other: Cut, household: [Appliance]) -> Bool {
  mine = household.get(@appliance) else return false
  theirs = household.get(other.appliance) else return false
  if mine.is_essential != theirs.is_essential { return theirs.is_essential }
  if @dropped.length != other.dropped.length { return @dropped.length < other.dropped.length }
  mine.watts.units * mine.count * mine.running_percent
    > theirs.watts.units * theirs.count * theirs.running_percent
}

pub fn Cut.applied_to(self, household: [Appliance]) -> List<Appliance> {
  claim result == @followed_by(household)

  var changed = copy household
  changed[@appliance].hours = household[@appliance].hours.minus(@dropped)
  changed
}

// Returns a cut for each habit, which gives up all of it.
fn whole_habits(household: [Appliance]) -> List<Cut> {
  claim every cut in result { cut.is_possible(household) and cut.dropped == cut.habit }
  claim every cut: Cut {
    if cut.is_possible(household) and cut.dropped == cut.habit { result.has(cut) }
  }

  var cuts = List<Cut>()
  for appliance, item in household {
    for habit in item.hours.spans() { cuts.push(Cut { appliance, habit, dropped: habit }) }
  }

  cuts
}

// Returns the ways to stop a habit earlier, start it later or give it up. What runs around the
// clock, such as a refrigerator, has no start or end to move.
fn ways_to_shorten(whole: Cut) -> List<Cut> {
  claim every cut in result {
    cut.appliance == whole.appliance and cut.habit == whole.habit
  }

  claim if whole.dropped == whole.habit {
    every cut in result { cut.is_well_formed() }
  }

  claim every cut: Cut {
    if cut.is_well_formed() and whole == Cut { ..cut, dropped: cut.habit } { result.has(cut) }
  }

  habit = whole.habit
  var cuts: List<Cut> = [whole]
  if habit.length == 24 { return cuts }
  for length in 1..habit.length {
    invariant every cut: Cut {
      if cut.is_well_formed() and whole == Cut { ..cut, dropped: cut.habit } {
        if cut == whole or cut.dropped.length < length { cuts.has(cut) }
      }
    }

    cuts.push(Cut { ..whole, dropped: Span { start: (habit.end() + 24 - length) % 24, length } })
    cuts.push(Cut { ..whole, dropped: Span { start: habit.start, length } })
  }

  cuts
}

// Extras give way before essentials. Then the fewest hours win, and then the most energy saved.
fn Cut.sacrifice(self, household: [Appliance]) -> (Bool, Int, Int) {
  item = household[@appliance]
  (item.is_essential, @dropped.length, -item.hourly_energy())
}

fn worth_trying(kit: Kit, household: [Appliance], conditions: Conditions) -> List<Cut> {
  claim every cut in result { cut.is_possible(household) }
  claim every cut: Cut {
    if cut.is_cure(kit, household, conditions) { result.has(cut) }
  }

  // Shortening a habit can't be enough unless giving it up is.
  promising =
    whole_habits(household).filter(cut => trial.carries(kit, cut.applied_to(household), conditions))
  prove every cut: Cut {
    if cut.is_cure(kit, household, conditions) { promising.has(Cut { ..cut, dropped: cut.habit }) }
  } by {
    giving_up_is_enough(cut, kit, household, conditions)
  }

  promising.flat_map(ways_to_shorten)
}

// Returns the smallest change to one habit that keeps the power on, if there is one.
pub fn smallest_cure(kit: Kit, household: [Appliance], conditions: Conditions) -> Cut? {
  claim if result is some(cut) { cut.is_cure(kit, household, conditions) }
  claim every other: Cut {
    if other.is_cure(kit, household, conditions) {
      result is some(cut) and not other.is_gentler(cut, household)
    }
  }

  for cut in worth_trying(kit, household, conditions).sorted_by(cut => cut.sacrifice(household)) {
    if trial.carries(kit, cut.applied_to(household), conditions) { return cut }
  }

  none
}

// What a household can give up to keep the power on. `one_extra` has a position in the household.
pub type Remedy = one_habit(Cut) | one_extra(Size) | all_extras

// The household as it would be after the remedy.
pub spec fn Remedy.followed_by(self, household: [Appliance]) -> [Appliance] {
  match self {
    :one_habit(cut) => cut.followed_by(household)
    :one_extra(index) if index < household.size => household[..index] + household[index + 1..]
    :one_extra(_) => household
    :all_extras => household.filter(item => item.is_essential)
  }
}

pub spec fn Remedy.works(self, kit: Kit, household: [Appliance], conditions: Conditions) -> Bool {
  model.lasts(kit, @followed_by(household), conditions) and match self {
    :one_habit(cut) => cut.is_possible(household)
    :one_extra(index) => index < household.size and not household[index].is_essential
    :all_extras => true
  }
}

pub fn Remedy.applied_to(self, household: [Appliance]) -> List<Appliance> {
  claim result == @followed_by(household)

  match self {
    :one_habit(cut) => cut.applied_to(household)
    :one_extra(index) => household[..index] + household[index + 1..]
    :all_extras => essentials(household)
  }
}

// Returns the extra that it would be enough to go without. The fewest hours win, then the most
// energy saved, and then the first.
fn least_missed_extra(kit: Kit, household: [Appliance], conditions: Conditions) -> Size? {
  claim if result is some(index) { Remedy.one_extra(index).works(kit, household, conditions) }
  claim every other: Size {
    if Remedy.one_extra(other).works(kit, household, conditions) { result is not none }
  }

  var enough = List<Size>()
  for index, item in household {
    invariant every other in 0..index {
      if Remedy.one_extra(other).works(kit, household, conditions) { enough.size > 0 }
    }

    if item.is_essential { continue }
    rest = Remedy.one_extra(index).applied_to(household)
    if trial.carries(kit, rest, conditions) { enough.push(index) }
  }

  enough.min_by(index => (household[index].hours.count(), -household[index].daily_energy(), index))
}

pub fn gentlest_remedy(kit: Kit, household: [Appliance], conditions: Conditions) -> Remedy? {
  claim if result is some(remedy) { remedy.works(kit, household, conditions) }
  claim every other: Remedy {
    if other.works(kit, household, conditions) { result is not none }
  } by {
    if other is :one_extra(index) { all_extras_are_enough(index, kit, household, conditions) }
  }

  // An essential is cut only if giving up the extras wouldn't do.
  claim if result is some(:one_habit(cut)) and household[cut.appliance].is_essential {
    not Remedy.all_extras.works(kit, household, conditions)
  }

  // An extra goes only if no change to an extra's habit would do, and all go only if no one would.
  claim every cut: Cut {
    if cut.is_cure(kit, household, conditions) and not household[cut.appliance].is_essential {
      result is some(:one_habit(_))
    }
  }

  claim every index: Size {
    if Remedy.one_extra(index).works(kit, household, conditions) { result is not some(:all_extras) }
  }

  cure = smallest_cure(kit, household, conditions)
  if not trial.carries(kit, essentials(household), conditions) { return :one_habit(try cure) }
  if cure is some(cut) and not household[cut.appliance].is_essential { return :one_habit(cut) }
  :one_extra(least_missed_extra(kit, household, conditions) else return :all_extras)
}

// Returns the habit whose loss leaves the fewest hours without power, unless none of them helps.
pub fn greatest_help(kit: Kit, household: [Appliance], conditions: Conditions) -> Cut? {
  spec hours_out = model.hours_out(kit, household, conditions)
  claim if result is some(cut) {
    cut.is_possible(household)
      and cut.dropped == cut.habit
      and model.hours_out(kit, cut.followed_by(household), conditions) < hours_out
  }

  claim every other: Cut {
    remaining = model.hours_out(kit, other.followed_by(household), conditions)
    if other.is_possible(household) and other.dropped == other.habit and remaining < hours_out {
      result is some(cut)
        and model.hours_out(kit, cut.followed_by(household), conditions) <= remaining
    }
  }

  best = try whole_habits(household).min_by(cut => {
    (trial.hours_out(kit, cut.applied_to(household), conditions), cut.sacrifice(household))
  })

  remaining = trial.hours_out(kit, best.applied_to(household), conditions)
  if remaining < trial.hours_out(kit, household, conditions) { best } else { none }
}

proof fn giving_up_is_enough(cut: Cut, kit: Kit, household: [Appliance], conditions: Conditions) {
  require cut.is_cure(kit, household, conditions)
  claim Cut { ..cut, dropped: cut.habit }.is_cure(kit, household, conditions)

  whole = Cut { ..cut, dropped: cut.habit }
  prove every hour: Hour {
    if cut.dropped.has(hour) { cut.habit.has(hour) }
  }

  prove model.asks_no_more(whole.followed_by(household), cut.followed_by(household))
  model.less_use_lasts(kit, whole.followed_by(household), cut.followed_by(household), conditions)
}

proof fn all_extras_are_enough(
  index: Size,
  kit: Kit,
  household: [Appliance],
  conditions: Conditions,
) {
  require Remedy.one_extra(index).works(kit, household, conditions)
  claim Remedy.all_extras.works(kit, household, conditions)

  rest = Remedy.one_extra(index).followed_by(household)
  needs = rest.filter(item => item.is_essential)
  prove needs == household.filter(item => item.is_essential)
  model.less_use_lasts(kit, needs, rest, conditions)
}
