// What the claims about a verdict mean, and why they hold. None of it is built into the program.
part of verdict

pub spec fn Verdict.is_true(
  self,
  supplied: Supplied,
  household: [Appliance],
  conditions: Conditions,
  choice: Choice,
) -> Bool {
  match self {
    :incomplete => not trial.is_ready_to_test(household)
    :unlisted_choice => choice is :unlisted(_)
    :refusal(refusal) => choice is :undecided and refusal.is_true(supplied, household, conditions)
    :offer(offer) => offer.is_true(supplied, household, conditions, choice)
    :rationing(rationing) => rationing.is_true(supplied, household, conditions, choice)
    :too_small(kit, recommended) => {
      needs = household.filter(item => item.is_essential)
      is_other_choice(kit, recommended, supplied, household, conditions, choice)
        and not model.lasts(kit, needs, conditions)
        and timetable.fits_no_essential(kit, household, conditions, supplied.weather)
    }
  }
}

pub spec fn Verdict.offered(self) -> Kit? {
  match self {
    :offer(offer) => offer.kit
    :rationing(rationing) => rationing.kit
    :incomplete | :unlisted_choice | :refusal(_) | :too_small(_, _) => none
  }
}

// The customer has chosen this kit, and it's `recommended` that's recommended instead.
spec fn is_other_choice(
  kit: Kit,
  recommended: Alternative?,
  supplied: Supplied,
  household: [Appliance],
  conditions: Conditions,
  choice: Choice,
) -> Bool {
  :kit(index) = choice else return false
  supplied.kits.get(index) == kit
    and trial.is_ready_to_test(household)
    and not trial.is_right_recommendation(:kit(index), supplied.kits, household, conditions)
    and is_alternative(
      recommended,
      supplied,
      household.filter(item => item.is_essential),
      conditions,
    )
}

pub spec fn Rationing.is_true(
  self,
  supplied: Supplied,
  household: [Appliance],
  conditions: Conditions,
  choice: Choice,
) -> Bool {
  is_other_choice(@kit, @recommended, supplied, household, conditions, choice)
    and not model.lasts(@kit, household.filter(item => item.is_essential), conditions)
    and timetable.is_fair(@timetable, @kit, household, conditions, supplied.weather)
    and (any item in @timetable { item.is_essential and item.hours.count() > 0 })
    and is_alternative(@upgrade, supplied, household, conditions)
}

spec fn is_saver(
  saver: Saver?,
  supplied: Supplied,
  household: [Appliance],
  conditions: Conditions,
) -> Bool {
  found = saver else return true
  supplied.kits.has(found.kit)
    and found.is_true(household.filter(item => item.is_essential), conditions, supplied.weather)
}

// No kit will do, the list is of the essentials alone, and no kit comes closer or as close for
// less.
pub spec fn Refusal.is_true(
  self,
  supplied: Supplied,
  household: [Appliance],
  conditions: Conditions,
) -> Bool {
  kits = supplied.kits
  fewest = model.hours_out(@closest, @needs, conditions)
  trial.is_right_recommendation(:no_kit, kits, household, conditions)
    and @needs == household.filter(item => item.is_essential)
    and kits.has(@closest)
    and is_saver(@saver, supplied, household, conditions)
    and every kit in kits {
      hours_out = model.hours_out(kit, @needs, conditions)
      fewest < hours_out or (fewest == hours_out and @closest.price <= kit.price)
    }
}

// Every appliance is on one list or the other. The kit runs all of the first together, which has
// every essential, and it can't run any one of the second as well.
pub spec fn Plan.is_true(self, kit: Kit, household: [Appliance], conditions: Conditions) -> Bool {
  is_permutation(@runs + @left_out, household)
    and model.lasts(kit, @runs, conditions)
    and @runs.filter(item => item.is_essential) == household.filter(item => item.is_essential)
    and every item in @left_out { not model.lasts(kit, @runs + [item], conditions) }
}

pub spec fn Offer.is_true(
  self,
  supplied: Supplied,
  household: [Appliance],
  conditions: Conditions,
  choice: Choice,
) -> Bool {
  kits = supplied.kits
  is_right_kit = match @grounds {
    :cheapest(saver) => any index, kit in kits {
      kit == @kit
        and is_saver(saver, supplied, household, conditions)
        and (if saver is some(found) { found.kit.price < kit.price })
        and trial.is_right_recommendation(:kit(index), kits, household, conditions)
        and (choice is :undecided or choice == :kit(index))
    }
    :chosen(recommended) =>
      is_other_choice(@kit, recommended, supplied, household, conditions, choice)
  }

  is_right_kit
    and @plan.is_true(@kit, household, conditions)
    and is_drain(@drain, @kit, @plan.runs, supplied.weather, conditions.shade)
    and is_alternative(@upgrade, supplied, household, conditions)
}

// It's the cheapest kit that runs these appliances, with the right warning, or none if no kit does.
spec fn is_alternative(
  alternative: Alternative?,
  supplied: Supplied,
  to_run: [Appliance],
  conditions: Conditions,
) -> Bool {
  kits = supplied.kits
  found = alternative else return trial.is_cheapest(none, kits, to_run, conditions)
  is_drain(found.drain, found.kit, to_run, supplied.weather, conditions.shade)
    and any index, kit in kits {
      kit == found.kit and trial.is_cheapest(index, kits, to_run, conditions)
    }
}

// An extra that didn't fit still doesn't once another has been added.
proof fn more_use_fails(
  kit: Kit,
  runs: [Appliance],
  added: Appliance,
  extra: Appliance,
  conditions: Conditions,
) {
  require not model.lasts(kit, runs + [extra], conditions)
  claim not model.lasts(kit, runs + [added] + [extra], conditions)

  if model.lasts(kit, runs + [added] + [extra], conditions) {
    model.less_use_lasts(kit, runs + [extra], runs + [added] + [extra], conditions)
  }
}
