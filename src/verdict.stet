// What a quote says, apart from its wording.
part verdict_rules

import ./appliances { Appliance, essentials }
import ./endurance { Drain, drain_of, is_drain }
import ./kits { Kit }
import ./model
import ./supplied { Supplied }
import ./timetable { Saver }
import ./trial { Conditions }
import ./visit { Choice }
import ./weather { Day }

pub type Verdict =
  | incomplete  // Nothing is essential, or an essential has no hours.
  | unlisted_choice
  | refusal(Refusal)
  | offer(Offer)
  | rationing(Rationing)
  | too_small(Kit, recommended: Alternative?)  // The chosen kit gives no essential an hour.

pub data Refusal { needs: List<Appliance>, closest: Kit, saver: Saver? }

// The quote and its message list both as they are. `runs` starts with the essentials.
pub data Plan { runs: List<Appliance>, left_out: List<Appliance> }

// The cheapest kit that runs the whole household, or else the cheapest that runs its essentials.
pub data Alternative { kit: Kit, drain: Drain? }

// Why a kit is offered. It's `cheapest` if it's the recommended one, even if it was chosen too.
pub type Grounds = cheapest(Saver?) | chosen(recommended: Alternative?)

pub data Offer { kit: Kit, grounds: Grounds, plan: Plan, drain: Drain?, upgrade: Alternative? }

// The chosen kit can't carry the essentials as entered, so it's offered with a timetable.
pub data Rationing {
  kit: Kit,
  recommended: Alternative?,
  timetable: List<Appliance>,
  upgrade: Alternative?,
}

pub fn reach(
  supplied: Supplied,
  household: [Appliance],
  conditions: Conditions,
  choice: Choice,
) -> Verdict {
  claim result.is_true(supplied, household, conditions, choice)

  kits = supplied.kits
  match (trial.recommend(kits, household, conditions), choice) {
    (_, :unlisted(_)) => :unlisted_choice
    (:nothing_essential | :missing_hours(_), _) => :incomplete
    (recommendation, :kit(index)) if recommendation != :kit(index) =>
      for_chosen(kits[index], supplied, household, conditions, proof_only(choice))
    (:no_kit, _) => {
      needs = essentials(household)
      closest = kits.min_by(kit => (trial.hours_out(kit, needs, conditions), kit.price))
        else panic("a table has at least one row")
      :refusal(Refusal {
        needs,
        closest,
        saver: saver_among(kits, needs, conditions, supplied.weather),
      })
    }
    (:kit(index), _) => {
      cheaper = kits.filter(kit => kit.price < kits[index].price)
      saver = saver_among(cheaper, essentials(household), conditions, supplied.weather)
      :offer(offer_of(kits[index], :cheapest(saver), supplied, household, conditions))
    }
  }
}

// None of these kits carries the essentials as entered, so one can only do if something moves.
fn saver_among(kits: [Kit], needs: [Appliance], conditions: Conditions, weather: [Day]) -> Saver? {
  if not needs.any(item => item.could_move_to.count() > 0) { return none }
  timetable.cheapest_in_full(kits, needs, conditions, weather)
}

// The verdict on a kit that the customer has chosen, and that isn't the recommended one.
fn for_chosen(
  kit: Kit,
  supplied: Supplied,
  household: [Appliance],
  conditions: Conditions,
  choice: ProofOnly<Choice>,
) -> Verdict {
  proved require choice is :kit(index)
    and supplied.kits.get(index) == kit
    and trial.is_ready_to_test(household)
    and not trial.is_right_recommendation(:kit(index), supplied.kits, household, conditions)
  claim result.is_true(supplied, household, conditions, choice)

  needs = essentials(household)
  recommended = alternative_for(supplied, needs, conditions)
  if trial.carries(kit, needs, conditions) {
    return :offer(offer_of(kit, :chosen(recommended), supplied, household, conditions))
  }

  given = timetable.draw_up(kit, household, conditions, supplied.weather)
  if not given.any(item => item.is_essential and item.is_used()) {
    proof timetable.none_given_means_none_fits(given, kit, household, conditions, supplied.weather)
    return :too_small(kit, recommended)
  }

  upgrade = alternative_for(supplied, household, conditions)
  :rationing(Rationing { kit, recommended, timetable: given, upgrade })
}

fn offer_of(
  kit: Kit,
  take grounds: Grounds,
  supplied: Supplied,
  household: [Appliance],
  conditions: Conditions,
) -> Offer {
  proved require model.lasts(kit, household.filter(item => item.is_essential), conditions)

  plan = plan_for(kit, household, conditions)
  Offer {
    kit,
    grounds,
    drain: drain_of(kit, plan.runs, supplied.weather, conditions.shade),
    upgrade: alternative_for(supplied, household, conditions),
    plan,
  }
}

// Starts from the essentials, and adds each extra in turn if the kit can run it as well.
fn plan_for(kit: Kit, household: [Appliance], conditions: Conditions) -> Plan {
  proved require model.lasts(kit, household.filter(item => item.is_essential), conditions)
  claim result.is_true(kit, household, conditions)

  var plan = Plan { runs: essentials(household), left_out: [] }
  for at, item in household {
    invariant model.lasts(kit, plan.runs, conditions)
    invariant plan.runs.filter(item => item.is_essential)
      == household.filter(item => item.is_essential)
    invariant is_permutation(
      plan.runs + plan.left_out,
      household.filter(item => item.is_essential)
        + household[..at].filter(item => not item.is_essential),
    )
    invariant every other in plan.left_out { not model.lasts(kit, plan.runs + [other], conditions) }

    if item.is_essential { continue }
    wider = plan.runs + [item]
    prove every other in plan.left_out { not model.lasts(kit, wider + [other], conditions) } by {
      more_use_fails(kit, plan.runs, item, other, conditions)
    }

    if trial.carries(kit, wider, conditions) { plan.runs = wider } else { plan.left_out.push(item) }
  }

  plan
}

fn alternative_for(
  supplied: Supplied,
  household: [Appliance],
  conditions: Conditions,
) -> Alternative? {
  claim is_alternative(result, supplied, household, conditions)

  kit = supplied.kits[try trial.cheapest(supplied.kits, household, conditions)]
  Alternative { kit, drain: drain_of(kit, household, supplied.weather, conditions.shade) }
}
