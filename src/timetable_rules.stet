// What the claims about a timetable mean, and why they hold. None of it is built into the program.
part of timetable

// A timetable changes nothing but the hours. An appliance gets no more than it had, and only from
// among its own and those that it could move to. What's on all day gets all or none.
pub spec fn is_rescheduled(given: Appliance, entered: Appliance) -> Bool {
  given == Appliance { ..entered, hours: given.hours }
    and given.hours.count() <= entered.hours.count()
    and (entered.hours.count() < 24 or given.hours.count() == 0 or given.hours.count() == 24)
    and every hour: Hour {
      if given.hours.has(hour) { entered.hours.has(hour) or entered.could_move_to.has(hour) }
    }
}

spec fn may_take(entered: Appliance, span: Span) -> Bool {
  if entered.hours.count() == 24 { return span == Span { start: 0, length: 24 } }
  span.length == 1 and (entered.hours.has(span.start) or entered.could_move_to.has(span.start))
}

// The appliance has lost hours, and the span is one that it may take but wasn't given.
spec fn is_withheld(span: Span, given: Appliance, entered: Appliance) -> Bool {
  given.hours.count() < entered.hours.count()
    and may_take(entered, span)
    and not given.hours.has(span.start)
}

// The timetable as it would be if one appliance had the span as well.
spec fn widened(given: [Appliance], index: Int, span: Span) -> [Appliance] {
  item = given.get(index) else return given
  given.with_item_at(index, Appliance { ..item, hours: item.hours.plus(span) })
}

spec fn alone(entered: Appliance, span: Span) -> [Appliance] {
  [Appliance { ..entered, hours: Hours.new().plus(span) }]
}

spec fn without_extras(given: [Appliance]) -> [Appliance] {
  given.map(item => if item.is_essential { item } else { Appliance { ..item, hours: Hours.new() } })
}

// The kit holds up under the timetable, unless that's empty. No hour that's withheld would fit, and
// none that's withheld from an essential would fit even if the extras had none.
pub spec fn is_fair(
  given: [Appliance],
  kit: Kit,
  household: [Appliance],
  conditions: Conditions,
  weather: [Day],
) -> Bool {
  given.size == household.size
    and (every index, entered in household { is_rescheduled(given[index], entered) })
    and (is_empty(given) or model.holds_up(kit, given, conditions, weather))
    and every index, entered in household {
      rivals = if entered.is_essential { without_extras(given) } else { given }
      every span: Span {
        if is_withheld(span, given[index], entered) {
          not model.holds_up(kit, widened(rivals, index, span), conditions, weather)
        }
      }
    }
}

// Not one hour of any essential would fit, even with nothing else on.
pub spec fn fits_no_essential(
  kit: Kit,
  household: [Appliance],
  conditions: Conditions,
  weather: [Day],
) -> Bool {
  every entered in household {
    every span: Span {
      if entered.is_essential and entered.hours.count() > 0 and may_take(entered, span) {
        not model.holds_up(kit, alone(entered, span), conditions, weather)
      }
    }
  }
}

spec fn is_empty(given: [Appliance]) -> Bool {
  every item in given { item.hours.count() == 0 }
}

// The kit holds up under a timetable in which each of the essentials has as many hours as before.
pub spec fn Saver.is_true(
  self,
  needs: [Appliance],
  conditions: Conditions,
  weather: [Day],
) -> Bool {
  @timetable.size == needs.size
    and (every index, entered in needs {
      is_rescheduled(@timetable[index], entered)
        and @timetable[index].hours.count() == entered.hours.count()
    })
    and (is_empty(needs) or model.holds_up(@kit, @timetable, conditions, weather))
}

// The rest of this file is what the proofs need along the way.

spec fn Setting.holds_up(self, given: [Appliance]) -> Bool {
  model.holds_up(@kit, given, @conditions, @weather)
}

// What's yet to be tried may be taken, by an appliance that's still short of hours.
spec fn Sharing.is_in_order(self, household: [Appliance]) -> Bool {
  @given.size == household.size
    and @untried.size == household.size
    and is_load_of(@load, @given)
    and every index, entered in household {
      is_rescheduled(@given[index], entered)
        and (@untried[index].size == 0 or @given[index].hours.count() < entered.hours.count())
        and every span in @untried[index] { may_take(entered, span) }
    }
}

// What's withheld either has yet to be tried, or doesn't fit.
spec fn Sharing.has_reasons(self, setting: Setting) -> Bool {
  @is_in_order(setting.household) and every index, entered in setting.household {
    every span: Span {
      if is_withheld(span, @given[index], entered) and not @untried[index].has(span) {
        not setting.holds_up(widened(@given, index, span))
      }
    }
  }
}

// Only the essentials have changed since `before`, or else only the extras.
spec fn Sharing.differs_only_in(
  self,
  before: Sharing,
  household: [Appliance],
  is_essential: Bool,
) -> Bool {
  every index, item in household {
    item.is_essential == is_essential
      or (@given.get(index) == before.given.get(index)
        and @untried.get(index) == before.untried.get(index))
  }
}

proof fn overload_never_fits(setting: Setting, given: [Appliance], load: Load) {
  require is_load_of(load, given), not trial.is_within_output(setting.kit, load)
  claim not setting.holds_up(given)

  shade = setting.conditions.shade
  prove every day in setting.weather {
    every hour: Hour {
      if model.keeps_up(setting.kit, given, day, shade) {
        model.power_drawn(given, hour) <= setting.kit.output_watts * 1000
      }
    }
  } by {
    model.is_never_overloaded(setting.kit, given, Conditions { days: [day, day], shade }, hour)
  }
}

// What didn't fit still doesn't once another span has been handed out.
proof fn refusals_stand(setting: Setting, given: [Appliance], index: Size, span: Span) {
  require index < given.size
  claim every other in 0..given.size {
    every refused: Span {
      if setting.holds_up(widened(widened(given, index, span), other, refused)) {
        setting.holds_up(widened(given, other, refused))
      }
    }
  } by {
    lighter = widened(given, other, refused)
    heavier = widened(widened(given, index, span), other, refused)
    model.less_use_holds_up(setting.kit, lighter, heavier, setting.conditions, setting.weather)
  }
}

pub proof fn none_given_means_none_fits(
  given: [Appliance],
  kit: Kit,
  household: [Appliance],
  conditions: Conditions,
  weather: [Day],
) {
  require is_fair(given, kit, household, conditions, weather)
  require every item in given { not item.is_essential or item.hours.count() == 0 }
  claim fits_no_essential(kit, household, conditions, weather)

  bare = without_extras(given)
  prove every item in bare {
    every hour: Hour { not item.hours.has(hour) }
  }

  prove every hour: Hour {
    model.power_drawn(bare, hour) == 0 and model.energy_used(bare, hour) == 0
  }

  prove every index, entered in household {
    every span: Span {
      if entered.is_essential and model.holds_up(kit, alone(entered, span), conditions, weather) {
        model.holds_up(kit, widened(bare, index, span), conditions, weather)
      }
    }
  } by {
    model.less_use_holds_up(
      kit,
      widened(bare, index, span),
      alone(entered, span),
      conditions,
      weather,
    )
  }
}
