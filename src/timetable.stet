// Shares out what a kit can supply, an hour at a time, when it can't carry the hours as entered.
//
// A timetable is a copy of the household, in the same order, with the hours that each was given.
part timetable_rules

import ./appliances { Appliance, Load, is_load_of, load_of }
import ./endurance
import ./hours { Hour, Hours, Span }
import ./kits { Kit }
import ./model
import ./trial { Conditions }
import ./weather { Day }

const noon = 12

// A kit that runs the essentials for all their hours, if they keep to its timetable.
pub data Saver { kit: Kit, timetable: List<Appliance> }

// What a timetable is drawn up for.
data Setting { kit: read Kit, household: [Appliance], conditions: read Conditions, weather: [Day] }

// A timetable that's being drawn up, and its load. `untried` has what each appliance has yet to
// try, with the next one last. It's empty once that appliance has stopped.
type Sharing { given: List<Appliance>, load: Load, untried: List<List<Span>> }

pub fn draw_up(
  kit: Kit,
  household: [Appliance],
  conditions: Conditions,
  weather: [Day],
) -> List<Appliance> {
  claim is_fair(result, kit, household, conditions, weather)

  setting = Setting { kit, household, conditions, weather }
  var sharing = Sharing.new(household, conditions)
  sharing.share_out(setting, is_essential: true, ends_at_loss: false)
  spec essentials_only = sharing.given
  sharing.share_out(setting, is_essential: false, ends_at_loss: false)
  prove without_extras(sharing.given) == essentials_only
  sharing.given
}

// Returns the cheapest kit whose timetable takes no hour from `needs`, which are the essentials.
// The earlier one wins a tie.
pub fn cheapest_in_full(
  kits: [Kit],
  needs: [Appliance],
  conditions: Conditions,
  weather: [Day],
) -> Saver? {
  claim if result is some(saver) {
    kits.has(saver.kit) and saver.is_true(needs, conditions, weather)
  }

  empty = Sharing.new(needs, conditions)
  for kit in kits.sorted_by(kit => kit.price) {
    var sharing = copy empty
    setting = Setting { kit, household: needs, conditions, weather }
    sharing.share_out(setting, is_essential: true, ends_at_loss: true)
    if sharing.has_all_hours(needs) { return Saver { kit, timetable: sharing.given } }
  }

  none
}

fn Sharing.new(household: [Appliance], conditions: Conditions) -> Sharing {
  claim result.is_in_order(household)
  claim every index, entered in household {
    result.given[index].hours == Hours.new() and every span: Span {
      if entered.hours.count() > 0 and may_take(entered, span) { result.untried[index].has(span) }
    }
  }

  sunlight = sunlight_by_hour(conditions)
  given = household.map(item => Appliance { ..item, hours: Hours.new() })
  Sharing {
    load: load_of(given),
    given,
    untried: household.map(item => hours_to_try(item, sunlight).reversed()),
  }
}

// Sums each hour's sunlight on the roof over the test days.
fn sunlight_by_hour(conditions: Conditions) -> List<Int> {
  List.filled_by(24, hour => {
    if conditions.shade.has(hour) { 0 } else { conditions.days.sum(day => Int(day.sunlight[hour])) }
  })
}

// Returns what the appliance tries, in order. Each is one hour, or else the whole day.
fn hours_to_try(item: Appliance, sunlight: [Int]) -> List<Span> {
  claim every span in result { item.hours.count() > 0 and may_take(item, span) }
  claim every span: Span {
    if item.hours.count() > 0 and may_take(item, span) { result.has(span) }
  }

  if not item.is_used() { return [] }
  if item.hours.count() == 24 { return [Span { start: 0, length: 24 }] }

  var spans = List<Span>()
  for hour in 0..24 {
    if item.hours.has(hour) or item.could_move_to.has(hour) {
      spans.push(Span { start: hour, length: 1 })
    }
  }

  spans.sorted_by(span => rank(item, span.start, sunlight))
}

// What could move tries the sunniest hours first. Then its own hours win, and then the first from
// noon.
fn rank(item: Appliance, hour: Hour, sunlight: [Int]) -> (Int, Bool, Int) {
  sun = if item.could_move_to.count() > 0 { sunlight[hour] } else { 0 }
  (-sun, not item.hours.has(hour), (hour + 24 - noon) % 24)
}

fn Sharing.is_short(self, index: Size, household: [Appliance]) -> Bool {
  @given[index].hours.count() < household[index].hours.count()
}

fn Sharing.has_all_hours(self, household: [Appliance]) -> Bool {
  claim result == every index in 0..household.size { not @is_short(index, household) }

  for index in 0..household.size {
    if @is_short(index, household) { return false }
  }

  true
}

fn Sharing.have_stopped(self, household: [Appliance], is_essential: Bool) -> Bool {
  for index, item in household {
    if item.is_essential == is_essential and not @untried[index].is_empty() { return false }
  }

  true
}

// Lets the essentials, or else the extras, take turns until they've all stopped. With
// `ends_at_loss`, it may give up once one of them has stopped short.
fn Sharing.share_out(edit self, setting: Setting, is_essential: Bool, ends_at_loss: Bool) {
  proved require @has_reasons(setting)
  claim @has_reasons(setting)
  claim @given == old @given or setting.holds_up(@given)
  claim @differs_only_in(old self, setting.household, is_essential)
  claim ends_at_loss or every index, item in setting.household {
    item.is_essential != is_essential or @untried[index].size == 0
  }

  household = setting.household
  while not @have_stopped(household, is_essential) {
    invariant @differs_only_in(old self, household, is_essential)

    // Trials are slow, so try a whole round with just one. If it all fits, each hour in it did.
    hopeful = @after_hasty_round(setting, is_essential)
    if setting.fits(hopeful.load, proof_only(hopeful.given)) {
      self = hopeful
      continue
    }

    for index, item in household {
      invariant @given == old @given or setting.holds_up(@given)

      if item.is_essential != is_essential { continue }
      @take_turn(index, setting, is_hasty: false)
      if ends_at_loss and @untried[index].is_empty() and @is_short(index, household) { return }
    }
  }
}

fn Sharing.after_hasty_round(self, setting: Setting, is_essential: Bool) -> Sharing {
  proved require @has_reasons(setting)
  claim result.has_reasons(setting)
  claim result.differs_only_in(self, setting.household, is_essential)

  var after = copy self
  for index, item in setting.household {
    if item.is_essential == is_essential { after.take_turn(index, setting, is_hasty: true) }
  }

  after
}

// Gives the appliance its next hour that fits, or with `is_hasty`, its next that isn't an overload.
// One that doesn't fit now never will, since the load only grows.
fn Sharing.take_turn(edit self, index: Size, setting: Setting, is_hasty: Bool) {
  proved require index < setting.household.size, @has_reasons(setting)
  claim @has_reasons(setting)
  claim is_hasty or @given == old @given or setting.holds_up(@given)
  claim @differs_only_in(old self, setting.household, setting.household[index].is_essential)

  while @untried[index].pop() is some(span) {
    invariant @has_reasons(setting)

    load = @given[index].widen_load(@load, span)
    prove is_load_of(load, widened(@given, index, span))
    if not trial.is_within_output(setting.kit, load) {
      proof overload_never_fits(setting, widened(@given, index, span), load)
      continue
    }

    if not is_hasty and not setting.fits(load, proof_only(widened(@given, index, span))) {
      continue
    }

    proof refusals_stand(setting, @given, index, span)
    @given[index].hours = @given[index].hours.plus(span)
    @load = load
    if not @is_short(index, setting.household) { @untried[index].clear() }
    return
  }
}

// Whether the kit passes the test days, and wouldn't get the quote's warning.
fn Setting.fits(self, load: Load, given: ProofOnly<List<Appliance>>) -> Bool {
  proved require is_load_of(load, given)
  claim result == @holds_up(given)

  trial.carries_load(@kit, load, @conditions, given)
    and endurance.drain_of_load(@kit, load, @weather, @conditions.shade, given) is none
}
