// Says in plain words how a trial went, for the agent's screen and the customer's quote alike.
import ./appliances { Appliance, demand_at, in_whole_units }
import ./endurance
import ./habits { Cut, Remedy }
import ./hours { Hour, Hours, Span, clock, hour_after_dawn }
import ./kits { Kit }
import ./model
import ./namesakes { Namesakes }
import ./trial { Conditions, Outage }
import ./weather { Day }

pub const caution = "That lasts through the test days, but not for good."

// Says whether the lights stay on. If they don't, it says when, why and what would help.
// `weather` is the whole table, by which it judges whether a promise holds after the test days.
// `household` may be only a part of the home, so pass the `namesakes` of all of it. Then the advice
// can't be taken to mean an appliance that was left out.
pub fn of_trial(
  kit: Kit,
  household: [Appliance],
  conditions: Conditions,
  weather: [Day],
  namesakes: Namesakes,
) -> Text {
  // The lights are said to stay on only if they do, and a change is advised only if it works.
  claim before reserve(told, load, tested) {
    told == kit
      and load == household
      and tested == conditions
      and model.lasts(kit, household, conditions)
  }

  claim before change(cut) { cut.is_cure(kit, household, conditions) }
  claim before instruction(remedy, load, _) {
    load == household and remedy.works(kit, household, conditions)
  }

  // No essential's habit is ever blamed when giving up extras would do.
  claim before habit(cut, load, _) {
    if model.lasts(kit, household.filter(item => item.is_essential), conditions) {
      load.get(cut.appliance) is some(item) and not item.is_essential
    }
  }

  // An account that ends in a promise has the caution, unless the promise holds for good.
  spec unshaded = Conditions { ..conditions, shade: Hours.new() }
  claim if model.lasts(kit, household, conditions) {
    model.can_keep_up(kit, household, weather, conditions.shade) or result.ends_with(caution)
  } else if model.lasts(kit, household, unshaded) {
    model.can_keep_up(kit, household, weather, unshaded.shade) or result.ends_with(caution)
  }

  outage = trial.first_outage(kit, household, conditions) else {
    words = reserve(kit, household, conditions)
    return promise(words, kit, household, weather, conditions.shade)
  }

  var text = "The lights go out {when(outage, conditions)}, {why(outage, kit, household)}. "
  text.add(advice(kit, household, conditions, weather, namesakes))
  if trial.carries(kit, household, Conditions { ..conditions, shade: Hours.new() }) {
    remark = " Moving the panel out of the shade would be enough by itself."
    text.add(promise(remark, kit, household, weather, Hours.new()))
  }

  text
}

// Adds the caution to words that say that the kit runs this load in this shade, if they need it.
fn promise(words: Str, kit: Kit, load: [Appliance], weather: [Day], shade: Hours) -> Text {
  claim if model.can_keep_up(kit, load, weather, shade) {
    result == words
  } else {
    result.starts_with(words) and result.ends_with(caution)
  }

  if endurance.can_keep_up(kit, load, weather, shade) { words } else { "{words} {caution}" }
}

// This has no caution, so it's for a caller that gives a warning of its own.
pub fn reserve(kit: Kit, household: [Appliance], conditions: Conditions) -> Text {
  proved require model.lasts(kit, household, conditions)

  lowest = trial.run(kit, household, conditions).map(reading => reading.charge).min()
    else panic("there's at least one test day")
  "The lights stay on, and the battery never falls below {lowest * 100 / trial.capacity(kit)}%."
}

fn when(outage: Outage, conditions: Conditions) -> Text {
  hour = hour_after_dawn(outage.elapsed)
  index = outage.elapsed / 24
  day = "day {index + 1} ({conditions.days[index].name})"

  // An overload trips the kit at once, but a battery runs down partway through an hour.
  time = match outage.cause {
    :overload => "at {clock(hour)}"
    :flat_battery => "between {clock(hour)} and {clock((hour + 1) % 24)}"
  }

  if hour < hours.dawn { "{time} in the night after {day}" } else { "{time} on {day}" }
}

fn why(outage: Outage, kit: Kit, household: [Appliance]) -> Text {
  match outage.cause {
    :flat_battery => "when the battery runs flat"
    :overload => {
      needed = in_whole_units(demand_at(household, hour_after_dawn(outage.elapsed)).power)
      "when {needed} W is needed at once and the kit gives only {kit.output_watts.with_commas()} W"
    }
  }
}

fn advice(
  kit: Kit,
  household: [Appliance],
  conditions: Conditions,
  weather: [Day],
  namesakes: Namesakes,
) -> Text {
  claim every instruction(remedy, _, _) returned _ {
    model.can_keep_up(kit, remedy.followed_by(household), weather, conditions.shade)
      or result.ends_with(caution)
  }

  if habits.gentlest_remedy(kit, household, conditions) is some(remedy) {
    words = "{instruction(remedy, household, namesakes)} and the lights stay on."
    return promise(words, kit, remedy.applied_to(household), weather, conditions.shade)
  }

  cut = habits.greatest_help(kit, household, conditions)
    else return "No one change of habit is enough."
  before = trial.hours_out(kit, household, conditions)
  after = trial.hours_out(kit, cut.applied_to(household), conditions)
  "No one change of habit is enough. Going without {habit(cut, household, namesakes)} helps most: "
    + "the hours with a power cut fall from {before} to {after}."
}

fn instruction(remedy: Remedy, household: [Appliance], namesakes: Namesakes) -> Text {
  proved require if remedy is :one_habit(cut) { cut.is_well_formed() }

  match remedy {
    :one_habit(cut) =>
      "The habit that makes the difference is {habit(cut, household, namesakes)}. {change(cut)}"
    :one_extra(index) => "Go without the {extra_title(household[index], namesakes)} altogether"
    :all_extras => "Go without the extras"
  }
}

fn habit(cut: Cut, household: [Appliance], namesakes: Namesakes) -> Text {
  item = household[cut.appliance]
  rivals = namesakes.rivals_of(item).filter(other => other.hours.spans().has(cut.habit))
  title = title_with(item, distinct_draw(item, rivals))
  if cut.habit.length == 24 { return "the always-on {title}" }
  "the {title} from {clock(cut.habit.start)} to {clock(cut.habit.end())}"
}

// No habit is named with this, so a namesake that draws the same has to be ruled out too.
fn extra_title(item: Appliance, namesakes: Namesakes) -> Text {
  rivals = namesakes.rivals_of(item)
  var details = distinct_draw(item, rivals)
  alike = rivals.filter(other => distinct_draw(item, [other]).is_empty())
  if alike.any(other => other.hours != item.hours) { details.push(item.hours.in_words()) }
  if alike.any(other => other.hours == item.hours and other.is_essential) { details.push("extra") }
  title_with(item, details)
}

// Says as much of what the appliance draws as sets it apart from its rivals.
fn distinct_draw(item: Appliance, rivals: [Appliance]) -> List<Text> {
  if rivals.any(other => other.running_percent != item.running_percent) {
    [item.rating_text(), item.running_text()]
  } else if rivals.any(other => other.rating_text() != item.rating_text()) {
    [item.rating_text()]
  } else {
    []
  }
}

fn title_with(item: Appliance, details: [Text]) -> Text {
  if details.is_empty() { item.title() } else { "{item.name} ({details.join(", ")})" }
}

// Whoever follows these words to the letter gives up exactly the hours that were tested.
spec fn is_instruction_for(words: Str, cut: Cut) -> Bool {
  if words == "Go without it" { return cut.dropped == cut.habit }
  any time: Hour {
    cut.habit.has(time)
      and time != cut.habit.start
      and ((words == "Wait until {clock(time)} to switch it on each day,"
          and cut.dropped == Span.between(cut.habit.start, time))
        or (words == "Switch it off at {clock(time)} each day,"
          and cut.dropped == Span.between(time, cut.habit.end())))
  }
}

fn change(cut: Cut) -> Text {
  proved require cut.is_well_formed()
  claim is_instruction_for(result, cut)

  if cut.dropped == cut.habit {
    "Go without it"
  } else if cut.dropped.start == cut.habit.start {
    "Wait until {clock(cut.dropped.end())} to switch it on each day,"
  } else {
    "Switch it off at {clock(cut.dropped.start)} each day,"
  }
}
