// Says in plain words how a trial went, for the agent's screen and the customer's quote alike.
import unicode
import ./appliances { Appliance, demand_at, in_whole_units }
import ./habits { Cut }
import ./hours { Hour, Hours, Span, clock, hour_after_dawn }
import ./kits { Kit }
import ./model
import ./trial { Conditions, Outage }
import ./verdict
import ./weather { Day }

pub const caution = "That lasts through the test days, but not for good."

// Says whether the lights stay on. If they don't, it says when, why and what would help.
// `weather` is the whole table, by which it judges whether a promise holds after the test days.
// If only a part of the home is on trial, pass all of it as `home`, so that the advice can't be
// taken to mean an appliance that was left out.
pub fn of_trial(
  kit: Kit,
  household: [Appliance],
  conditions: Conditions,
  weather: [Day],
  home: [Appliance] = [],
) -> Text {
  // The lights are said to stay on only if they do, and a change is advised only if it works.
  claim before reserve(told, load, tested) {
    told == kit
      and load == household
      and tested == conditions
      and model.lasts(kit, household, conditions)
  }

  claim before change(cut) { cut.is_cure(kit, household, conditions) }

  // No essential's habit is ever blamed when giving up extras would do.
  claim before habit(cut, load, _) {
    if model.lasts(kit, household.filter(item => item.is_essential), conditions) {
      load.get(cut.appliance) is some(item) and not item.is_essential
    }
  }

  // An account that ends in a promise has the caution, unless the promise holds for good.
  spec unshaded = Conditions { ..conditions, shade: Hours.new() }
  claim if model.lasts(kit, household, conditions) {
    model.can_keep_up(kit, household, weather, conditions.shade) or result.ends_with(caution)
  } else if model.lasts(kit, household, unshaded) {
    model.can_keep_up(kit, household, weather, unshaded.shade) or result.ends_with(caution)
  }

  outage = trial.first_outage(kit, household, conditions) else {
    words = reserve(kit, household, conditions)
    return promise(words, kit, household, weather, conditions.shade)
  }

  var text = "The lights go out {when(outage, conditions)}, {why(outage, kit, household)}. "
  text.add(advice(kit, household, conditions, weather, home))
  if trial.carries(kit, household, Conditions { ..conditions, shade: Hours.new() }) {
    remark = " Moving the panel out of the shade would be enough by itself."
    text.add(promise(remark, kit, household, weather, Hours.new()))
  }

  text
}

// Adds the caution to words that say that the kit runs this load in this shade, if they need it.
fn promise(words: Str, kit: Kit, load: [Appliance], weather: [Day], shade: Hours) -> Text {
  claim if model.can_keep_up(kit, load, weather, shade) {
    result == words
  } else {
    result.starts_with(words) and result.ends_with(caution)
  }

  if verdict.keeps_up(kit, load, weather, shade) { words } else { "{words} {caution}" }
}

// This has no caution, so it's for a caller that gives a warning of its own.
pub fn reserve(kit: Kit, household: [Appliance], conditions: Conditions) -> Text {
  proved require model.lasts(kit, household, conditions)

  lowest = trial.run(kit, household, conditions).map(reading => reading.charge).min()
    else panic("there's at least one test day")
  "The lights stay on, and the battery never falls below {lowest * 100 / trial.capacity(kit)}%."
}

fn when(outage: Outage, conditions: Conditions) -> Text {
  hour = hour_after_dawn(outage.elapsed)
  index = outage.elapsed / 24
  day = "day {index + 1} ({conditions.days[index].name})"

  // An overload trips the kit at once, but a battery runs down partway through an hour.
  time = match outage.cause {
    :overload => "at {clock(hour)}"
    :flat_battery => "between {clock(hour)} and {clock((hour + 1) % 24)}"
  }

  if hour < hours.dawn { "{time} in the night after {day}" } else { "{time} on {day}" }
}

fn why(outage: Outage, kit: Kit, household: [Appliance]) -> Text {
  match outage.cause {
    :flat_battery => "when the battery runs flat"
    :overload => {
      needed = in_whole_units(demand_at(household, hour_after_dawn(outage.elapsed)).power)
      "when {needed} W is needed at once and the kit gives only {kit.output_watts.with_commas()} W"
    }
  }
}

fn advice(
  kit: Kit,
  household: [Appliance],
  conditions: Conditions,
  weather: [Day],
  home: [Appliance],
) -> Text {
  claim every change(cut) returned _ {
    model.can_keep_up(kit, cut.followed_by(household), weather, conditions.shade)
      or result.ends_with(caution)
  }

  if habits.smallest_cure(kit, household, conditions) is some(cut) {
    words = "The habit that makes the difference is {habit(cut, household, home)}. {change(cut)} and the lights stay on."
    return promise(words, kit, cut.applied_to(household), weather, conditions.shade)
  }

  cut = habits.greatest_help(kit, household, conditions)
    else return "No one change of habit is enough."
  before = trial.hours_out(kit, household, conditions)
  after = trial.hours_out(kit, cut.applied_to(household), conditions)
  "No one change of habit is enough. Going without {habit(cut, household, home)} helps most: "
    + "the hours with a power cut fall from {before} to {after}."
}

fn habit(cut: Cut, household: [Appliance], home: [Appliance]) -> Text {
  title = distinct_title(household[cut.appliance], cut.habit, household + home)
  if cut.habit.length == 24 { return "the always-on {title}" }
  "the {title} from {clock(cut.habit.start)} to {clock(cut.habit.end())}"
}

// Two rows may have the same name and hours, as every lamp starts out as "Lamp". The advice
// wouldn't work on the wrong one, so they're told apart by what they draw.
fn distinct_title(item: Appliance, stretch: Span, others: [Appliance]) -> Text {
  key = unicode.name_key(item.name)
  namesakes = others.filter(other => {
    other.hours.spans().has(stretch) and unicode.name_key(other.name) == key
  })

  if namesakes.any(other => other.running_percent != item.running_percent) {
    "{item.name} ({item.rating_text()}, {item.running_text()})"
  } else if namesakes.any(other => other.rating_text() != item.rating_text()) {
    "{item.name} ({item.rating_text()})"
  } else {
    item.title()
  }
}

// Whoever follows these words to the letter gives up exactly the hours that were tested.
spec fn is_instruction_for(words: Str, cut: Cut) -> Bool {
  if words == "Go without it" { return cut.dropped == cut.habit }
  any time: Hour {
    cut.habit.has(time)
      and time != cut.habit.start
      and ((words == "Wait until {clock(time)} to switch it on each day,"
          and cut.dropped == Span.between(cut.habit.start, time))
        or (words == "Switch it off at {clock(time)} each day,"
          and cut.dropped == Span.between(time, cut.habit.end())))
  }
}

fn change(cut: Cut) -> Text {
  proved require cut.is_well_formed()
  claim is_instruction_for(result, cut)

  if cut.dropped == cut.habit {
    "Go without it"
  } else if cut.dropped.start == cut.habit.start {
    "Wait until {clock(cut.dropped.end())} to switch it on each day,"
  } else {
    "Switch it off at {clock(cut.dropped.start)} each day,"
  }
}
