// Values that several modules' tests share.
import random
import time
import ./appliances { Appliance, Tenths, Watts }
import ./hours { Hour, Hours, Span }
import ./kits { Kit, Rating, Shillings }
import ./trial { Conditions }
import ./weather { Day, Sunlight }

pub const today = time.Date.read("2027-01-07") else panic("that's a date")

pub fn at(ranges: Str) -> Hours { Hours.read(ranges) else panic("those are hours") }

pub fn essential(name: Str, watts: Watts, ranges: Str) -> Appliance {
  Appliance { name, watts, hours: at(ranges), is_essential: true }
}

pub fn extra(name: Str, watts: Watts, ranges: Str) -> Appliance {
  Appliance { name, watts, hours: at(ranges), is_essential: false }
}

// With the sample tables, this needs Nyumba 50, or Taa 20 if the phones are charged by day.
pub const two_lamps = Appliance { ..essential("Lamp", 3, "18-22"), count: 2 }

pub const two_phones = Appliance {
  ..essential("Phone", 5, "19-21"),
  count: 2,
  could_move_to: at("9-17"),
}

pub fn kit(panel: Rating, battery: Rating, output: Rating, price: Shillings = 1000) -> Kit {
  Kit {
    name: "Kit {price}",
    price,
    panel_watts: panel,
    battery_watt_hours: battery,
    output_watts: output,
  }
}

// A day whose sunlight is steady from 10:00 to 14:00, so that its harvest is easy to work out.
fn steady_day(name: Str, level: Sunlight) -> Day {
  var sunlight: [Sunlight; 24] = [0; 24]
  for hour in 10..14 { sunlight[hour] = level }
  Day { name, sunlight }
}

// Each watt of panel gives 3 Wh on a bright day, 0.6 Wh on a dull one and nothing on a dark one.
pub const bright = steady_day("bright", 1000)
pub const dull = steady_day("dull", 200)
pub const dark = steady_day("dark", 0)
pub const all_weather: List<Day> = [dull, bright, dark]

pub fn through(days: [Day], shade: Str = "") -> Conditions { Conditions { days, shade: at(shade) } }

// Generated values lean toward the ends of their ranges, where every kit passes or every kit fails.
// These homes and kits are of like size, so that each outcome is common.
pub fn some_hours(edit rng: random.Rng) -> Hours {
  if rng.below(10) == 0 { return at("0-24") }
  var hours = Hours.new()
  for _ in 0..=rng.below(2) {
    hours = hours.plus(Span { start: rng.below(24), length: 1 + rng.below(7) })
  }

  hours
}

// Its appliances are called Thing0, Thing1 and so on.
pub fn some_household(edit rng: random.Rng) -> List<Appliance> {
  List.filled_by(2 + rng.below(4), index => Appliance {
    name: "Thing{index}",
    count: if rng.below(4) == 0 { 2 } else { 1 },
    watts: Tenths.units(10 + rng.below(150)),
    running_percent: if rng.below(4) == 0 { 35 } else { 100 },
    hours: some_hours(edit rng),
    is_essential: rng.below(5) < 2,
  })
}

// About half of its appliances could move, and a few have no hours.
pub fn some_flexible_household(edit rng: random.Rng) -> List<Appliance> {
  var household = some_household(edit rng)
  for edit item in household {
    item.is_essential = rng.below(3) > 0
    if rng.below(2) == 0 {
      item.could_move_to = [at("9-17"), some_hours(edit rng)][rng.below(2)]
    }

    if rng.below(12) == 0 { item.hours = Hours.new() }
  }

  household
}

pub fn some_kit(edit rng: random.Rng) -> Kit {
  kit(
    5 + rng.below(120),
    20 + rng.below(400),
    10 + rng.below(50),
    price: 1000 + 1000 * rng.below(5),
  )
}

pub fn some_conditions(edit rng: random.Rng) -> Conditions {
  Conditions {
    days: List.filled_by(1 + rng.below(3), _ => [bright, dull, dark][rng.below(3)]),
    shade: if rng.below(2) == 0 { some_hours(edit rng) } else { Hours.new() },
  }
}

// Whether a week of some one weather has no outage, and leaves the battery as it did a day before.
// Every later day is then the same. This doesn't use the warning's rule.
pub fn runs_for_good(kit: Kit, household: [Appliance], weather: [Day], shade: Hours) -> Bool {
  weather.any(day => {
    week = trial.run(kit, household, Conditions { days: List.filled(7, day), shade })
    week.all(reading => reading.outage is none) and week[143].charge == week[167].charge
  })
}

// The timetable's rules, followed slowly and to the letter.
pub fn plain_timetable(
  kit: Kit,
  household: [Appliance],
  conditions: Conditions,
  weather: [Day],
) -> List<Appliance> {
  var given = household.map(item => Appliance { ..item, hours: Hours.new() })
  var tried = household.map(_ => 0)
  for is_essential in [true, false] {
    for _ in 0..24 {
      for index, item in household {
        if item.is_essential != is_essential { continue }
        wishes = plain_wishes(item, conditions)
        while given[index].hours.count() < item.hours.count() and tried[index] < wishes.size {
          var wider = copy given
          for hour in wishes[tried[index]] { wider[index].hours.toggle(hour) }
          tried[index] += 1
          if trial.hours_out(kit, wider, conditions) == 0
              and runs_for_good(kit, wider, weather, conditions.shade) {
            given = wider
            break
          }
        }
      }
    }
  }

  given
}

fn plain_wishes(item: Appliance, conditions: Conditions) -> List<List<Hour>> {
  from_noon: List<Hour> = List.filled_by(24, step => (12 + step) % 24)
  own = from_noon.filter(hour => item.hours.has(hour))
  if own.size == 24 { return [own] }
  var order = own + from_noon.filter(hour => item.could_move_to.has(hour) and not own.has(hour))
  if item.could_move_to != Hours.new() {
    order.sort_by(hour => {
      conditions.days.sum(day => if conditions.shade.has(hour) { 0 } else { -day.sunlight[hour] })
    })
  }

  order.map(hour => List.filled(1, hour))
}

// Returns the text after the first `opening`, as far as the next `closing`.
pub fn between(text: Str, opening: Str, closing: Str) -> Str {
  rest = text.cut_text(opening).1 else panic("{opening} isn't in: {text}")
  rest.cut_text(closing).0
}

pub fn unwrapped(text: Str) -> Text { text.words().list().join(" ") }

pub const caution = "That lasts through the test days, but not for good."

// The household of a customer who knows only the words "the APPLIANCE from HH:00 to HH:00" and
// "the always-on APPLIANCE", and what the rest of the text says to do about that habit.
pub fn obeying(household: [Appliance], named_habit: Str, text: Str) -> List<Appliance> {
  is_always_on = named_habit.starts_with("the always-on ")
  var from = if is_always_on { "0" } else { between(named_habit, " from ", ":") }
  var to = if is_always_on { "24" } else { between(named_habit, " to ", ":") }
  if text.contains("Wait until ") { to = between(text, "Wait until ", ":") }
  if text.contains("Switch it off at ") { from = between(text, "Switch it off at ", ":") }

  var changed = copy household
  edit item = changed.first_where(item => named_habit.contains(item.name)) else panic("it's named")
  for span in at("{from}-{to}").spans() { item.hours = item.hours.minus(span) }
  changed
}

// The household of a customer who does what the text says will keep the lights on.
pub fn taking_advice(household: [Appliance], text: Str) -> List<Appliance> {
  if text.contains("Go without the extras") { return household.filter(item => item.is_essential) }
  if text.contains(" altogether") {
    title = between(text, "Go without the ", " altogether")
    return household.filter(item => item.title() != title)
  }

  obeying(household, between(text, "makes the difference is ", "."), text)
}

// Returns the fullest notice of sample tables that's on a screen, or "" if there's none.
pub fn sample_notice(screen: Str) -> Text {
  notices: List<Text> = ["SAMPLE KITS AND WEATHER", "SAMPLE KITS", "SAMPLE WEATHER", "SAMPLE"]
  notices.first_where(notice => screen.contains(notice)) else ""
}
