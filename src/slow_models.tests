// Slow, plain versions of the rules, for tests to compare with. They're written apart from the code
// that they check, and must stay so.
import ./appliances { Appliance }
import ./hours { Hour, Hours }
import ./kits { Kit }
import ./trial { Conditions }
import ./weather { Day }

// Whether a week of some one weather has no outage, and leaves the battery as it did a day before.
// Every later day is then the same. This doesn't use the warning's rule.
pub fn runs_for_good(kit: Kit, household: [Appliance], weather: [Day], shade: Hours) -> Bool {
  weather.any(day => {
    week = trial.run(kit, household, Conditions { days: List.filled(7, day), shade })
    week.all(reading => reading.outage is none) and week[143].charge == week[167].charge
  })
}

// The timetable's rules, followed slowly and to the letter.
pub fn plain_timetable(
  kit: Kit,
  household: [Appliance],
  conditions: Conditions,
  weather: [Day],
) -> List<Appliance> {
  var given = household.map(item => Appliance { ..item, hours: Hours.new() })
  var tried = household.map(_ => 0)
  for is_essential in [true, false] {
    for _ in 0..24 {
      for index, item in household {
        if item.is_essential != is_essential { continue }
        wishes = plain_wishes(item, conditions)
        while given[index].hours.count() < item.hours.count() and tried[index] < wishes.size {
          var wider = copy given
          for hour in wishes[tried[index]] { wider[index].hours.toggle(hour) }
          tried[index] += 1
          if trial.hours_out(kit, wider, conditions) == 0
              and runs_for_good(kit, wider, weather, conditions.shade) {
            given = wider
            break
          }
        }
      }
    }
  }

  given
}

fn plain_wishes(item: Appliance, conditions: Conditions) -> List<List<Hour>> {
  from_noon: List<Hour> = List.filled_by(24, step => (12 + step) % 24)
  own = from_noon.filter(hour => item.hours.has(hour))
  if own.size == 24 { return [own] }
  var order = own + from_noon.filter(hour => item.could_move_to.has(hour) and not own.has(hour))
  if item.could_move_to != Hours.new() {
    order.sort_by(hour => {
      conditions.days.sum(day => if conditions.shade.has(hour) { 0 } else { -day.sunlight[hour] })
    })
  }

  order.map(hour => List.filled(1, hour))
}

// The rows that a page should have for these appliances, on one line.
pub fn listed(items: [Appliance]) -> Text {
  items
    .map(item => {
      rating =
        "{if item.count > 1 { "{item.count} × " } else { "" }}{F64(item.watts.units) / 10.0} W"
      running = if item.running_percent == 100 {
        ""
      } else {
        ", running {item.running_percent}% of the time"
      }

      "- {item.name}, {rating}, {item.hours.in_words()}{running} ({if item.is_essential { "essential" } else { "extra" }})"
    })
    .join(" ")
}
