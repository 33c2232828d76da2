// Shares out what a kit can supply, an hour at a time, when it can't carry the hours as entered.
//
// A timetable is a copy of the household, in the same order, with the hours that each was given.
import ./appliances { Appliance }
import ./hours { Hour, Hours, Span }
import ./kits { Kit }
import ./trial { Conditions }
import ./verdict
import ./weather { Day }

const noon = 12

// A timetable that's being drawn up. `untried` has what each appliance has yet to try, with the
// next one last. It's empty once that appliance has stopped.
type Sharing { given: List<Appliance>, untried: List<List<Span>> }

pub fn draw_up(
  kit: Kit,
  household: [Appliance],
  conditions: Conditions,
  weather: [Day],
) -> List<Appliance> {
  var sharing = Sharing.new(household, conditions)
  for is_essential in [true, false] {
    while not sharing.have_stopped(household, is_essential) {
      for index, item in household {
        if item.is_essential == is_essential {
          sharing.take_turn(index, kit, household, conditions, weather)
        }
      }
    }
  }

  sharing.given
}

// A kit that runs the essentials for all their hours, if they keep to its timetable.
pub data Saver { kit: Kit, timetable: List<Appliance> }

// Returns the cheapest kit whose timetable takes no hour from `needs`, which are the essentials.
// The earlier one wins a tie.
pub fn cheapest_in_full(
  kits: [Kit],
  needs: [Appliance],
  conditions: Conditions,
  weather: [Day],
) -> Saver? {
  for kit in kits.sorted_by(kit => kit.price) {
    given = draw_up(kit, needs, conditions, weather)
    if given.map(item => item.hours.count()) == needs.map(item => item.hours.count()) {
      return Saver { kit, timetable: given }
    }
  }

  none
}

fn Sharing.new(household: [Appliance], conditions: Conditions) -> Sharing {
  sunlight = sunlight_by_hour(conditions)
  Sharing {
    given: household.map(item => Appliance { ..item, hours: Hours.new() }),
    untried: household.map(item => hours_to_try(item, sunlight).reversed()),
  }
}

// Sums each hour's sunlight on the roof over the test days.
fn sunlight_by_hour(conditions: Conditions) -> List<Int> {
  List.filled_by(24, hour => {
    if conditions.shade.has(hour) { 0 } else { conditions.days.sum(day => Int(day.sunlight[hour])) }
  })
}

// Returns what the appliance tries, in order. Each is one hour, or else the whole day.
fn hours_to_try(item: Appliance, sunlight: [Int]) -> List<Span> {
  if not item.is_used() { return [] }
  if item.hours.count() == 24 { return [Span { start: 0, length: 24 }] }

  var spans = List<Span>()
  for hour in 0..24 {
    if item.hours.has(hour) or item.could_move_to.has(hour) {
      spans.push(Span { start: hour, length: 1 })
    }
  }

  spans.sorted_by(span => rank(item, span.start, sunlight))
}

// What could move tries the sunniest hours first. Then its own hours win, and then the first from
// noon.
fn rank(item: Appliance, hour: Hour, sunlight: [Int]) -> (Int, Bool, Int) {
  sun = if item.could_move_to.count() > 0 { sunlight[hour] } else { 0 }
  (-sun, not item.hours.has(hour), (hour + 24 - noon) % 24)
}

fn Sharing.have_stopped(self, household: [Appliance], is_essential: Bool) -> Bool {
  for index, item in household {
    if item.is_essential == is_essential and not @untried[index].is_empty() { return false }
  }

  true
}

// Gives the appliance its next hour that fits. One that doesn't fit now never will, since the load
// only grows.
fn Sharing.take_turn(
  edit self,
  index: Size,
  kit: Kit,
  household: [Appliance],
  conditions: Conditions,
  weather: [Day],
) {
  while @untried[index].pop() is some(span) {
    var wider = copy @given
    wider[index].hours = wider[index].hours.plus(span)
    if not fits(kit, wider, conditions, weather) { continue }
    @given = wider
    if @given[index].hours.count() == household[index].hours.count() { @untried[index].clear() }
    return
  }
}

// Whether the kit passes the test days, and wouldn't get the quote's warning.
fn fits(kit: Kit, given: [Appliance], conditions: Conditions, weather: [Day]) -> Bool {
  trial.carries(kit, given, conditions) and verdict.keeps_up(kit, given, weather, conditions.shade)
}
