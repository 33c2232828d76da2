import random
import ./fixtures { all_weather, at, bright, dark, essential, extra, kit, ten_watt_lamp, through }
import ./generators
import ./slow_models
import ./supplied { Supplied }

// Returns each appliance's hours from a kit that's limited only by its output of 10 W.
fn shared_out(household: [Appliance], conditions: Conditions = through([bright])) -> List<Text> {
  draw_up(kit(1000, 1000, 10), household, conditions, all_weather).map(item => "{item.hours}")
}

fn movable(ranges: Str, others: Str) -> Appliance {
  Appliance { ..essential("Phone", 10, ranges), could_move_to: at(others) }
}

test "appliances take turns, and skip the hours that don't fit" {
  expect shared_out([essential("A", 10, "18-23"), essential("B", 10, "18-23")])
    == ["18-19, 20-21, 22-23", "19-20, 21-22"]
}

test "an extra waits until every essential has stopped" {
  expect shared_out([extra("A", 10, "18-24"), essential("B", 10, "19-22")])
    == ["18-19, 22-24", "19-22"]
}

test "own hours are tried from noon round the clock" {
  lamp = essential("Lamp", 10, "10-13, 23-1")
  expect shared_out([lamp, lamp]) == ["11-13, 0-1", "10-11, 23-24"]
}

test "the sunniest hours come first, and ties go to its own and then to the first from noon" {
  expect shared_out([movable("19-20", "9-17")]) == ["12-13"]
  expect shared_out([movable("10-11, 19-20", "9-17")]) == ["10-11, 12-13"]
  expect shared_out([movable("19-20", "9-17")], through([bright], shade: "12-14")) == ["10-11"]
  expect shared_out([movable("19-20", "9-17")], through([dark])) == ["19-20"]
}

test "what's on all day gets all of it at its first turn, or none" {
  fridge = movable("0-24", each("", "9-17"))
  expect shared_out([fridge, ten_watt_lamp]) == ["0-24", ""]
  expect shared_out([ten_watt_lamp, fridge]) == ["18-22", ""]
}

test "what has no hours gets none, even if it could move" {
  expect shared_out([movable("", "9-17")]) == [""] and shared_out([]).is_empty()
}

test "the timetable is the one that the rules give, for homes of every kind" {
  var rng = random.new(each(0..300))
  household = generators.some_flexible_household(edit rng)
  small = generators.some_kit(edit rng)
  weather = if rng.below(2) == 0 { all_weather } else { Supplied.samples().weather }
  conditions = Conditions {
    days: List.filled_by(1 + rng.below(3), _ => weather[rng.below(3)]),
    shade: generators.some_conditions(edit rng).shade,
  }

  expect draw_up(small, household, conditions, weather)
    == slow_models.plain_timetable(small, household, conditions, weather)
}
