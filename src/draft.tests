const lamp = Draft.from_preset(:lamp)

test "a number that's out of range is refused, and never rounded" {
  expect Draft { ..lamp, name: " " }.appliance() fails :bad_name
  expect Draft { ..lamp, hours: "7pm" }.appliance() fails :bad_hours
  expect Draft { ..lamp, count: each("", "0", "1001", "1.5") }.appliance() fails :bad_count
  expect Draft {
    ..lamp,
    watts: each("", "0", "-3", "1.25", "100000.1"),
  }.appliance() fails :bad_watts

  expect Draft { ..lamp, running_percent: each("0", "101") }.appliance() fails :bad_percent
}

test "an appliance that's opened and left alone is unchanged" (appliance: Appliance) {
  expect Draft.from_appliance(appliance).appliance()
    == Appliance { ..appliance, name: unicode.trim(appliance.name) }
}
