const lamp_draft = Draft.from_preset(:lamp)

test "a number that's out of range is refused, and never rounded" {
  expect Draft { ..lamp_draft, name: " " }.appliance() fails :bad_name
  expect Draft { ..lamp_draft, hours: "7pm" }.appliance() fails :bad_hours
  expect Draft { ..lamp_draft, count: each("", "0", "1001", "1.5") }.appliance() fails :bad_count
  expect Draft {
    ..lamp_draft,
    watts: each("", "0", "-3", "1.25", "100000.1"),
  }.appliance() fails :bad_watts

  expect Draft { ..lamp_draft, running_percent: each("0", "101") }.appliance() fails :bad_percent
}

test "an appliance that's opened and left alone is unchanged" (appliance: Appliance) {
  expect Draft.from_appliance(appliance).appliance()
    == Appliance { ..appliance, name: unicode.trim(appliance.name) }
}

test "a preset's figures reach the appliance, and only lamps and phones start as essential" {
  made =
    [Preset.lamp, :phone, :tv, :refrigerator].map(preset => Draft.from_preset(preset).appliance())
  expect made.map(item => (item.rating_text(), item.running_percent, item.hours.count()))
    == [("3 W", 100, 0), ("5 W", 100, 0), ("30 W", 100, 0), ("60 W", 35, 24)]
  expect Preset.all.filter(preset => Draft.from_preset(preset).is_essential) == [:lamp, :phone]
}

test "the largest and smallest figures are accepted" {
  largest = Draft { ..lamp_draft, count: "1000", watts: "100000" }.appliance()
  expect largest.rating_text() == "1000 × 100,000 W"
  smallest = Draft { ..lamp_draft, watts: " 0.1 ", running_percent: "1" }.appliance()
  expect smallest.rating_text() == "0.1 W" and smallest.running_percent == 1
}
