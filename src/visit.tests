import ./fixtures { at, bright, dark, dull }

const table = [dull, bright, dark]

test "a new visit is tested on the sunniest day, and then twice on the dullest" {
  expect Visit.new(table).test_days == ["bright", "dark", "dark"]
}

test "the kits are tested on the visit's days in their order, and in its shade" {
  visit = Visit { shade: at("22-11"), test_days: ["dark", "bright", "dark", "dull"] }
  expect visit.conditions(table)
    == Conditions { days: [dark, bright, dark, dull], shade: at("22-11") }
}

test "a day that the table lacks is found wherever it is" {
  expect Visit { test_days: ["dull", "dark", "snow"] }.unknown_day(table) == "snow"
}
