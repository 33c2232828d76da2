import ./fixtures { bright, dark, dull, essential, extra, kit, ten_watt_lamp, through }

test "the battery fills by day and drains by night" {
  readings = run(kit(20, 50, 100), [ten_watt_lamp], through([bright, dull]))
  expect readings.size == 48
  expect readings[11].charge == 50_000  // At 18:00 it's full, and the rest of the sun was lost.
  expect readings[15].charge == 10_000
  expect readings[35].charge == 22_000

  // The 22 Wh last until 20:00, and part of the hour after.
  expect readings[37] == Reading { charge: 2000, outage: none }
  expect readings[38] == Reading { charge: 0, outage: :flat_battery }
  expect readings[40] == Reading { charge: 0, outage: none }
}

test "a battery that's exactly used up is enough" {
  expect carries(kit(1, 40, 100), [ten_watt_lamp], through([dark]))
  expect first_outage(kit(1, 39, 100), [ten_watt_lamp], through([dark]))
    == Outage { elapsed: 15, cause: :flat_battery }
}

test "the last night is tested to its end, and once" {
  night_lamp = essential("Lamp", 10, "20-6")
  expect carries(kit(1, 200, 100), [night_lamp], through([dark, dark]))
  expect first_outage(kit(1, 199, 100), [night_lamp], through([dark, dark]))?.elapsed == 47
}

test "shade takes away the hours that it covers" {
  expect carries(kit(20, 50, 100), [ten_watt_lamp], through([bright, bright], shade: "12-17"))
  expect not carries(kit(20, 50, 100), [ten_watt_lamp], through([bright, bright], shade: "11-17"))
}

test "the panel runs an appliance directly while the sun is up" {
  expect carries(kit(100, 1, 100), [essential("Pump", 75, "10-14")], through([bright]))
}

test "a kit is rejected if demand at one time is above its output" {
  days = through([bright])
  expect carries(kit(500, 500, 40), [ten_watt_lamp, essential("TV", 30, "21-23")], days)
  expect carries(kit(500, 500, 30), [ten_watt_lamp, essential("TV", 30, "22-23")], days)
  expect first_outage(kit(500, 500, 40), [ten_watt_lamp, essential("TV", 30.1, "21-23")], days)
    == Outage { elapsed: 15, cause: :overload }
}

test "an overloaded kit supplies nothing, and goes on charging" {
  household = [essential("Radio", 10, "6-10"), essential("Iron", 101, "10-12")]
  readings = run(kit(20, 50, 100), household, through([bright]))
  expect readings[3] == Reading { charge: 10_000, outage: none }
  expect readings[4] == Reading { charge: 25_000, outage: :overload }
  expect hours_out(kit(20, 50, 100), household, through([bright])) == 2
}

test "the cheapest kit that carries the essentials is recommended, wherever it's listed" {
  kits = [
    kit(100, 500, 100, price: 9000),
    kit(100, 500, 9, price: 2000),
    kit(20, 40, 10, price: 5000),
    kit(1, 40, 100, price: 1000),
    kit(50, 100, 50, price: 5000),
  ]
  days = through([bright, bright])
  expect recommend(kits, [ten_watt_lamp, extra("TV", 60, "19-22")], days) == :kit(2)
  expect recommend(kits, [ten_watt_lamp, essential("TV", 60, "19-22")], days) == :kit(0)
  expect recommend(kits, [ten_watt_lamp, essential("Iron", 1000, "7-8")], days) is :no_kit
}

test "nothing is recommended until something is essential, and every essential has hours" {
  household = [
    extra("TV", 30, "19-22"),
    essential("Lamp", 3, ""),
    ten_watt_lamp,
    essential("Fan", 3, ""),
  ]
  kits = [kit(50, 100, 50)]
  expect recommend(kits, household[..1], through([bright])) is :nothing_essential
  expect recommend(kits, household[..each(2..=4)], through([bright])) == :missing_hours(1)
}
