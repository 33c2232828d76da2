import ./fixtures { essential, extra, refrigerator, television, two_lamps }

test "appliances that share an hour add up" {
  load =
    load_of([Appliance { ..essential("Lamp", 1.5, "18-22"), count: 3 }, extra("TV", 30, "21-23")])
  expect load[17] == Demand { power: 0, energy: 0 }
  expect load[20] == Demand { power: 4500, energy: 4500 }
  expect load[21] == Demand { power: 34_500, energy: 34_500 }
  expect load[22] == Demand { power: 30_000, energy: 30_000 }
}

test "a refrigerator needs its full power, but only part of the energy" {
  fridge = Appliance { ..essential("Fridge", 60, "0-24"), running_percent: 35 }
  expect demand_at([fridge], 3) == Demand { power: 60_000, energy: 21_000 }
  expect fridge.daily_energy() == 504_000
}

test "a lamp that's on through midnight is counted once, in full" {
  lamp = essential("Lamp", 5, each("19-6", "19-24, 0-6", "19-1, 23-6"))
  expect load_of([lamp]).sum(demand => demand.energy) == 11 * 5000
}

test "the essentials are listed first, and otherwise the order is as entered" {
  expect listing_order([television, refrigerator, television, two_lamps]) == [1, 3, 0, 2]
}

test "amounts are shown rounded up" {
  expect in_whole_units(0) == "0" and in_whole_units(30_000) == "30"
  expect in_whole_units(30_001) == "30.1" and in_whole_units(1_250_500) == "1,250.5"
}
