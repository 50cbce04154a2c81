test "heat is followed from the sun, through soil, pool and air, to the sky" {
  var heat = Heat()
  heat.shine(79, 100)
  heat.pass(soil(79), pool(79), 60)
  heat.pass(pool(79), air(cell_count - 1), 35)
  heat.radiate(air(cell_count - 1), 5)
  expect heat.from_sun == 100
  expect heat.account() == Account { sun: 100, soil: 40, pools: 25, air: 30, sky: 5 }
}

expect Account { sun: 100_000, soil: 16_000, pools: 26_000, air: 9000, sky: 49_000 }.in_degrees()
  == Account { sun: 10, soil: 1, pools: 3, air: 1, sky: 5 }

test "a store can't spend more than it holds" {
  var heat = Heat()
  heat.shine(0, 10)
  heat.pass(soil(0), pool(0), 99)
  expect heat.account() == Account { sun: 10, soil: 0, pools: 10, air: 0, sky: 0 }
  heat.radiate(pool(0), 99)
  expect heat.account() == Account { sun: 10, soil: 0, pools: 0, air: 0, sky: 10 }
}
