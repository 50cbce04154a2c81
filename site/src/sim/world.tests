pub fn run_for(edit world: World, seconds: Int, touch: Touch? = none) {
  for _ in 0..seconds * ticks_per_second {
    world.touch(touch)
    world.step()
  }
}

test "the day begins with pools gathering and a plume on its way" (seed: u8) {
  set_time_limit(3m)
  world = World(seed)
  expect world.ground.fields.count(field => field.can_be_nudged()) > 20
  expect world.air.warmth.any(degrees => degrees > 1.0)
}

test "the first plume lifts the glider, whatever the country" {
  set_time_limit(3m)
  var world = World(each(1..=4))
  run_for(edit world, 18)
  expect world.flight.height() > 25.0
}

test "left alone, the glider comes down, and another is thrown" {
  set_time_limit(120s)
  var world = World(1)
  while world.fallen is none and world.ticks < day.ticks_to_dusk { world.step() }
  expect world.fallen?.glider.has_landed() == true
  run_for(edit world, 5)
  expect world.flight.is_aloft(world.ticks) and (world.flight.x() - world.focus).abs() < 10.0
}

test "a nudge sets loose the pool that it's on, and a cloud that's pulled there shades it" {
  var world = World(11)
  plot = world.ground.fields.find_last_where(field => field.can_be_nudged()) else panic("no pool")
  var nudged = copy world
  nudged.touch(:nudge(land.middle_of(plot)))
  expect nudged.ground.fields[plot].release is not none

  expect not world.ground.fields[plot].is_held()
  run_for(edit world, 1, touch: :shade(land.middle_of(plot)))
  expect world.ground.fields[plot].shade == 1.0 and world.ground.fields[plot].release is none
}
