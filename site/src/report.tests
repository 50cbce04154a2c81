import ./sim/helper { Helper }
import ./testing/playing { play_out, run_for }

expect [0, 999, 1000, 3057].map(distance) == ["0 m", "999 m", "1.00 km", "3.05 km"]

test "the report follows the glider from the balloon into the first plume" {
  var world = World(11)
  expect Report.of(world) is Report {
    clock: "7:50",
    day_percent: 0,
    meters_up: 160,
    meters_flown: 0,
    trend: :waiting,
    ..,
  }

  run_for(edit world, 4)
  expect Report.of(world) is Report { clock: "8:00", day_percent: 1, trend: :gliding, .. }

  var seen = Set<Trend>()
  for _ in 0..15 * 60 {
    before = world.flight.glider.height
    world.step()
    trend = Report.of(world).trend
    expect (trend == :climbing) == (world.flight.glider.height > before)
    seen.add(trend)
  }

  expect seen.has(:climbing) and seen.has(:gliding)
}

// The second day's end is only there so that a test ends if the first glider never comes down.
fn is_first_flight_over(world: World) -> Bool {
  world.fallen is not none or world.ticks >= 2 * day.ticks_per_day
}

test "an early landing is told once" {
  set_time_limit(2m)
  expect play_out(World(11), none, is_first_flight_over).told is [(_, :landing(text))]
    and text.starts_with("Down in ")
}

test "a flight that lasts the day is told of at dusk, and again when it comes to rest" {
  set_time_limit(5m)
  told = play_out(World(11), Helper(), is_first_flight_over).told
  expect told is [(_, :dusk(_)), (_, :landing(text))] and text.starts_with("At rest at last in ")
}

// The first dusk is 240 seconds after the first throw, and the second is 530.
test "a glider that's thrown at 12:20 wins at the next day's dusk, and not at its own" {
  set_time_limit(15m)
  expect play_out(World(50), Helper(), world => world.ticks >= 670 * 60).told is [
    (first, :landing(early)),
    (530, :dusk("Dusk, and still aloft! One glider, all day, and 4.17 km of country.")),
    (_, :landing("At rest at last in a wood at 12:10, after 5.61 km.")),
  ]
    and first < 87
    and early.starts_with("Down in ")
}

test "a glider that lasts wins again at each dusk" {
  set_time_limit(15m)
  expect play_out(World(1), Helper(), world => world.ticks >= 531 * 60).told is [
    (240, :dusk("Dusk, and still aloft! One glider, all day, and 2.58 km of country.")),
    (530, :dusk("Dusk, and still aloft! One glider, all day, and 5.52 km of country.")),
  ]
}

test "a late glider that comes down in the night hasn't won, and nor has the next day's late one" {
  set_time_limit(15m)
  told = play_out(World(23), Helper(), world => world.ticks >= 531 * 60).told
  expect told.any(((_, news)) => news is :landing("Down in a meadow at 7:40, after 2.46 km."))
  expect told.all(((_, news)) => news is :landing(text) and text.starts_with("Down in "))
}
