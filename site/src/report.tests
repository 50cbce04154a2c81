import ./sim/helper { Helper, touches_of }
import ./sim/world { run_for }

expect [0, 999, 1000, 3057].map(distance) == ["0 m", "999 m", "1.00 km", "3.05 km"]

test "the report follows the glider from the balloon into the first plume" {
  var world = World(11)
  expect Report.of(world) is Report {
    clock: "7:50",
    day_percent: 0,
    meters_up: 160,
    meters_flown: 0,
    trend: :waiting,
    ..,
  }

  run_for(edit world, 4)
  expect Report.of(world) is Report { clock: "8:00", day_percent: 1, trend: :gliding, .. }

  var seen = Set<Trend>()
  for _ in 0..15 * 60 {
    before = world.flight.glider.height
    world.step()
    trend = Report.of(world).trend
    expect (trend == :climbing) == (world.flight.glider.height > before)
    seen.add(trend)
  }

  expect seen.has(:climbing) and seen.has(:gliding)
}

// All the news from morning until the first glider is replaced, or the second day is over.
fn news_of(take world: World, take player: Helper?) -> List<News> {
  var told = List<News>()
  while world.fallen is none and world.ticks < 2 * day.ticks_per_day {
    if edit player is some(helper) { world.touch(touches_of(helper.next_touch(world))) }
    world.step()
    if news(world) is some(item) { told.push(item) }
  }

  told
}

test "an early landing is told once" {
  set_time_limit(2m)
  expect news_of(World(11), none) is [:landing(text)] and text.starts_with("Down in ")
}

test "a flight that lasts the day is told of at dusk, and again when it comes to rest" {
  set_time_limit(5m)
  expect news_of(World(11), Helper()) is [:dusk(_), :landing(text)]
    and text.starts_with("At rest at last in ")
}

// All that's said in the first so many seconds, with the second that it's said in.
fn watched_from_the_start(country: Int, seconds: Int) -> List<(Int, Text)> {
  var world = World(country), helper = Helper(), told = List<(Int, Text)>()
  while world.ticks < seconds * 60 {
    world.touch(touches_of(helper.next_touch(world)))
    world.step()
    if news(world) is some(:dusk(text) | :landing(text)) { told.push((world.ticks / 60, text)) }
  }

  told
}

// The first dusk is 240 seconds after the first throw, and the second is 530.
test "a glider that's thrown at 12:20 wins at the next day's dusk, and not at its own" {
  set_time_limit(15m)
  expect watched_from_the_start(50, 670) is [
    (first, early),
    (530, "Dusk, and still aloft! One glider, all day, and 4.17 km of country."),
    (_, "At rest at last in a wood at 12:10, after 5.61 km."),
  ]
    and first < 87
    and early.starts_with("Down in ")
}

test "a glider that lasts wins again at each dusk" {
  set_time_limit(15m)
  expect watched_from_the_start(1, 531) == [
    (240, "Dusk, and still aloft! One glider, all day, and 2.58 km of country."),
    (530, "Dusk, and still aloft! One glider, all day, and 5.52 km of country."),
  ]
}

test "a late glider that comes down in the night hasn't won, and nor has the next day's late one" {
  set_time_limit(15m)
  told = watched_from_the_start(23, 531).map(((_, text)) => text)
  expect told.has("Down in a meadow at 7:40, after 2.46 km.")
  expect told.all(text => text.starts_with("Down in "))
}
