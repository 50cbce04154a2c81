import ./sim/day
import ./sim/helper { Helper }
import ./testing/playing { run_for, run_until }
import ./testing/samples { view_after }

expect [0, 59, 60, 240, 3725].map(duration)
  == ["0 s", "59 s", "1 min 0 s", "4 min 0 s", "62 min 5 s"]

expect Record {}.words() == "Not flown yet" and Record { meters: 900 }.words() == "Farthest 900 m"
expect Record { seconds: 55, meters: 709 }.words() == "Longest 55 s · Farthest 709 m"

test "a flight counts in its own weather, where its time and its distance are kept apart" {
  var world = World(11, weather: :hazy)
  run_for(edit world, 5)
  var fresh = Records {}, far = Records { hazy: Record { seconds: 3, meters: 500, has_star: true } }
  fresh.note(world, Players())
  far.note(world, Players())

  // Above the lid it flies 17 m a second, and the first second was before the throw.
  expect fresh == Records { hazy: Record { seconds: 4, meters: 68 } }
  expect far == Records { hazy: Record { seconds: 4, meters: 500, has_star: true } }
}

test "time stops counting at the helper's first touch, and doesn't start again when it leaves" {
  var world = World(101, weather: :cloudy), players = Players(), records = Records {}
  run_for(edit world, 3)
  records.note(world, players)
  unaided = copy records
  players.toggle_helper()
  world.touch(players.next_touches(world, view_after(0, 0)))
  players.toggle_helper()
  run_for(edit world, 3)
  records.note(world, players)
  expect records == unaided and records.cloudy.seconds == 2
}

// The player makes each nudge that a helper would, from 150 seconds after the first throw.
test "an unaided glider that's thrown at 16:20 earns the star at the second dusk" {
  set_time_limit(15m)
  var world = World(19), guide = Helper(), records = Records {}
  run_until(edit world, 150 * 60)
  while world.ticks < day.ticks_per_day + day.ticks_to_dusk {
    expect not records.fair.has_star
    world.touch(if guide.next_touch(world) is some(:nudge(x)) { [:nudge(x)] } else { [] })
    world.step()
    records.note(world, Players())
  }

  expect day.clock(day.hour_at(world.flight.thrown_at)) == "16:20"
  expect report.news(world) is some(:dusk(text)) and text.ends_with(" 3.41 km of country.")
  expect records.fair.has_star and not records.cloudy.has_star and not records.hazy.has_star
}
