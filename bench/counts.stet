// Plays countries 101 to 124 in each weather, and counts the gliders that reach dusk. README.md
// gives the counts that this prints.
import parallel
import ../site/src/sim/day
import ../site/src/sim/helper { Helper }
import ../site/src/sim/weather { Weather }
import ../site/src/sim/world { World }

type Player = helper | nudges_alone | nobody

// `has_crossed_lid` is whether a hazy day's glider was ever above 120 m, once it had been below.
data Outcome { has_won: Bool, has_crossed_lid: Bool }

fn play(country: Int, weather: Weather, player: Player) -> Outcome {
  var world = World(country, weather: weather), helper = Helper()
  var has_been_below = false, has_crossed_lid = false
  while world.flight.landed_at is none and world.ticks < day.ticks_to_dusk {
    match (player, helper.next_touch(world)) {
      (:helper, some(touch)) => world.touch([touch])
      (:nudges_alone, some(:nudge(x))) => world.touch([:nudge(x)])
      else => world.touch([])
    }

    world.step()
    meters = world.flight.height() * 5.0
    if meters < 120.0 { has_been_below = true }
    if weather == :hazy and has_been_below and meters > 120.0 { has_crossed_lid = true }
  }

  Outcome { has_won: world.flight.has_lasted_the_day(world.ticks), has_crossed_lid }
}

// Fair's counts are exact, so that a change to how it plays is noticed.
table is_allowed(weather: Weather, player: Player, wins: Int) -> Bool {
  :fair            | :helper or :nudges_alone | 17      => true
  :fair            | :nobody                  | 0       => true
  :cloudy or :hazy | :helper                  | 10..=24 => true
  :cloudy or :hazy | :nobody                  | 0..=2   => true
  :cloudy          | :nudges_alone            | 0..=3   => true
  :hazy            | :nudges_alone            | _       => true
  _                | _                        | _       => false
}

fn main() -> u8 {
  var has_failed = false
  for weather in Weather.all {
    for player in Player.all {
      outcomes = parallel.filled_by(24, k => play(101 + k, weather, player))
      wins = outcomes.count(outcome => outcome.has_won)
      crossings = outcomes.count(outcome => outcome.has_crossed_lid)
      Console.print("{weather.name}, {player.name}: {wins} reached dusk, {crossings} crossed a lid")
      if crossings > 0 or not is_allowed(weather, player, wins) { has_failed = true }
    }
  }

  if has_failed { 1 } else { 0 }
}
