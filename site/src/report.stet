// What the page says about the world, in words and figures.
import ./rules/glider
import ./rules/grid
import ./rules/heat { Account, is_rounded }
import ./sim/day
import ./sim/flight { Flight }
import ./sim/land
import ./sim/world { World }

pub table Trend | label: Str {
  waiting       | "Ready"
  climbing      | "Climbing"
  gliding       | "Gliding"
  sinking       | "Sinking air"
  landed        | "Landed"
}

// `day_percent` is how much of the way from morning to dusk has gone.
pub data Report {
  clock: Text,
  day_percent: Int,
  meters_up: Int,
  meters_flown: Int,
  trend: Trend,
  heat: Account,
}

pub fn Report.of(world: World) -> Report {
  // Each figure of the sum is what this world has in that place, to the degree.
  claim is_rounded(result.heat.sun, world.heat.from_sun)
  claim is_rounded(result.heat.soil, world.heat.in_soil())
  claim is_rounded(result.heat.pools, world.heat.in_pools())
  claim is_rounded(result.heat.air, world.heat.in_air())
  claim is_rounded(result.heat.sky, world.heat.to_sky)

  // It reads 0 m, and says "Landed", just when the glider is on the ground.
  claim (result.meters_up == 0) == (world.flight.glider.height == 0)
  claim (result.trend == :landed) == (world.flight.glider.height == 0)

  // The distance, which is what a record is made of, is how far the glider is past its balloon.
  spec past = max(world.flight.glider.x - world.flight.balloon_x * glider.per_cell, 0)
  claim 0 <= past * grid.meters_per_cell - result.meters_flown * glider.per_cell < glider.per_cell

  hour = world.hour()
  Report {
    clock: day.clock(hour),
    day_percent: (
      (hour - day.morning_hour) / (day.dusk_hour - day.morning_hour) * 100.0
    ).to_int_clamped(0, 100),
    meters_up: world.flight.meters_up(),
    meters_flown: world.flight.meters_flown(),
    trend: trend_of(world.flight, world.ticks),
    heat: world.heat.account().in_degrees(),
  }
}

fn trend_of(flight: Flight, now: Int) -> Trend {
  if flight.glider.has_landed() { return :landed }
  if not flight.is_aloft(now) { return :waiting }
  if flight.glider.lift > glider.sink { return :climbing }
  if flight.glider.lift < -glider.sink / 2 { :sinking } else { :gliding }
}

pub fn distance(meters: Int) -> Text {
  if meters < 1000 { "{meters} m" } else { "{meters / 1000}.{(meters % 1000 / 10).zero_pad(2)} km" }
}

pub type News = dusk(Text) | landing(Text)

// What there is to tell of the tick that has just ended.
pub fn news(world: World) -> News? {
  // A win is told of as each dusk comes, and just of a glider that's aloft and was thrown before
  // 9:00 that day.
  spec nine_today = world.ticks / day.ticks_per_day * day.ticks_per_day + day.ticks_per_hour
  claim if world.flight.thrown_at >= 0 and world.flight.landed_at is none {
    (result is some(:dusk(_)))
      == (world.ticks % day.ticks_per_day == day.ticks_to_dusk
        and world.flight.thrown_at < nine_today)
  }

  claim if world.flight.landed_at is some(landed_at) and landed_at < world.ticks {
    result is not some(:dusk(_)) and (result is some(:landing(_))) == (landed_at == world.ticks - 1)
  }

  flight = world.flight
  flown = distance(flight.meters_flown())
  has_lasted = flight.has_lasted_the_day(world.ticks)
  is_dusk = world.ticks % day.ticks_per_day == day.ticks_to_dusk
  if is_dusk and has_lasted and flight.is_aloft(world.ticks) {
    return :dusk("Dusk, and still aloft! One glider, all day, and {flown} of country.")
  }

  if flight.landed_at != world.ticks - 1 { return none }
  place = world.ground.fields[land.plot_at(flight.x())].cover.place
  verb = if has_lasted { "At rest at last" } else { "Down" }
  :landing("{verb} in {place} at {day.clock(world.hour())}, after {flown}.")
}
