// The whole world, which goes forward one tick at a time. Nothing here knows how it's drawn.
import ../rules/glider
import ../rules/grid { ticks_per_second }
import ../rules/heat { Heat }
import ./air { Air }
import ./clouds { CloudId, Clouds }
import ./day
import ./flight { Flight }
import ./ground { Ground }
import ./land
import ./weather { Weather }

pub const tick_seconds = 1.0 / F64(ticks_per_second)

// The ground and the air take longer steps than the glider does, since they're most of the work.
const ticks_per_air_step = 3
const air_seconds = tick_seconds * F64(ticks_per_air_step)

// The air's open columns begin this far behind the focus, and all the rest are ahead of it.
const air_behind = 48.0

// All that the player can do, each at a place along the ground. Shading names its cloud, so it
// can't be handed one that someone else was holding.
pub type Touch = shade(cloud: CloudId, x: F64) | nudge(x: F64)

// Whether the cloud that it names, if any, is in this sky.
pub fn Touch.fits(self, sky: Clouds) -> Bool { self is not :shade(cloud, _) or sky.has(cloud) }

// `focus` follows the glider smoothly, and the view and the air's cells follow the focus. `fallen`
// is the flight before this one.
pub type World {
  pub readonly weather: Weather,
  pub readonly ticks: Int,
  pub readonly heat: Heat = Heat(),
  pub readonly air: Air,
  pub readonly ground: Ground,
  pub readonly clouds: Clouds,
  pub readonly flight: Flight,
  pub readonly fallen: Flight? = none,
  pub readonly focus: F64 = 0.0,
}
  // Only a step moves the glider, or the clock. This covers any method that's added later.
  claim every pub method except [step] { identical(@flight, old @flight) and @ticks == old @ticks }

  // There's one account of heat for the world's whole life, and it's only ever carried forward.
  claim every method { @heat.follows(old @heat) and Heat.new never called }

  // Its air is never swapped for other air, either.
  claim every method { Air.still never called }

  // The weather lasts, through every night. Its lid is the wind's, and the air above never warms.
  claim every method { @weather == old @weather }
  claim @air.wind.lid == @weather.lid and @heat.is_cold_from(@weather.lid)

  // Nothing turns a field into another kind.
  claim every method { @ground.has_same_covers(old @ground) }

// The world a moment before the first glider is thrown.
pub fn World.new(seed: Int, weather: Weather = :fair) -> World {
  claim result.weather == weather

  var world = World {
    weather,
    ticks: -day.dawn_ticks,
    air: Air.still(lid: weather.lid),
    ground: Ground.of(land.lay_out(seed)),
    clouds: Clouds(seed, weather: weather),
    flight: Flight(0, 0),
  }

  world.warm_up()
  world
}

// Runs through the dawn, and sends up a plume for the first glider to meet. The air is only worked
// out for the last few seconds, since nothing stirs it before then.
fn World.warm_up(edit self) {
  while @ticks < -4 * ticks_per_second {
    @step_ground(0.1)
    @ticks += ticks_per_second / 10
  }

  @ground.nudge(land.middle_of(land.first_dark_plot))
  while @ticks < -ticks_per_second { @step() }
}

pub fn World.hour(self) -> F64 { day.hour_at(@ticks) }

// The seconds since the air last took a step.
pub fn World.air_lag(self) -> F64 { F64(@ticks.floor_mod(ticks_per_air_step)) * tick_seconds }

// Applies all that the player is doing in this tick.
pub fn World.touch(edit self, touches: [Touch]) {
  // Every caller has to prove that it only names clouds that are in this world's sky.
  proved require every touch in touches { touch.fits(@clouds) }

  // The player can't reach the glider, the air or any heat, but only the ground and its shade.
  claim identical(self, World { ..old self, ground: @ground, clouds: @clouds })

  // However many touches there are, each only starts its own field's plume, or moves its own cloud.
  claim @shows_only(touches, old self)

  @clouds.let_go()
  for k, touch in touches {
    invariant @shows_only(touches[..k], old self)

    match touch {
      :shade(cloud, x) => @clouds.pull(cloud, x, tick_seconds)
      :nudge(x) => @ground.nudge(x, is_evening: day.is_evening(@ticks))
    }
  }
}

// Whether the fields that these touches are on have been nudged, the clouds that they name are
// held, and every other field and cloud is as it was `before`.
spec fn World.shows_only(self, touches: [Touch], before: World) -> Bool {
  has_nudged_its_fields = every plot in 0..grid.plot_count {
    (was, now) = (before.ground.fields[plot], @ground.fields[plot])
    is_touched = touches.any(touch => touch is :nudge(x) and land.plot_at(x) == plot)
    if is_touched { now.is_nudged(was, day.is_evening(before.ticks)) } else { identical(now, was) }
  }

  has_nudged_its_fields
    and @clouds.shadows.size == before.clouds.shadows.size
    and every id in 0..@clouds.shadows.size {
      is_named = touches.any(touch => touch is :shade(cloud, _) and cloud == id)
      @clouds.held.has(id) == is_named
        and (is_named or identical(@clouds.shadows[id], before.clouds.shadows[id]))
    }
}

pub fn World.step(edit self) {
  claim @ticks == old @ticks + 1

  // On any day and at any hour, the glider flies through this world's wind. The only other thing
  // that can happen to it is that, some time after it has landed, a new one takes its place.
  claim if (old @flight).is_due_to_be_replaced(@ticks) {
    @flight.is_ready_for(@ticks + flight.ready_ticks) and identical(@fallen, some(old @flight))
  } else {
    @flight.follows(old @flight, old @air.wind, old @ticks) and identical(@fallen, old @fallen)
  }

  // Until the glider lands, the only thing that can raise it is this world's wind.
  spec before = old @flight.glider
  claim if (old @flight).landed_at is none and @flight.glider.height > before.height {
    glider.strongest_rise_near(old @air.wind, before.x, before.height)
      > @flight.glider.height - before.height
  }

  // And without a rising wind beside it, a glider that has been thrown always comes down.
  claim if old @ticks >= old @flight.thrown_at
      and before.height > 0
      and glider.strongest_rise_near(old @air.wind, before.x, before.height) <= 0 {
    @flight.glider.height < before.height
  }

  // The weather never stops, and nothing else moves heat or changes the wind.
  spec weather_steps = if (old @ticks + 1) % ticks_per_air_step == 0 { 1 } else { 0 }
  claim Ground.step.calls.size == weather_steps and Air.step.calls.size == weather_steps
  claim if weather_steps == 0 {
    identical(@heat, old @heat) and identical(@air, old @air) and identical(@ground, old @ground)
  }

  // Air that's between the back of the view and its front is left with no heat to bring round.
  claim weather_steps == 0 or air.is_gap_cold(@heat, @first_column())

  // The fields' shade comes from this world's clouds, and their heat from its sun.
  claim weather_steps == 0 or every plot in 0..grid.plot_count {
    identical(@ground.fields[plot].shade, @clouds.shade_on(plot))
  }

  claim @ground.obeys_shade(old @ground, @heat, old @heat)
  claim if weather_steps == 1 and day.sunshine(@hour()) == 0.0 {
    @heat.from_sun == old @heat.from_sun
  }

  @clouds.drift(tick_seconds)
  @flight.step(@air.wind, @ticks)
  @focus += (@flight.x() - @focus) * 0.8 * tick_seconds
  @ticks += 1
  if @ticks % ticks_per_air_step == 0 { @step_weather() }
  if @flight.next(@ticks) is some(next) { @fallen = replace(edit @flight, next) }
}

// The x at which the air's open columns begin.
fn World.first_column(self) -> Int { (@focus - air_behind).floor().to_int_clamped() }

fn World.step_weather(edit self) {
  @step_ground(air_seconds)
  @air.step(edit @heat, @first_column(), air_seconds)
}

// The ground keeps up with the clock through the night, so that the dawn has time to warm it.
fn World.step_ground(edit self, seconds: F64) {
  hurried = seconds * day.pace(@ticks)
  sunshine = @weather.brighten(day.sunshine(@hour()))
  @ground.step(edit @heat, @clouds, sunshine, @focus - air_behind, hurried)
}
