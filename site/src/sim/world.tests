import ../draw/mist
import ../testing/playing { run_for, run_until }
import ./clouds { shadows_at }
import ./ground { without_plume }
import ./land { Cover }

test "the day begins with pools gathering and a plume on its way" (seed: u8) {
  set_time_limit(3m)
  world = World(seed)
  expect world.ground.fields.count(field => field.has_pool_to_send()) > 20
  expect world.air.warmth.any(degrees => degrees > 1.0)
}

test "the first plume lifts the glider, whatever the country" {
  set_time_limit(3m)
  var world = World(each(1..=4))
  run_for(edit world, 18)
  expect world.flight.height() > 25.0
}

test "left alone, the glider comes down, and another is thrown" {
  set_time_limit(120s)
  var world = World(1)
  while world.fallen is none and world.ticks < day.ticks_to_dusk { world.step() }
  expect world.fallen?.glider.has_landed() == true
  run_for(edit world, 5)
  expect world.flight.is_aloft(world.ticks) and (world.flight.x() - world.focus).abs() < 10.0
}

test "a nudge sends up the pool that it's on, and a cloud that's pulled there shades it" {
  var world = World(11)
  plot =
    world.ground.fields.find_last_where(field => field.has_pool_to_send()) else panic("no pool")
  var nudged = copy world
  nudged.touch([:nudge(land.middle_of(plot))])
  expect nudged.ground.fields[plot].is_rising()

  expect not world.ground.fields[plot].is_held()
  x = land.middle_of(plot)
  run_for(edit world, 1, touches: [:shade(world.clouds.nearest(x), x)])
  expect world.ground.fields[plot].shade == 1.0 and not world.ground.fields[plot].is_rising()
}

test "touches in one tick each send their own pool up, or move their own cloud" {
  var world = World(11)
  run_for(edit world, 1, touches: [:nudge(18.0), :shade(0, -6.0), :nudge(78.0), :shade(1, 54.0)])
  expect [1, 5, 6].map(plot => world.ground.fields[plot].is_rising()) == [true, false, true]
  expect (world.clouds.shadows[0] + 6.0).abs() < 0.01
  expect (world.clouds.shadows[1] - 54.0).abs() < 0.01
}

// The claims say which way heat may go. This sees that it goes on doing so, by fair amounts.
test "through the night and into the second day, the sun keeps its hours and the air still rises" {
  set_time_limit(5m)
  var world = World(3), strongest_lift = 0
  while world.ticks < day.ticks_per_day + day.ticks_per_hour {
    (sun, sky) = (world.heat.from_sun, world.heat.to_sky)
    run_for(edit world, 1)
    if 6.5 < world.hour() < 20.0 { expect world.heat.from_sun > sun }
    if not (5.7 < world.hour() < 21.0) { expect world.heat.from_sun == sun }

    // A second never takes more than a part of what was there, even when the night hurries.
    expect 0 < world.heat.to_sky - sky < (sun - sky) / 4
    if world.ticks > day.ticks_per_day {
      strongest_lift = max(strongest_lift, strongest_low_rise(world))
    }
  }

  expect world.flight.thrown_at == day.ticks_per_day and world.flight.meters_flown() > 100
  expect strongest_lift > glider.sink
}

// The strongest rise that there is low down in the air.
fn strongest_low_rise(world: World) -> Int {
  List.filled_by(grid.columns, column => world.air.wind.up(column, 8)).max() else panic("no air")
}

test "the air's cells keep up with the glider, however far it has gone" {
  set_time_limit(3m)
  var world = World(11)

  // Three laps of the air on, and then one lap of the country as well.
  x = each(600, 1560)
  (world.flight, world.focus) = (Flight(x, 0), F64(x))
  ahead = List.filled_by(6, k => land.middle_of(land.number_at(F64(x)) + 2 + k))
  target = ahead.max_by(at => world.ground.fields[land.plot_at(at)].ripeness) else panic("none")
  column = grid.column_at(target.to_int_clamped())
  expect world.air.wind.up(column, 4) < glider.sink / 2
  world.touch([:nudge(target)])
  run_for(edit world, 5)
  expect world.air.wind.up(column, 4) > glider.sink
}

test "clouds drift a quarter of a cell a second, whatever the air is doing" {
  var world = World(11)
  before = copy world.clouds.shadows
  run_for(edit world, 4)
  for id, shadow in world.clouds.shadows { expect (shadow - before[id] - 1.0).abs() < 0.001 }
}

// A country of ponds, which are too slow to send anything up, and a full pool at x that has just
// been nudged.
fn with_one_plume(glider_x: Int, x: F64) -> World {
  var world = World {
    weather: :fair,
    ticks: 0,
    air: Air.still(),
    ground: Ground.of(List.filled(grid.plot_count, land.Cover.pond)),
    clouds: Clouds(1),
    flight: Flight(glider_x, 0),
    focus: F64(glider_x),
  }

  (plot, amount) = (land.plot_at(x), heat.of_degrees(299.0))
  world.heat.shine(plot, amount)
  world.heat.pass(heat.soil(plot), heat.pool(plot), amount)
  world.step_weather()
  world.touch([:nudge(x)])
  world
}

fn World.is_cold_and_still_over(self, x: Int) -> Bool {
  column = grid.column_at(x)
  every row in 0..grid.rows {
    @air.warmth[grid.cell(column, row)] == 0.0
      and @air.wind.up(column, row).abs() < glider.sink / 10
  }
}

test "a plume that's left behind doesn't turn up again ahead" {
  set_time_limit(2m)
  var world = with_one_plume(0, -30.0)
  run_for(edit world, 4)
  expect not world.is_cold_and_still_over(-30)

  // A wide window now shows the country that's a whole round of the air's cells farther on.
  run_for(edit world, 8)
  expect world.focus + 130.0 > -30.0 + F64(grid.columns)
  expect world.is_cold_and_still_over(-30 + grid.columns)
}

// The widest window shows from 46 cells behind the focus to 132 ahead. The view moves fastest when
// a new glider is made ready.
test "wherever a plume rises and however the view moves on, the air far from it stays undisturbed" {
  set_time_limit(10m)

  // Each plot under the cells has a turn, at a different place on the ring and along the plot.
  (k, is_new_glider) = (each(0..16), each(false, true))
  start = k * 67
  x = F64(start - 46 + k * grid.plot_width)
  var world = with_one_plume(start, x)
  for second in 0..10 {
    if is_new_glider and second == 4 { world.flight = Flight(start + 64, world.ticks) }
    run_for(edit world, 1)
    focus = world.focus.floor().to_int_clamped()
    for far in focus - 46..focus + 132 {
      if (F64(far) - x).abs() > 96.0 { expect world.is_cold_and_still_over(far) }
    }
  }
}

test "a country has the same fields in every weather" {
  (seed, weather) = (each(11, 101), each(Weather.all))
  covers = World(seed, weather: weather).ground.fields.map(field => field.cover)
  expect covers == land.lay_out(seed)
}

// The lid is at 120 m, which is 24 cells.
fn World.is_still_and_cold_above_the_lid(self) -> Bool {
  every k in grid.cell(0, 24)..grid.cell_count {
    (column, row) = (k % grid.columns, k / grid.columns)
    @heat.held(heat.air(k)) == 0
      and @air.wind.up(column, row) == 0
      and @air.wind.across(column, row) == 0
  }
}

test "on a hazy day the glider is thrown from 160 m, and sinks to the lid through still air" {
  var world = World(11, weather: :hazy)
  expect world.flight.meters_up() == 160
  run_for(edit world, 9)
  expect (world.flight.meters_up(), world.flight.meters_flown()) == (120, 136)
  expect world.is_still_and_cold_above_the_lid() and strongest_low_rise(world) > glider.sink
}

test "the lid lasts through the night, however many pools are sent up at it" {
  set_time_limit(5m)
  var world = World(3, weather: :hazy)
  while world.ticks < day.ticks_per_day + day.ticks_per_hour {
    run_for(edit world, 1, touches: [:nudge(world.focus + 30.0)])
    expect world.is_still_and_cold_above_the_lid()
  }

  expect world.flight.thrown_at == day.ticks_per_day and strongest_low_rise(world) > glider.sink
}

test "at noon on a cloudy day, at least two thirds of the country is shaded" {
  set_time_limit(2m)
  var world = World(101, weather: :cloudy)
  while world.hour() < 12.0 { world.step() }
  expect world.ground.fields.sum(field => field.shade) * 3.0 >= F64(grid.plot_count) * 2.0
}

// A plowed field far ahead of the glider.
const far_plot = 35

// Country 101 at noon, with no heat anywhere yet, and one cloud that's far from that field.
fn at_cold_noon(weather: Weather) -> World {
  covers = land.lay_out(101)
  expect covers[far_plot] == :plowed
  World {
    weather,
    ticks: 4 * day.ticks_per_hour,
    air: Air.still(),
    ground: Ground.of(covers),
    clouds: shadows_at([]),
    flight: Flight(0, 0),
  }
}

fn seconds_to_fill(weather: Weather) -> Int {
  var world = at_cold_noon(weather), seconds = 0
  while not world.ground.fields[far_plot].is_rising() {
    run_for(edit world, 1)
    seconds += 1
  }

  seconds
}

test "a plowed field in the open fills in less than half the time on a cloudy day" {
  set_time_limit(2m)
  expect seconds_to_fill(:cloudy) * 2 < seconds_to_fill(:fair)
}

test "however fierce the sun is, a plowed field in full shade gains nothing" {
  var world = at_cold_noon(:cloudy)
  world.clouds.pull(0, land.middle_of(far_plot), 1.0)
  run_for(edit world, 5, touches: [:shade(0, land.middle_of(far_plot))])
  expect world.heat.held(heat.soil(far_plot)) + world.heat.held(heat.pool(far_plot)) == 0
  expect world.ground.fields[far_plot + 2].ripeness > 0.0
}

// The middle of the field that's this far ahead of the glider.
fn World.field_ahead(self, cover: Cover, meters: Int) -> F64 {
  x = land.middle_of(land.number_at(@flight.x() + F64(meters) / 5.0))
  expect ((x - @flight.x()) * 5.0 - F64(meters)).abs() < 1.0
  expect @ground.fields[land.plot_at(x)].cover == cover
  x
}

// What a step of the ground would now add to the air, less what it would without this plot's plume.
fn World.next_gift(self, plot: grid.Plot) -> Int {
  var rising = copy self, still = World { ..self, ground: without_plume(@ground, plot) }
  rising.step_ground(air_seconds)
  still.step_ground(air_seconds)
  rising.heat.account().air - still.heat.account().air
}

// All that a plume gave to the air, and the tick at which it was over.
data Outcome { degrees: F64, ended_at: Int }

fn Outcome.gave(self, degrees: Int) -> Bool { (@degrees - F64(degrees)).abs() < 1.5 }

// Taps x in a copy of the world, and again after some seconds if that's asked for.
fn World.try_tap(self, x: F64, again_after: Int = 0) -> Outcome {
  var world = copy self, given = 0
  world.touch([:nudge(x)])
  while world.ground.fields[land.plot_at(x)].is_rising() {
    if world.ticks == @ticks + again_after * ticks_per_second { world.touch([:nudge(x)]) }
    if (world.ticks + 1) % ticks_per_air_step == 0 { given += world.next_gift(land.plot_at(x)) }
    world.step()
  }

  Outcome { degrees: F64(given) / F64(heat.per_degree), ended_at: world.ticks }
}

// An hour takes 20 seconds, so 17:00 is 180 seconds after the throw, and dusk is 240.
test "in country 69, woods and ponds give a full plume from 17:00 until dusk, and only then" {
  set_time_limit(10m)
  var world = World(69)
  run_until(edit world, 170 * 60)
  half_past_four = copy world
  run_until(edit world, 180 * 60 - 1)
  just_before_five = copy world
  world.step()
  pond = world.field_ahead(:pond, 92)
  plume = world.try_tap(pond)
  expect plume.gave(300) and (plume.ended_at - 191 * 60).abs() <= ticks_per_air_step
  expect world.try_tap(pond, again_after: 3) == plume
  expect half_past_four.try_tap(pond).gave(56)
  expect just_before_five.try_tap(pond, again_after: 3).gave(64)
  expect world.try_tap(world.field_ahead(:meadow, 212)).gave(103)

  run_until(edit world, 200 * 60)
  shaded_pond = world.field_ahead(:pond, 266)
  expect world.ground.fields[land.plot_at(shaded_pond)].shade > 0.8
  expect world.try_tap(shaded_pond).gave(300)

  run_until(edit world, 230 * 60)
  wood = world.field_ahead(:wood, 207)
  late = world.try_tap(wood)
  expect late.gave(300) and late.ended_at > day.ticks_to_dusk

  // The ground hurries with the clock after dusk, so this plume takes 8 seconds and not 11.
  run_until(edit world, 239 * 60)
  hurried = world.try_tap(wood)
  expect hurried.gave(300) and (hurried.ended_at - 247 * 60).abs() <= ticks_per_air_step
  run_until(edit world, day.ticks_to_dusk - 1)
  expect world.try_tap(wood).gave(300)
  run_until(edit world, 241 * 60)
  expect world.try_tap(wood).gave(186)
}

test "on a hazy evening a wood gives a full plume, which flattens under the lid" {
  set_time_limit(10m)
  var world = World(101, weather: :hazy)
  run_until(edit world, 200 * 60)
  wood = world.field_ahead(:wood, 139)
  expect world.flight.is_aloft(world.ticks) and world.try_tap(wood).gave(300)

  var untapped = copy world
  world.touch([:nudge(wood)])
  run_until(edit world, 212 * 60)
  run_until(edit untapped, 212 * 60)
  expect world.warmer_width(untapped, 22) > 2 * world.warmer_width(untapped, 9) > 0
  expect world.is_still_and_cold_above_the_lid()
}

// How many cells of a row are clearly warmer than in the other world.
fn World.warmer_width(self, other: World, row: grid.Row) -> Int {
  List
    .filled_by(grid.columns, column => grid.cell(column, row))
    .count(k => @air.warmth[k] > other.air.warmth[k] + 0.2)
}

// The world at another tick, with the air's cells over this plot.
fn World.moved_to(self, plot: grid.Plot, ticks: Int) -> World {
  x = plot * grid.plot_width - 40
  World { ..self, ticks, flight: Flight(x, ticks), focus: F64(x) }
}

test "on any cloudy evening a sunlit pond gives a full plume, and one that has lain in shade none" {
  set_time_limit(10m)
  var world = World(69, weather: :cloudy)
  run_until(edit world, 190 * 60)
  ponds = List
    .filled_by(grid.plot_count, plot => land.plot_of(plot))
    .filter(plot => world.ground.fields[plot].cover == :pond)
    .sorted_by(plot => world.heat.held(heat.soil(plot)))
  [shaded, .., sunlit] = ponds else panic("there are too few ponds")
  for ticks in [world.ticks, world.ticks + 2 * day.ticks_per_day] {
    expect world.moved_to(sunlit, ticks).try_tap(land.middle_of(sunlit)).gave(300)
    expect world.moved_to(shaded, ticks).try_tap(land.middle_of(shaded)).gave(0)
  }
}

test "an empty pond and a nearly empty wood have no mist, and a tap still gives what there is" {
  set_time_limit(5m)
  var world = World(101, weather: :cloudy)
  run_until(edit world, 200 * 60)
  (pond, wood) = (world.field_ahead(:pond, 211), world.field_ahead(:wood, 91))
  plots = [pond, wood, world.field_ahead(:wood, -28)].map(x => land.plot_at(x))
  expect plots.map(plot => ground.degrees_on(world.heat, plot).round()) == [0.0, 40.0, 761.0]
  expect world.try_tap(wood).gave(117)
  expect plots.map(plot => F64(mist.thickness_on(plot, world))) == [0.0, 0.0, 1.0]
}

// The air is chaotic, so the least change to the world shows in these figures.
test "a day with no presses ends with exactly these figures, to the unit of heat" {
  set_time_limit(10m)
  (weather, figures) = each(
    (Weather.fair, [1616802177, 46812309, 89429866, 38699891]),
    (Weather.cloudy, [798937688, 26052877, 32668354, 47881656]),
    (Weather.hazy, [1616802177, 46812309, 89429881, 59760000]),
  )

  var world = World(69, weather: weather)
  run_until(edit world, 300 * 60)
  account = world.heat.account()
  expect [account.sun, account.soil, account.pools, world.flight.glider.x] == figures
}
