import ../rules/heat
import ./light

test "the mist comes and goes over a second and a half, from 17:00 and from dusk, on every day" {
  morning = each(0, 3) * day.ticks_per_day
  for (seconds, fade) in [
    (0.0, 0.0), (180.0, 0.0), (180.75, 0.5), (181.5, 1.0), (240.0, 1.0), (240.75, 0.5),
    (241.5, 0.0), (289.0, 0.0),
  ] {
    expect F64(fade_at(morning + (seconds * 60.0).to_int_clamped())) == fade
  }
}

// This cloudy evening has woods and ponds that are empty, that are full, and that are in between.
test "it lies only on woods and ponds, and thickens evenly from none at 100 degrees to full at 300" {
  set_time_limit(5m)
  var world = World(102, weather: :cloudy), hundreds_seen = Set<Int>()
  for hour in [17.5, 18.5, 19.5] {
    while world.hour() < hour { world.step() }
    for plot in 0..grid.plot_count {
      thickness = F64(thickness_on(plot, world))
      units = world.heat.held(heat.soil(plot)) + world.heat.held(heat.pool(plot))
      degrees = F64(units) / 10_000.0
      is_wood_or_pond = world.ground.fields[plot].cover is :wood | :pond
      if is_wood_or_pond { _ = hundreds_seen.add(min(units / 1_000_000, 3)) }
      if not is_wood_or_pond or degrees < 100.0 {
        expect thickness == 0.0
      } else if degrees < 300.0 {
        expect (100.0 + thickness * 200.0 - degrees).abs() < 0.01
      } else {
        expect thickness == 1.0
      }
    }
  }

  expect hundreds_seen.size == 4
}

// Pools stand on the fields' far edge, and the glider lands there.
test "it keeps below the pools and the glider" (time: u16, seed: u16) {
  view = View {
    corner: vec2(-50, -17),
    size: vec2(100, 74),
    pixel: 0.1,
    time: F32(time) / 10,
    sun_angle: 2.5,
    light: light.Light.at(18.0),
  }

  patch = Patch { middle: 0, seed, cover: :wood, ripeness: 1, shade: 0, mist: 1 }

  for x in -6..=6 { expect color_at(view, patch, vec2(F32(x), -0.7)).a < 0.02 }
}
