import ../sim/land
import ./light

test "the mist comes and goes over a second and a half, from 17:00 and from dusk, on every day" {
  morning = each(0, 3) * day.ticks_per_day
  for (seconds, fade) in [
    (0.0, 0.0), (180.0, 0.0), (180.75, 0.5), (181.5, 1.0), (240.0, 1.0), (240.75, 0.5),
    (241.5, 0.0), (289.0, 0.0),
  ] {
    expect F64(fade_at(morning + (seconds * 60.0).to_int_clamped())) == fade
  }
}

test "it lies on every wood and pond and nowhere else, and is thickest where a full plume waits" {
  set_time_limit(5m)
  var world = World(69, weather: :cloudy), seen = Set<Bool>()
  while world.hour() < 17.5 { world.step() }
  for plot, field in world.ground.fields {
    thickness = thickness_on(land.plot_of(plot), world)
    if field.cover is :wood | :pond {
      is_full = ground.plumes_in(world.heat, land.plot_of(plot)) >= 1.0
      expect thickness >= 0.4 and (thickness == 1) == is_full
      _ = seen.add(is_full)
    } else {
      expect thickness == 0
    }
  }

  expect seen.size == 2
}

// Pools stand on the fields' far edge, and the glider lands there.
test "it keeps below the pools and the glider" (time: u16, seed: u16) {
  view = View {
    corner: vec2(-50, -17),
    size: vec2(100, 74),
    pixel: 0.1,
    time: F32(time) / 10,
    sun_angle: 2.5,
    light: light.Light.at(18.0),
  }

  patch = Patch {
    middle: 0,
    seed,
    cover: :wood,
    ripeness: 1,
    shade: 0,
    mist: 1,
    is_releasing: false,
  }

  for x in -6..=6 { expect color_at(view, patch, vec2(F32(x), -0.7)).a < 0.02 }
}
