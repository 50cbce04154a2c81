// The warm mist that lies on woods and ponds in the evening, when they're worth a tap. It keeps to
// the fields, below the pools and the glider.
import shading { Rgba, Vec2, exp, noise, random, saturate, sin, smoothstep, srgb, vec2 }
import ../rules/grid { Plot }
import ../sim/day
import ../sim/ground
import ../sim/world { World }
import ./fields { Patch, half_width }
import ./view { View }

const fade_ticks = 90
const wisps = 5

// A field that holds fewer degrees than this isn't worth a tap.
const least_degrees = 100.0

const rose = srgb(0xffc0b0)
const peach = srgb(0xffe6cc)

// How thick the mist on a plot is, from 0.0 to 1.0. It's thinner where there's no full plume to be
// had, and gone where there's little or nothing.
pub fn thickness_on(plot: Plot, world: World) -> F32 {
  if not world.ground.fields[plot].cover.saves_warmth() { return 0 }
  spare = ground.degrees_on(world.heat, plot) - least_degrees
  fade_at(world.ticks) * saturate(F32(spare / (ground.ripe_pool - least_degrees)))
}

fn fade_at(ticks: Int) -> F32 {
  today = ticks.floor_mod(day.ticks_per_day)
  since_evening = F32(today - day.ticks_to_evening) / F32(fade_ticks)
  since_dusk = F32(today - day.ticks_to_dusk) / F32(fade_ticks)
  smoothstep(0, 1, since_evening) * smoothstep(1, 0, since_dusk)
}

// Wisps lie one before another, and sway across the field. Each has a pale core and a rosy edge.
// They keep their own light, since a dim veil over dark trees would look like bare earth.
pub fn color_at(view: View, patch: Patch, at: Vec2) -> Rgba {
  spot = vec2(view.x_under(at) - patch.middle, -at.y)
  var depth: F32 = 0
  for k in 0..wisps {
    luck = random(patch.seed +% k)
    center = vec2(sin(view.time * (0.3 + luck * 0.2) + F32(k) * 2.6) * 1.6, 2.5 + F32(k) * 1.35)
    curl = noise(vec2(spot.x * 0.3 + view.time * 0.35, luck * 90)) - 0.5
    offset = (spot - center + vec2(0, curl * 1.2)) / vec2(3 + luck, 0.3 + patch.mist * 0.35)
    depth += exp(-offset.length_squared() * 1.4) * (0.6 + luck * 0.4)
  }

  // Fine strands blow through the wisps, and none of it strays over a hedge.
  strands = noise(vec2(spot.x * 0.35 + view.time * 0.5, spot.y * 3.2 + F32(patch.seed)))
  density = depth * (0.7 + strands * 0.7) * smoothstep(half_width, half_width - 1.2, spot.x.abs())
  color = rose.mix(peach, smoothstep(0, 0.6, density))
  view.lit(color).mix(color, 0.8).with_alpha(min(density, 1) * patch.mist * 0.78)
}
