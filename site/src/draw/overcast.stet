// A cloudy day's look: rank upon rank of far clouds, and sunbeams in the gaps between the near
// ones.
import shading { Quad, Rgb, Vec2, exp, floor, noise, random, rgb, sin, smoothstep, vec2, white }
import ../sim/clouds
import ./shade { Cloud }
import ./view { View, field_depth }

const reach = F32(clouds.reach)
const ranks = 7

// The far clouds are dim, so that nobody takes one for a plume or for a cloud that can be moved.
// Each rank is lower, smaller and slower than the last, and lies in front of its foot.
pub fn over_sky(view: View, at: Vec2, behind: Rgb) -> Rgb {
  var color = behind
  for k in 0..ranks {
    size = exp(F32(ranks - 1 - k) * 0.32)
    x = (at.x - view.middle() * (1 - size * 0.04)) / size - view.time * 0.03
    swell = 12.6 + noise(vec2(x * 0.11, F32(k) * 9)) * 4.2 - at.y / size
    inside = (swell + puffs(x + F32(k) * 17)) * size
    belly = view.light.high_sky.mix(view.light.low_sky, 0.5 / size.powi(3))
    lining =
      exp(-max(swell + 1, 0) * 0.75) * (0.03 + 0.26 / size) * (1 + view.cover(inside - 0.25) * 0.5)
    color = color.mix(belly.mix(view.light.low_sky, lining), view.cover(-inside) * 0.9)
  }

  color
}

// The height of an endless row of round puffs, which overlap.
fn puffs(x: F32) -> F32 {
  var top: F32 = 0
  for k in 0..3 {
    slot = floor(x / 1.7) + F32(k - 1)
    luck = random(slot.to_int_clamped(-100_000_000, 100_000_000))
    (radius, across) = (1.2 + luck * luck * 1.1, x - (slot + 0.5) * 1.7)
    top = max(top, max(radius * radius - across * across, 0).sqrt() - radius * 0.45)
  }

  top
}

// From the fields' near edge up to the clouds.
pub fn quad(view: View) -> Quad {
  (bottom, top) = (-field_depth - 1, shade.base + 8)
  Quad.rectangle(vec2(view.middle(), (top + bottom) / 2), vec2(view.size.x, top - bottom), 0)
}

// How much of the sun gets to this place. Ground that's under two shadows is only shaded once.
fn openness(view: View, at: Vec2, sky: [Cloud]) -> F32 {
  x = view.x_under(at)
  var inside: F32 = -reach
  for cloud in sky { inside = max(inside, reach - (x - cloud.shadow).abs()) }
  smoothstep(0.1, -0.9, inside)
}

fn daylight(view: View) -> F32 { smoothstep(-0.02, 0.2, sin(view.sun_angle)) }

// What the colors behind are multiplied by. It's lighter than a fair day's shade, since the player
// has to tell the fields apart through it.
pub fn tint_at(view: View, at: Vec2, sky: [Cloud]) -> Rgb {
  depth = smoothstep(30, 0, at.y) * 0.25 + smoothstep(3, -0.5, at.y) * 0.55
  white.mix(rgb(0.24, 0.33, 0.55), (1 - openness(view, at, sky)) * depth * daylight(view))
}

// The light that a sunbeam adds.
pub fn beam_at(view: View, at: Vec2, sky: [Cloud]) -> Rgb {
  rays = noise(vec2(view.x_under(at) * 0.7, view.time * 0.2))
  in_air = (0.07 + smoothstep(5, 45, at.y) * 0.13) * (0.55 + rays * 0.9)
  glow = 0.012 + (in_air - 0.012) * smoothstep(-1, 2, at.y)
  fade = smoothstep(shade.base + 8, shade.base - 5, at.y)
  view.lit(rgb(1.15, 0.92, 0.36)) * (openness(view, at, sky) * glow * fade * daylight(view))
}
