// The clouds, and the shafts of shade that they cast on the fields.
import shading { Quad, Rgb, Rgba, Vec2, noise, random, rgb, sin, smoothstep, srgb, vec2, white }
import ../sim/clouds { Clouds }
import ../sim/land
import ./shapes
import ./view { View, field_depth }

const reach = F32(clouds.reach)
pub const base: F32 = 49
const puffs = 6

// A cloud is cut off flat this far below its base, and a held one has an outline this wide.
const belly_depth: F32 = 0.3
const outline_width: F32 = 0.3

// No part of a cloud is drawn lower than this. layout.stet keeps the messages below it.
pub const underside = base - belly_depth - outline_width

const cloud_top = srgb(0xffffff)
const cloud_belly = srgb(0xa9bfdc)
const held_outline = srgb(0xffe08a)

// `shadow` is the middle of its shadow on the ground.
pub data Cloud { shadow: F32, seed: Int, is_held: Bool }

pub fn in_view(sky: Clouds, view: View) -> List<Cloud> {
  List
    .filled_by(sky.shadows.size, id => Cloud {
      shadow: view.middle() + F32(land.gap(F64(view.middle()), sky.shadows[id])),
      seed: id * 20,
      is_held: sky.held.has(id),
    })
    .filter(cloud => view.shows(cloud.shadow, 24))
}

fn Cloud.center(self, view: View) -> Vec2 {
  vec2(@shadow + view.sun_lean() * base, base + random(@seed) * 1.2)
}

pub fn Cloud.quad(self, view: View) -> Quad {
  Quad.rectangle(@center(view) + vec2(0, 3), vec2(reach * 2 + 5, 9), 0)
}

pub fn Cloud.color_at(self, view: View, at: Vec2) -> Rgba {
  spot = at - @center(view)
  outside = @distance_to(spot, view.time)

  // The lit part is the same shape, moved a little toward the sun.
  toward_sun = vec2(view.sun_lean() * 3, 1.1)
  lit = smoothstep(0.25, -0.25, @distance_to(spot - toward_sun, view.time))
  body = view.lit(cloud_belly.mix(cloud_top, lit * 0.6 + smoothstep(0, 4, spot.y) * 0.4))
  color = body.mix(view.light.low_sky, smoothstep(2.5, -1, spot.y) * 0.4)
  if not @is_held { return color.with_alpha(view.cover(outside)) }
  held_outline.mix(color, view.cover(outside)).with_alpha(view.cover(outside - outline_width))
}

// A row of slowly breathing puffs, biggest in the middle, and cut off flat underneath.
fn Cloud.distance_to(self, spot: Vec2, time: F32) -> F32 {
  var nearest = shapes.line(spot, vec2(1 - reach, 0.6), vec2(reach - 1, 0.6)) - 1
  for k in 0..puffs {
    along = F32(k) / F32(puffs - 1) * 2 - 1
    luck = random(@seed +% k +% 1)
    radius = 1.3 + (1 - along * along) * (0.5 + luck * 1.4) + sin(time * 0.4 + luck * 40) * 0.12
    center = vec2(along * (reach - 1.9) + luck - 0.5, radius * (0.55 + luck * 0.4))
    nearest = min(nearest, shapes.circle(spot, center, radius))
  }

  max(nearest, -belly_depth - spot.y)
}

// The shaft leans with the sun, and the shadow below it widens with the fields, so each has a quad.
pub fn Cloud.shaft_quad(self, view: View) -> Quad {
  (foot, head) = (vec2(@shadow, 0), @center(view))
  Quad { center: foot.mix(head, 0.5), across: vec2(reach + 1, 0), down: (foot - head) / 2 }
}

pub fn Cloud.shadow_quad(self, view: View) -> Quad {
  (far, near) = (view.on_ground(@shadow, 0), view.on_ground(@shadow, field_depth + 1))
  Quad { center: far.mix(near, 0.5), across: vec2(reach * 1.5, 0), down: (near - far) / 2 }
}

// What the colors behind the shade are multiplied by.
pub fn Cloud.tint_at(self, view: View, at: Vec2) -> Rgb {
  offset = view.x_under(at) - @shadow
  inside = smoothstep(reach + 0.5, reach - 0.7, offset.abs())
  rays = 0.8 + 0.4 * noise(vec2(offset * 0.7 + F32(@seed), view.time * 0.15))
  in_air = (0.2 + 0.22 * smoothstep(20, 0, at.y)) * rays
  depth = in_air + (0.9 - in_air) * smoothstep(3, -0.5, at.y)
  daylight = smoothstep(-0.02, 0.2, sin(view.sun_angle))
  off_sun = smoothstep(3.5, 12, (at - view.orbit(view.sun_angle)).length())
  white.mix(rgb(0.2, 0.27, 0.5), inside * depth * daylight * max(off_sun, smoothstep(8, 2, at.y)))
}
