// Warm air, drawn as layers of colored tissue: one more for each doubling of its temperature. Pools
// on the ground and plumes in the sky share the look, since one turns into the other.
import graphics as g
import shading {
  Quad, Rgb, Rgba, Vec2, exp, floor, fract, log2, mix, noise, saturate, sin, smoothstep, srgb, vec2,
}
import ./air_map { AirMap }
import ./fields { Patch }
import ./view { View }

const pale_aqua = srgb(0xb8f4f4)
const dusk_pink = srgb(0xffa0c8)
const cream = srgb(0xfdffd8)
const butter = srgb(0xffec94)
const amber = srgb(0xffbc52)
const ember = srgb(0xffd8a0)
const sinking_blue = srgb(0x1c3c96)

// The outermost layer begins at this many degrees.
const faintest: F32 = 0.02

// `layers` counts from 0.0 at the outer edge, and `blur` is how much it changes over one pixel.
// Thin gold over blue would look gray, so the outer layers are pale and cool.
fn tissue(view: View, layers: F32, blur: F32) -> Rgba {
  if layers <= 0 { return pale_aqua.with_alpha(0) }
  part = fract(layers)
  stepped = floor(layers) + smoothstep(0, blur * 1.5, part) * 0.55 + part * 0.45
  color = pale_aqua
    .mix(dusk_pink, saturate(view.light.night * 3))
    .mix(cream, smoothstep(1.5, 4.5, stepped))
    .mix(butter, smoothstep(4, 6, stepped))
    .mix(amber, smoothstep(6, 8.5, stepped))
  rim = smoothstep(blur * 2.4, blur * 1.2, part) * smoothstep(0, blur * 1.2, part)
  alpha = min(stepped * 0.035 + stepped * stepped * 0.015, 0.86) + rim * min(stepped * 0.06, 0.14)
  glowing(view, color.mix(cream, rim * 0.4)).with_alpha(alpha)
}

// Warm air keeps some color of its own after dark, like an ember.
pub fn glowing(view: View, color: Rgb) -> Rgb {
  view.lit(color).mix(color * ember, min(0.15 + view.light.night * 2.5, 0.9))
}

pub fn sky_quad(view: View) -> Quad {
  Quad.rectangle(vec2(view.middle(), air_map.top / 2 + 1), vec2(view.size.x, air_map.top + 2), 0)
}

// `lag` is the seconds since the air last moved. Looking that far upwind smooths over its steps.
pub fn plumes_at(view: View, air: AirMap, lag: F32, pixel: g.Fragment) -> Rgba {
  at = pixel.position_2d()
  wind = air.at(at).wind
  fade = smoothstep(air_map.top + 1.5, air_map.top - 3, at.y)
  degrees = air.smooth_warmth(at - wind * lag) * fade
  layers = log2(max(degrees, 0.001) / faintest) + billows(view, at, wind) * 1.6
  warm = tissue(view, layers, pixel.derivative(_ => layers).length() + 0.001)
  cool = smoothstep(-0.25, -2.4, wind.y) * 0.26 * (1 - warm.a)
  alpha = warm.a + cool
  warm.rgb()
    .mix(view.lit(sinking_blue), cool / max(alpha, 0.001))
    .with_alpha(alpha * view.under_lid(at.y))
}

// Lumps that ride on the wind. They'd be stretched without end, so two sets take turns, and each
// starts afresh while the other is showing.
fn billows(view: View, at: Vec2, wind: Vec2) -> F32 {
  phase = fract(view.time / 2.4)
  first = noise((at - wind * (phase - 0.5) * 2.4) * 0.36)
  second = noise((at - wind * (fract(phase + 0.5) - 0.5) * 2.4) * 0.36 + 17)
  mix(first, second, smoothstep(0, 1, (phase * 2 - 1).abs())) - 0.5
}

// Pools sit on top of the far hedge, so that it doesn't hide a small one.
const hedge_height: F32 = 0.6
const tallest_pool: F32 = 6.4

pub fn pool_quad(patch: Patch) -> Quad {
  Quad.rectangle(
    vec2(patch.middle, tallest_pool * 0.7 - 0.6),
    vec2(fields.half_width * 2.2, tallest_pool * 1.4 + 1.2),
    0,
  )
}

// A pool swells as it fills, and trembles when it's nearly ripe, unless shade is holding it still.
pub fn pool_at(view: View, patch: Patch, pixel: g.Fragment) -> Rgba {
  at = pixel.position_2d() - vec2(patch.middle, hedge_height)
  fullness = min(patch.ripeness, 1.15)
  unrest = smoothstep(0.7, 1, fullness) * smoothstep(0.6, 0.4, patch.shade)
  sway = sin(at.x * 0.7 + view.time * 1.3 + patch.middle) * 0.04
    + sin(at.x * 1.6 - view.time * 7) * sin(view.time * 4) * 0.07 * unrest
  radii =
    vec2(fields.half_width * (0.8 + fullness * 0.2), tallest_pool * fullness * (1 + sway) + 0.01)
  inside = 1 - (vec2(at.x, max(at.y, 0)) / radii).length()
  layers = max(inside, -1) * (5.5 + fullness * 3.5) * (2.2 - inside * 1.2)
  color = tissue(view, layers, pixel.derivative(_ => layers).length() + 0.001)
  color.rgb().with_alpha(color.a * smoothstep(-1.8, -0.5, at.y) * smoothstep(0.04, 0.14, fullness))
}
