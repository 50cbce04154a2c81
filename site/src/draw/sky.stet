// The backdrop: the sky with its sun, moon and stars, and the far hills.
import math { pi }
import shading {
  Rgb, Vec2, exp, floor, fract, noise, random, rgb, sin, smoothstep, sqrt, srgb, vec2,
}
import ./haze
import ./overcast
import ./shapes { circle }
import ./view { View }

const hill_green = srgb(0x4f8f6a)
const hill_gold = srgb(0x9db565)
const hill_trees = srgb(0x2c6553)

pub fn backdrop(view: View, at: Vec2) -> Rgb {
  var color = open_sky(view, at)
  if at.y > 21 { return color }
  for range in 0..3 { color = over_hills(view, at, F32(range), color) }
  color
}

// Blending the colors' square roots keeps the middle of the sky from turning gray.
pub fn gradient(view: View, height: F32) -> Rgb {
  root =
    view.light.high_sky.map(sqrt).mix(view.light.low_sky.map(sqrt), exp(-max(height - 8, 0) / 16))
  root * root
}

fn open_sky(view: View, at: Vec2) -> Rgb {
  // Very far things stay where they are in the window.
  far = at - vec2(view.middle(), 0)
  drawn_out =
    vec2(far.x * 0.025 + view.time * 0.01, (far.y - far.x * 0.08) * 0.25 + noise(far * 0.05) * 2)
  streaks = noise(drawn_out) * 0.65 + noise(drawn_out * vec2(2.7, 4.3)) * 0.35
  cirrus = smoothstep(0.5, 1, streaks).powi(2) * 0.3
  air = if view.lid() is some(lid) {
    haze.clear_sky(view, at.y - lid)
  } else {
    gradient(view, at.y)
  }

  var sky = air.mix(view.light.low_sky, cirrus) + stars(view, far)
  if view.lid() is some(lid) { sky = haze.over_sky(view, at, lid, sky) }
  if view.weather == :cloudy { sky = overcast.over_sky(view, at, sky) }
  with_moon(view, at, with_sun(view, at, sky))
}

fn with_sun(view: View, at: Vec2, sky: Rgb) -> Rgb {
  sun = view.orbit(view.sun_angle)
  outside = circle(at, sun, 3.4)
  color = rgb(1, 0.6, 0.25).mix(rgb(1, 0.96, 0.76), smoothstep(10, 30, sun.y))
  glare: F32 = if view.weather == :cloudy { 1.4 } else { 1 }
  halo = exp(-max(outside, 0) / (5 * glare)) * 0.5 * glare * smoothstep(-8, 8, sun.y)
  sky.mix(color, max(halo, view.cover(outside)))
}

pub fn moon_at(view: View) -> Vec2 { view.orbit(view.sun_angle - pi) * vec2(1, 0.55) + vec2(0, 2) }

fn with_moon(view: View, at: Vec2, sky: Rgb) -> Rgb {
  moon = moon_at(view)
  crescent = max(circle(at, moon, 2.6), -circle(at, moon + vec2(1.2, 0.7), 2.3))
  halo = exp(-(at - moon).length() / 4) * 0.1
  sky.mix(rgb(0.9, 0.92, 0.8), max(halo, view.cover(crescent)) * view.light.night)
}

// Each square of the sky has one star, at its own place in the square.
fn stars(view: View, at: Vec2) -> Rgb {
  square = (at / 3.5).map(floor)
  seed = (square.x * 3 + square.y * 1013).to_int_clamped(-1_000_000, 1_000_000)
  star = (square + vec2(random(seed), random(seed + 1)) * 0.8 + 0.1) * 3.5
  brightness = random(seed + 2).powi(4) * (0.8 + 0.2 * sin(view.time * 2 + square.x * 5))
  visible = view.light.night.powi(2) * smoothstep(12, 30, at.y)
  rgb(0.9, 0.9, 1) * (smoothstep(0.19, 0.03, (at - star).length()) * brightness * visible)
}

// Range 0 is the farthest, so it's the highest, the haziest and the slowest to go by.
fn over_hills(view: View, at: Vec2, range: F32, behind: Rgb) -> Rgb {
  x = at.x - view.middle() * (0.9 - range * range * 0.09) + range * 300
  ridge = 8.5
    - range * 3.3
    + noise(vec2(x * (0.022 + range * 0.005), range)) * (9 - range * 1.6)
    + noise(vec2(x * 0.08, range + 9)) * (2.2 - range * 0.8)
  copses = smoothstep(0.5, 0.75, noise(vec2(x * 0.13, range + 20))) * range * 0.45
  treetops = ridge + copses * (0.55 + noise(vec2(x * 1.5, range)) * 0.7)
  if at.y > treetops + view.pixel { return behind }

  land =
    patchwork(x, ridge - at.y, range).mix(hill_trees, view.cover(ridge - at.y) * min(copses * 9, 1))
  is_hazy = view.weather == :hazy
  extra_fade =
    smoothstep(0, 9, ridge - at.y) * 0.14 + (if is_hazy { 0.08 + range * 0.06 } else { 0 })
  far_air = view.light.low_sky.mix(view.light.high_sky, if is_hazy { 0.5 } else { 0.4 })
  behind.mix(
    view.lit(land).mix(far_air, 0.74 - range * 0.27 + extra_fade),
    view.cover(at.y - treetops),
  )
}

// Distant fields, which follow the curve of their hill.
fn patchwork(x: F32, below_ridge: F32, range: F32) -> Rgb {
  row = below_ridge / (1.4 + range * 0.5) + x * 0.03
  column = (x + below_ridge * 2.2) / (6 + range * 3) + floor(row) * 0.37
  crop = random((floor(column) * 31 + floor(row)).to_int_clamped(-100_000_000, 100_000_000))
  hedge = max(
    smoothstep(0.42, 0.5, (fract(row) - 0.5).abs()),
    smoothstep(0.47, 0.5, (fract(column) - 0.5).abs()),
  )
  hill_green.mix(hill_gold, crop * crop * range * 0.5).mix(hill_trees, hedge * range * 0.22)
}
