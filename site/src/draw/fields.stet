// The strip of fields that the glider is crossing, and the hedge in front of them.
import shading {
  Quad, Rgb, Rgba, Vec2, exp, fract, noise, random, rgb, sin, smoothstep, srgb, vec2,
}
import ../rules/grid
import ../sim/land { Cover }
import ../sim/world { World }
import ./mist
import ./shapes
import ./sky
import ./view { View, field_depth }

pub const half_width: F32 = F32(grid.plot_width) / 2

// One plot as it's drawn. `seed` makes it differ from the others that have its cover.
pub data Patch { middle: F32, seed: Int, cover: Cover, ripeness: F32, shade: F32, mist: F32 }

pub fn in_view(world: World, view: View) -> List<Patch> {
  first = land.number_at(F64(view.corner.x)) - 1
  last = land.number_at(F64(view.corner.x + view.size.x)) + 1
  List.filled_by(last - first + 1, k => {
    plot = land.plot_of(first + k)
    field = world.ground.fields[plot]
    Patch {
      middle: F32(land.middle_of(first + k)),
      seed: plot * 100,
      cover: field.cover,
      ripeness: F32(field.ripeness),
      shade: F32(field.shade),
      mist: mist.thickness_on(plot, world),
    }
  })
}

pub fn Patch.quad(self, view: View) -> Quad {
  (far, near) = (view.on_ground(@middle, 0), view.on_ground(@middle, field_depth + 1))
  Quad { center: far.mix(near, 0.5), across: vec2(half_width * 1.4, 0), down: (near - far) / 2 }
}

// `spot` is in cells, from the middle of the plot's far edge, and its y comes toward the viewer.
pub fn Patch.color_at(self, view: View, at: Vec2) -> Rgba? {
  spot = vec2(view.x_under(at) - @middle, -at.y)
  if spot.x.abs() > half_width + view.pixel { return none }

  mottle = noise(spot * vec2(0.35, 0.7) + vec2(F32(@seed), 0))
  verge = spot.x.abs() - half_width + 0.3 + noise(vec2(spot.y * 1.4, @middle + spot.x)) * 0.25
  ground = @crop(view, spot, mottle).mix(srgb(0x3d7038), view.cover(-verge)) * (0.9 + mottle * 0.2)
  var color = view.lit(ground)
  if @cover == :pond { color = over_pond(view, spot, @seed, color) }

  // The far edge is hazier, and glows where a pool of warm air lies on it.
  glow = @ripeness * exp(-spot.y * 0.6) * smoothstep(half_width, 2, spot.x.abs()) * 0.4
  color
    .mix(view.light.low_sky, exp(-spot.y * 0.4) * 0.07)
    .mix(view.lit(rgb(1, 0.45, 0.1)), glow)
    .opaque()
}

fn Patch.crop(self, view: View, spot: Vec2, mottle: F32) -> Rgb {
  grain = noise(spot * vec2(5, 2.2))
  match @cover {
    :plowed => {
      furrow = sin((spot.x + sin(spot.y * 0.45 + F32(@seed)) * 0.3) * 6.5 + grain)
      srgb(0x35211d).mix(srgb(0x64402c), smoothstep(-0.6, 0.8, furrow))
    }
    :wheat => {
      gust = noise(vec2(spot.x * 0.25 - view.time * 0.5, spot.y * 0.6 + F32(@seed)))
      tramline = smoothstep(0.42, 0.5, (fract(spot.x / 3) - 0.5).abs())
      srgb(0xd09a36).mix(srgb(0xf6d878), gust * 0.7 + grain * 0.3) * (1 - tramline * 0.22)
    }
    :meadow => srgb(0x6cab48)
      .mix(srgb(0xa6cd62), mottle * 0.7 + grain * 0.3)
      .mix(srgb(0xfff6d0), daisies(spot))
    :wood => srgb(0x27523a).mix(srgb(0x3d7040), grain)
    :pond => srgb(0x5a9a4c).mix(srgb(0x7fb458), grain)
    :roofs => {
      lane = (spot.x - sin(spot.y * 0.45 + F32(@seed)) * 1.2).abs() - 0.5 - spot.y * 0.06
      srgb(0x7ea454).mix(srgb(0x93b05e), grain).mix(srgb(0xdcc79c), view.cover(lane))
    }
  }
}

fn daisies(spot: Vec2) -> F32 {
  smoothstep(0.88, 0.94, noise(spot * vec2(4, 6))) * smoothstep(0.4, 0.7, noise(spot * 0.5))
}

// The water shows the sky, upside down and broken by ripples.
fn over_pond(view: View, spot: Vec2, seed: Int, bank: Rgb) -> Rgb {
  wobble = noise(spot * 0.4 + vec2(random(seed) * 90, 0))
  shore = shapes.oval(spot, vec2(0, 4.2), vec2(5.6, 3.1)) + wobble * 0.8 - 0.2
  ripple = noise(vec2(spot.x * 0.7 + view.time * 0.3, spot.y * 4.5 - view.time * 0.4))
  water = sky.gradient(view, 9 + spot.y * 3.5 + ripple * 5) * rgb(0.62, 0.82, 0.9)
  glint = smoothstep(0.78, 0.86, ripple) * 0.45
  bank
    .mix(view.lit(srgb(0xb8a878)), view.cover(shore - 0.25))
    .mix(water.mix(view.light.low_sky, glint), view.cover(shore))
}

// The foreground reaches from just above the fields' near edge to the bottom of the window.
pub fn foreground_quad(view: View) -> Quad {
  (top, bottom) = (2.5 - field_depth, view.corner.y)
  Quad.rectangle(vec2(view.middle(), (top + bottom) / 2), vec2(view.size.x, top - bottom), 0)
}

// Three rows of bushes, each nearer and darker than the last, and quicker to go by.
pub fn foreground_at(view: View, at: Vec2) -> Rgba {
  var color = rgb(0, 0, 0), alpha: F32 = 0
  for k in 0..3 {
    row = F32(k)
    x = at.x + view.middle() * (0.26 + row * 0.16)
    leaves = noise(vec2(x, at.y) * 1.7)
    top = 0.2
      - field_depth
      - row * row * 1.1
      - row * 0.9
      + noise(vec2(x * 0.17, row * 5)) * 1.1
      + sin(x * 0.8 + noise(vec2(x * 0.3, row)) * 4).abs() * 0.6
    inside = view.cover(at.y - top - leaves * 0.3)
    sunlit = smoothstep(1.4, 0, top - at.y + leaves * 0.8) * (0.6 - row * 0.2)
    leaf = srgb(0x1f4a36).mix(srgb(0x0c2224), row / 2).mix(srgb(0x4b8444), sunlit)
    color = color.mix(view.lit(leaf), if k == 0 { 1 } else { inside })
    alpha = max(alpha, inside)
  }

  color.with_alpha(alpha)
}
