// Streaks that show which way the air is going: bright where it rises, and dark where it sinks.
// Each is led by a speck that drifts with the wind, on the GPU.
import gpu
import graphics as g
import math { pi }
import shading { Rgba, Vec2, modulo, random, sin, smoothstep, srgb, vec2 }
import ../rules/grid
import ./air_map { AirMap }
import ./view { View }
import ./warmth

const count = 2000
const life_seconds: F32 = 4
const ring = F32(grid.columns)

// A streak is a ribbon along the way that the wind has brought its speck in the last two seconds.
const joints = 8
const seconds_per_joint: F32 = 0.32

const rising = srgb(0xfffbe0)
const level = srgb(0xd0f0ff)
const sinking = srgb(0x16307e)

// `age` runs from 0.0 to 1.0, and then the speck starts again somewhere else.
data Speck { at: Vec2, age: F32, seed: u32 }

pub type Streaks { specks: gpu.Buffer<Speck> }

fn born(seed: u32, age: F32) -> Speck {
  Speck { at: vec2(random(seed) * ring, random(seed +% 1) * air_map.top), age, seed }
}

pub fn Streaks.new() -> Streaks {
  Streaks { specks: gpu.Buffer.filled_by(count, k => born(u32.wrap(k *% 2), random(-1 -% k))) }
}

pub fn Streaks.step(edit self, air: AirMap, seconds: F32) {
  @specks.each((_, edit speck) => {
    speck.at += air.at(speck.at).wind * seconds
    speck.age += seconds / life_seconds
    if speck.age >= 1 { speck = born(speck.seed +% u32(2 * count), speck.age - 1) }
  })
}

// What's blended along a ribbon. `side` runs from -1.0 to 1.0 across it.
data Ink { color: Rgba, side: F32 }

pub fn Streaks.draw(self, edit pass: g.RenderPass, view: View, air: AirMap) {
  pass.draw(
    :triangle_strip,
    joints * 2,
    count,
    :alpha,
    (corner, k) => {
      (at, ink) = (try @specks.items().get(k)).ribbon_corner(view, air, corner)
      (view.camera().project(at), ink)
    },
    (_, ink, _) => ink.color.rgb().with_alpha(ink.color.a * smoothstep(1, 0.2, ink.side.abs())),
  )
}

fn Speck.ribbon_corner(self, view: View, air: AirMap, corner: Size) -> (Vec2, Ink) {
  // The air's cells repeat, so this picks the copy of the speck that's nearest the window.
  left = view.middle() - ring / 2
  var at = vec2(left + modulo(@at.x - left, ring), @at.y)
  for joint in 0..joints {
    if joint < corner / 2 { at -= air.at(at).wind * seconds_per_joint }
  }

  wind = air.at(at).wind
  along = F32(corner / 2) / F32(joints - 1)
  side = F32(corner % 2) * 2 - 1
  width = max(0.22 * (1 - along * 0.7), view.pixel)
  color = warmth.glowing(view, level.mix(rising, smoothstep(0, 1, wind.y)))
    .mix(view.lit(sinking), smoothstep(-0.1, -0.8, wind.y))
  strength = 0.3 * smoothstep(0.08, 0.8, wind.length())
    + 0.55 * smoothstep(0.6, 3, wind.y)
    + 0.2 * smoothstep(-0.5, -2, wind.y)
  alpha = strength * sin(@age * pi) * (1 - along) * smoothstep(air_map.top, air_map.top - 4, at.y)
    * view.under_lid(at.y + width)
  (
    at + wind.normalize_or_zero().perpendicular() * side * width,
    Ink { color: color.with_alpha(alpha), side },
  )
}
