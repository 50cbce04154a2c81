// How each prop looks. It's built up from scraps of colored paper, one laid over another.
import math
import shading {
  Rgb, Rgba, Vec2, black, direction, noise, rgb, sin, smoothstep, srgb, transparent, vec2,
}
import ./props { Prop }
import ./shapes { box, circle, line, oval, triangle }
import ./view { View }

const dark_leaf = srgb(0x24573c)
const light_leaf = srgb(0x6aa84c)
const autumn_leaf = srgb(0xb0b048)
const timber = srgb(0x4a3428)
const plaster = srgb(0xf6ecd6)
const tile = srgb(0xc4502f)
const slate = srgb(0x4c5468)
const straw = srgb(0xf3d27a)
const lamplight = rgb(1, 0.7, 0.12)

// One pixel of a prop. `at` is in the prop's own square, and `color` is scaled by its alpha.
data Collage { view: View, at: Vec2, size: F32, luck: F32, color: Rgba = transparent }

// The result is scaled by its alpha.
pub fn color_at(prop: Prop, view: View, at: Vec2) -> Rgba {
  var collage = Collage { view, at: prop.spot_of(at), size: prop.size, luck: prop.luck }
  match prop.kind {
    :bush => collage.foliage(oval(collage.at, vec2(0, 0.35), vec2(0.9, 0.62)), vec2(0, 0.4))
    :tree => collage.tree()
    :poplar => collage.poplar()
    :house => collage.house()
    :church => collage.church()
    :windmill => collage.windmill()
    :sheep => collage.sheep()
    :bale => collage.bale()
    :boat => collage.boat()
    :reeds => collage.reeds()
  }

  collage.color
}

// Lays a scrap over what's there. `outside` is the distance to its outline.
fn Collage.paste(edit self, outside: F32, color: Rgb) { @paste_glowing(outside, @view.lit(color)) }

fn Collage.paste_glowing(edit self, outside: F32, light: Rgb) {
  @color = @color.mix(light.opaque(), @view.cover(outside * @size))
}

fn Collage.cast_shadow(edit self, width: F32) {
  outside = oval(@at, vec2(-@view.sun_lean(), 0), vec2(width, 0.14))
  @color = black.with_alpha(@view.cover(outside * @size) * 0.35)
}

// Leaves are lighter on the side of `center` that faces the sun.
fn Collage.foliage(edit self, outside: F32, center: Vec2) {
  clumps = noise(@at * @size * 2 + @luck * 50)
  sunward = (@at - center).dot(vec2(@view.sun_lean() * 4, 0.9)) + clumps * 0.4
  sunlit = light_leaf.mix(autumn_leaf, @luck.powi(4))
  @paste(
    outside + (clumps - 0.5) * 0.18,
    dark_leaf.mix(sunlit, smoothstep(0.15, 0.3, sunward) * (0.35 + @luck * 0.5)),
  )
}

fn Collage.tree(edit self) {
  @cast_shadow(0.7)
  @paste(box(@at, vec2(0, 0.35), vec2(0.07, 0.35)), timber)
  sway = sin(@view.time * 1.1 + @luck * 30) * 0.025
  boughs = min(circle(@at, vec2(-0.36, 0.92), 0.44), circle(@at, vec2(0.38, 0.88), 0.42))
  @foliage(min(boughs, circle(@at, vec2(sway, 1.28), 0.52)), vec2(0, 1.05))
}

fn Collage.poplar(edit self) {
  @paste(box(@at, vec2(0, 0.2), vec2(0.05, 0.2)), timber)
  sway = sin(@view.time * 1.1 + @luck * 30) * 0.03 * @at.y
  @foliage(oval(@at, vec2(sway, 1.02), vec2(0.36 - @at.y * 0.06, 0.78)), vec2(0, 1))
}

// Windows light up one after another as night comes.
fn Collage.window(edit self, center: Vec2, half_size: Vec2) {
  is_lit = smoothstep(0.05, 0.12, @view.light.night - @luck * 0.12)
  @paste_glowing(box(@at, center, half_size), @view.lit(slate).mix(lamplight, is_lit))
}

fn Collage.house(edit self) {
  roof = if @luck < 0.75 { tile * (0.7 + @luck * 0.5) } else { slate }
  @cast_shadow(0.95)
  @paste(box(@at, vec2(0.4, 1.25), vec2(0.08, 0.2)), tile * 0.5)
  @paste(box(@at, vec2(0, 0.34), vec2(0.75, 0.34)), plaster)
  @paste(
    max(box(@at, vec2(0, 0.95), vec2(2, 0.31)), @at.x.abs() - 1.2 + @at.y * 0.48),
    roof * (0.9 + sin(@at.y * 42) * 0.1),
  )
  @paste(box(@at, vec2(0, 0.21), vec2(0.1, 0.21)), timber)
  @window(vec2(-0.43, 0.36), vec2(0.11, 0.11))
  @window(vec2(0.43, 0.36), vec2(0.11, 0.11))
}

fn Collage.church(edit self) {
  @cast_shadow(0.7)
  @paste(box(@at, vec2(-0.2, 0.22), vec2(0.45, 0.22)), plaster * 0.8)
  @paste(
    max(box(@at, vec2(0, 0.57), vec2(2, 0.15)), (@at.x + 0.1).abs() - 0.8 + @at.y * 0.45),
    slate,
  )
  @paste(box(@at, vec2(0.35, 0.56), vec2(0.19, 0.56)), plaster)
  @paste(triangle(@at, vec2(0.11, 1.1), vec2(0.59, 1.1), vec2(0.35, 1.95)), slate)
  @window(vec2(0.35, 0.88), vec2(0.05, 0.1))
  @window(vec2(-0.25, 0.22), vec2(0.05, 0.1))
}

fn Collage.windmill(edit self) {
  hub = vec2(0, 1.15)
  @cast_shadow(0.4)
  @paste(
    max(box(@at, vec2(0, 0.55), vec2(1, 0.55)), @at.x.abs() - 0.3 + @at.y * 0.13),
    plaster * 0.85,
  )
  @paste(max(circle(@at, vec2(0, 1.1), 0.2), 1.08 - @at.y), tile)
  @window(vec2(0, 0.14), vec2(0.06, 0.13))
  for k in 0..4 {
    along_sail = (@at - hub).rotate(direction(@view.time * 0.7 + F32(k) * math.pi / 2))
    @paste(box(along_sail, vec2(0.48, 0.07), vec2(0.3, 0.07)), plaster)
    @paste(line(along_sail, vec2(0, 0), vec2(0.8, 0)) - 0.018, timber)
  }
}

fn Collage.sheep(edit self) {
  @cast_shadow(0.7)
  facing: F32 = if @luck < 0.5 { -1 } else { 1 }
  head_height = 0.5 + smoothstep(-0.3, 0.3, sin(@view.time * 0.5 + @luck * 40)) * 0.35
  @paste(box(vec2(@at.x.abs(), @at.y), vec2(0.3, 0.18), vec2(0.07, 0.18)), timber * 0.5)
  @paste(oval(@at, vec2(0, 0.62), vec2(0.62, 0.38)), plaster * (0.65 + @at.y * 0.45))
  @paste(oval(@at, vec2(facing * 0.66, head_height - 0.1), vec2(0.22, 0.18)), timber * 0.5)
}

fn Collage.bale(edit self) {
  @cast_shadow(0.8)
  @paste(line(@at, vec2(-0.2, 0.48), vec2(0.25, 0.48)) - 0.48, straw * 0.42)
  from_middle = circle(@at, vec2(-0.2, 0.48), 0)
  @paste(from_middle - 0.42, straw * (0.95 + sin(from_middle * 26) * 0.2))
}

fn Collage.boat(edit self) {
  rocked = @at.rotate(direction(sin(@view.time * 1.4) * 0.06))
  @paste(max(oval(rocked, vec2(0, 0.3), vec2(0.75, 0.34)), rocked.y - 0.26), tile)
  @paste(triangle(rocked, vec2(0.05, 0.36), vec2(-0.6, 0.36), vec2(0.05, 1.6)), plaster)
  @paste(triangle(rocked, vec2(0.15, 0.36), vec2(0.62, 0.36), vec2(0.15, 1.3)), straw)
}

fn Collage.reeds(edit self) {
  for k in 0..4 {
    lean = (F32(k) - 1.5) * 0.3 + sin(@view.time * 1.5 + @luck * 20) * 0.06
    (root, tip) = (vec2(lean * 0.5, 0), vec2(lean, 1.1 + F32(k % 2) * 0.45))
    @paste(line(@at, root, tip) - 0.05, dark_leaf)
    @paste(line(@at, root.mix(tip, 0.8), tip) - 0.09, timber)
  }
}
