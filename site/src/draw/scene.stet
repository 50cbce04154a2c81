// Draws the world, from far to near. A Scene holds what's only for show, and never changes the
// world.
import browser
import gpu
import graphics as g
import shading { black }
import ../sim/world { World }
import ./air_map { AirMap }
import ./cutouts
import ./dart { Dot, Pose }
import ./fields
import ./props
import ./shade
import ./sky
import ./streaks { Streaks }
import ./view { View }
import ./warmth

const tick_seconds = F32(world.tick_seconds)
const trail_seconds: F32 = 14

pub type Scene { air: AirMap, streaks: Streaks, pose: Pose, trail: List<Dot> = [] }

pub fn Scene.new(world: World) -> Scene {
  Scene { air: AirMap(world.air), streaks: Streaks(), pose: Pose.of(world.flight) }
}

// Call this after each of the world's ticks.
pub fn Scene.step(edit self, world: World) {
  if world.air_lag() == 0.0 { @air.update(world.air) }
  @streaks.step(@air, tick_seconds)
  @pose.follow(Pose.of(world.flight), tick_seconds)
  for edit dot in @trail { dot.age += tick_seconds / trail_seconds }
  @trail.retain(dot => dot.age < 1)
  if world.flight.is_aloft(world.ticks) and world.ticks % 12 == 0 {
    @trail.push(Dot { at: @pose.at })
  }
}

pub fn Scene.draw(self, world: World, view: View, canvas: HTMLCanvasElement) {
  clouds = gpu.Buffer.of(shade.in_view(world.clouds, view))
  plots = fields.in_view(world, view)
  g.Frame.new(canvas).render_to_screen(black, (edit pass) => {
    pass.camera = view.camera()
    pass.fill(pixel => sky.backdrop(view, pixel.position_2d()))
    draw_country(edit pass, view, gpu.Buffer.of(plots))
    draw_props(edit pass, view, props.on(plots, view))
    draw_shade(edit pass, view, clouds)
    draw_foreground(edit pass, view)
    @draw_air(edit pass, view, F32(world.air_lag()))
    draw_clouds(edit pass, view, clouds)
    @draw_gliders(edit pass, view, world)
  })
}

fn draw_country(edit pass: g.RenderPass, view: View, patches: gpu.Buffer<fields.Patch>) {
  pass.draw_quads(
    patches,
    :alpha,
    patch => patch.quad(view),
    (pixel, patch) => patch.color_at(view, pixel.position_2d()),
  )
  pass.draw_quads(
    patches,
    :alpha,
    patch => warmth.pool_quad(patch),
    (pixel, patch) => warmth.pool_at(view, patch, pixel),
  )
}

fn draw_props(edit pass: g.RenderPass, view: View, standing: List<props.Prop>) {
  pass.draw_quads(
    gpu.Buffer.of(standing),
    :premultiplied,
    prop => prop.quad(),
    (pixel, prop) => cutouts.color_at(prop, view, pixel.position_2d()),
  )
}

fn draw_shade(edit pass: g.RenderPass, view: View, clouds: gpu.Buffer<shade.Cloud>) {
  pass.draw_quads(
    clouds,
    :multiply,
    cloud => cloud.shaft_quad(view),
    (pixel, cloud) => cloud.tint_at(view, pixel.position_2d()).opaque(),
  )
  pass.draw_quads(
    clouds,
    :multiply,
    cloud => cloud.shadow_quad(view),
    (pixel, cloud) => cloud.tint_at(view, pixel.position_2d()).opaque(),
  )
}

fn draw_clouds(edit pass: g.RenderPass, view: View, clouds: gpu.Buffer<shade.Cloud>) {
  pass.draw_quads(
    clouds,
    :alpha,
    cloud => cloud.quad(view),
    (pixel, cloud) => cloud.color_at(view, pixel.position_2d()),
  )
}

fn draw_foreground(edit pass: g.RenderPass, view: View) {
  pass.draw_quads(
    gpu.Buffer.of([fields.foreground_quad(view)]),
    :alpha,
    quad => quad,
    (pixel, _) => fields.foreground_at(view, pixel.position_2d()),
  )
}

fn Scene.draw_air(
  self,
  edit pass: g.RenderPass,
  view: View,
  lag: F32,
) {
  air = @air
  pass.draw_quads(
    gpu.Buffer.of([warmth.sky_quad(view)]),
    :alpha,
    quad => quad,
    (pixel, _) => warmth.plumes_at(view, air, lag, pixel),
  )
  @streaks.draw(edit pass, view, air)
}

fn Scene.draw_gliders(self, edit pass: g.RenderPass, view: View, world: World) {
  var facets = @pose.facets()
  if world.fallen is some(fallen) { facets.append(Pose.of(fallen).facets()) }
  pass.draw_quads(
    gpu.Buffer.of(@trail),
    :alpha,
    dot => dot.quad(),
    (pixel, dot) => dot.color_at(view, pixel.position_2d()),
  )
  pass.draw_quads(
    gpu.Buffer.of(facets),
    :alpha,
    facet => facet.quad(),
    (pixel, facet) => facet.color_at(view, pixel.position_2d()),
  )
}
