// Draws the world, from far to near. A Scene holds what's only for show, and never changes the
// world.
import browser
import gpu
import graphics as g
import shading { black }
import ../sim/world { World }
import ./dart { Dot, Pose }
import ./fields
import ./sky
import ./view { View }

const tick_seconds = F32(world.tick_seconds)
const trail_seconds: F32 = 14

pub type Scene { pose: Pose, trail: List<Dot> = [] }

pub fn Scene.new(world: World) -> Scene { Scene { pose: Pose.of(world.flight) } }

// Call this after each of the world's ticks.
pub fn Scene.step(edit self, world: World) {
  @pose.follow(Pose.of(world.flight), tick_seconds)
  for edit dot in @trail { dot.age += tick_seconds / trail_seconds }
  @trail.retain(dot => dot.age < 1)
  if world.flight.is_aloft(world.ticks) and world.ticks % 12 == 0 {
    @trail.push(Dot { at: @pose.at })
  }
}

pub fn Scene.draw(self, world: World, canvas: HTMLCanvasElement) {
  frame = g.Frame.new(canvas)
  view = View.of(world, F32(frame.width), F32(frame.height))
  patches = gpu.Buffer.of(fields.in_view(world, view))
  frame.render_to_screen(black, (edit pass) => {
    pass.camera = view.camera()
    pass.fill(pixel => sky.backdrop(view, pixel.position_2d()))
    draw_country(edit pass, view, patches)
    @draw_gliders(edit pass, view, world)
  })
}

fn draw_country(edit pass: g.RenderPass, view: View, patches: gpu.Buffer<fields.Patch>) {
  pass.draw_quads(
    patches,
    :alpha,
    patch => patch.quad(view),
    (pixel, patch) => patch.color_at(view, pixel.position_2d()),
  )
  pass.draw_quads(
    gpu.Buffer.of([fields.foreground_quad(view)]),
    :alpha,
    quad => quad,
    (pixel, _) => fields.foreground_at(view, pixel.position_2d()),
  )
}

fn Scene.draw_gliders(self, edit pass: g.RenderPass, view: View, world: World) {
  var facets = @pose.facets()
  if world.fallen is some(fallen) { facets.append(Pose.of(fallen).facets()) }
  pass.draw_quads(
    gpu.Buffer.of(@trail),
    :alpha,
    dot => dot.quad(),
    (pixel, dot) => dot.color_at(view, pixel.position_2d()),
  )
  pass.draw_quads(
    gpu.Buffer.of(facets),
    :alpha,
    facet => facet.quad(),
    (pixel, facet) => facet.color_at(view, pixel.position_2d()),
  )
}
