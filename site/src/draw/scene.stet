// Draws the world, from far to near. A Scene holds what's only for show, and never changes the
// world.
import browser
import gpu
import graphics as g
import shading { black, vec2 }
import ../sim/world { Touch, World }
import ./air_map { AirMap }
import ./balloon { Balloon }
import ./birds { Flock }
import ./cutouts
import ./dart { Pose }
import ./fields
import ./fireflies
import ./marks { Mark, Trace }
import ./mist
import ./overcast
import ./props
import ./shade { Cloud }
import ./sky
import ./streaks { Streaks }
import ./view { View }
import ./warmth

const tick_seconds = F32(world.tick_seconds)
const trail_seconds: F32 = 14
const ripple_seconds: F32 = 0.8

pub type Scene {
  air: AirMap,
  streaks: Streaks,
  flock: Flock,
  pose: Pose,
  trail: List<Trace> = [],
  ripples: List<Trace> = [],
}

pub fn Scene.new(world: World) -> Scene {
  Scene {
    air: AirMap(world.air),
    streaks: Streaks(),
    flock: Flock(world),
    pose: Pose.of(world.flight),
  }
}

// Call this after each of the world's ticks, with the touches that it had.
pub fn Scene.step(edit self, world: World, touches: [Touch]) {
  if world.air_lag() == 0.0 { @air.update(world.air) }
  @streaks.step(@air, tick_seconds)
  @flock.step(world, tick_seconds)
  @pose.follow(Pose.of(world.flight), tick_seconds)

  marks.grow_older(edit @trail, tick_seconds / trail_seconds)
  marks.grow_older(edit @ripples, tick_seconds / ripple_seconds)
  if world.flight.is_aloft(world.ticks) and world.ticks % 12 == 0 {
    @trail.push(Trace { at: @pose.at })
  }

  if @ripples.all(ripple => ripple.age > 0.2) {
    for touch in touches {
      if touch is :nudge(x) { @ripples.push(Trace { at: vec2(F32(x), 0.5) }) }
    }
  }
}

// `hints` are any marks that the page wants on top.
pub fn Scene.draw(self, world: World, view: View, hints: [Mark], canvas: HTMLCanvasElement) {
  clouds = gpu.Buffer.of(shade.in_view(world.clouds, view))
  g.Frame.new(canvas).render_to_screen(black, (edit pass) => {
    pass.camera = view.camera()
    pass.fill(pixel => sky.backdrop(view, pixel.position_2d()))
    draw_country(edit pass, view, world)
    if view.weather == :cloudy {
      draw_sunbeams(edit pass, view, clouds)
    } else {
      draw_shade(edit pass, view, clouds)
    }

    draw_mist(edit pass, view, world)
    draw_foreground(edit pass, view)
    @draw_air(edit pass, view, F32(world.air_lag()))
    draw_clouds(edit pass, view, clouds)
    @draw_wildlife(edit pass, view, world)
    draw_marks(edit pass, view, @marks(world) + hints)
    @draw_flights(edit pass, view, world)
  })
}

fn Scene.marks(self, world: World) -> List<Mark> {
  is_gliding = world.flight.is_aloft(world.ticks) and not world.flight.glider.is_circling()
  ahead = if is_gliding { marks.glide_path(@pose.at) } else { [] }
  @trail.map(trace => trace.as_dot()) + @ripples.map(trace => trace.as_ripple()) + ahead
}

fn draw_country(edit pass: g.RenderPass, view: View, world: World) {
  plots = fields.in_view(world, view)
  patches = gpu.Buffer.of(plots)
  pass.draw_quads(
    patches,
    :alpha,
    patch => patch.quad(view),
    (pixel, patch) => patch.color_at(view, pixel.position_2d()),
  )
  pass.draw_quads(
    patches,
    :alpha,
    patch => warmth.pool_quad(patch),
    (pixel, patch) => warmth.pool_at(view, patch, pixel),
  )
  pass.draw_quads(
    gpu.Buffer.of(props.on(plots, view)),
    :premultiplied,
    prop => prop.quad(),
    (pixel, prop) => cutouts.color_at(prop, view, pixel.position_2d()),
  )
}

fn draw_shade(edit pass: g.RenderPass, view: View, clouds: gpu.Buffer<Cloud>) {
  pass.draw_quads(
    clouds,
    :multiply,
    cloud => cloud.shaft_quad(view),
    (pixel, cloud) => cloud.tint_at(view, pixel.position_2d()).opaque(),
  )
  pass.draw_quads(
    clouds,
    :multiply,
    cloud => cloud.shadow_quad(view),
    (pixel, cloud) => cloud.tint_at(view, pixel.position_2d()).opaque(),
  )
}

// With most of the country in shade, it's the gaps that have to stand out.
fn draw_sunbeams(edit pass: g.RenderPass, view: View, clouds: gpu.Buffer<Cloud>) {
  whole = gpu.Buffer.of([overcast.quad(view)])
  pass.draw_quads(
    whole,
    :multiply,
    quad => quad,
    (pixel, _) => overcast.tint_at(view, pixel.position_2d(), clouds.items()).opaque(),
  )
  pass.draw_quads(
    whole,
    :add,
    quad => quad,
    (pixel, _) => overcast.beam_at(view, pixel.position_2d(), clouds.items()).opaque(),
  )
}

// It goes over the shade, since a shaded pond is as good to tap as a sunlit one.
fn draw_mist(edit pass: g.RenderPass, view: View, world: World) {
  pass.draw_quads(
    gpu.Buffer.of(fields.in_view(world, view).filter(patch => patch.mist > 0)),
    :alpha,
    patch => patch.quad(view),
    (pixel, patch) => mist.color_at(view, patch, pixel.position_2d()),
  )
}

fn draw_foreground(edit pass: g.RenderPass, view: View) {
  pass.draw_quads(
    gpu.Buffer.of([fields.foreground_quad(view)]),
    :alpha,
    quad => quad,
    (pixel, _) => fields.foreground_at(view, pixel.position_2d()),
  )
}

fn Scene.draw_air(self, edit pass: g.RenderPass, view: View, lag: F32) {
  air = @air
  pass.draw_quads(
    gpu.Buffer.of([warmth.sky_quad(view)]),
    :alpha,
    quad => quad,
    (pixel, _) => warmth.plumes_at(view, air, lag, pixel),
  )
  @streaks.draw(edit pass, view, air)
}

fn draw_clouds(edit pass: g.RenderPass, view: View, clouds: gpu.Buffer<Cloud>) {
  pass.draw_quads(
    clouds,
    :alpha,
    cloud => cloud.quad(view),
    (pixel, cloud) => cloud.color_at(view, pixel.position_2d()),
  )
}

fn Scene.draw_wildlife(self, edit pass: g.RenderPass, view: View, world: World) {
  pass.draw_quads(
    gpu.Buffer.of(@flock.birds),
    :alpha,
    bird => bird.quad(),
    (pixel, bird) => bird.color_at(view, pixel.position_2d()),
  )
  pass.draw_quads(
    gpu.Buffer.of(fireflies.over(fields.in_view(world, view), view)),
    :add,
    fly => fly.quad(),
    (pixel, fly) => fly.color_at(pixel.position_2d()),
  )
}

fn draw_marks(edit pass: g.RenderPass, view: View, all: List<Mark>) {
  pass.draw_quads(
    gpu.Buffer.of(all),
    :alpha,
    mark => mark.quad(),
    (pixel, mark) => mark.color_at(view, pixel.position_2d()),
  )
}

fn Scene.draw_flights(self, edit pass: g.RenderPass, view: View, world: World) {
  var facets = @pose.facets()
  if world.fallen is some(fallen) { facets.append(Pose.of(fallen).facets()) }
  pass.draw_quads(
    gpu.Buffer.of([Balloon.of(world.flight, world.ticks)]),
    :premultiplied,
    balloon => balloon.quad(),
    (pixel, balloon) => balloon.color_at(view, pixel.position_2d()),
  )
  pass.draw_quads(
    gpu.Buffer.of(facets),
    :alpha,
    facet => facet.quad(),
    (pixel, facet) => facet.color_at(view, pixel.position_2d()),
  )
}
