// The page: it steps the world 60 times a second, and draws it on each frame.
import browser
import gpu
import graphics
import router
import shading { Vec2, vec2 }
import ./draw/scene { Scene }
import ./draw/view { View }
import ./hand { Hand }
import ./sim/world { World, tick_seconds }

var screen: HTMLCanvasElement? = none
var has_gpu: Bool? = none
var hand = Hand()

// A browser may take its GPU away, as after a long sleep, and then have none for a while.
task find_gpu {
  loop {
    @has_gpu = await gpu.start()
    if @has_gpu == true {
      await gpu.lost()
      @has_gpu = none
    }

    await sleep(2s)
  }
}

task play {
  run while @has_gpu == true and @screen is some(canvas)

  var world = World(first_country()), scene = Scene(world)
  var last_frame = await Window.next_frame(), unspent = tick_seconds / 4.0
  loop {
    now = await Window.next_frame()

    // Ticks are all the same length. A hidden tab gets no frames, so the gap is limited.
    unspent = min(unspent + (now - last_frame) / 1000.0, 6.25 * tick_seconds)
    last_frame = now
    graphics.resize_to_display(canvas)
    while unspent >= tick_seconds {
      touch = @hand.next_touch(view_of(world, canvas))
      world.touch(touch)
      world.step()
      scene.step(world, touch)
      unspent -= tick_seconds
    }

    scene.draw(world, view_of(world, canvas), [], canvas)
  }
}

// An address such as /?country=11 always opens on the same country.
fn first_country() -> Int {
  router.query("country")?.to_int() else Random.below(1_000_000)
}

fn view_of(world: World, canvas: HTMLCanvasElement) -> View {
  View.of(world, F32(max(canvas.width, 1)), F32(max(canvas.height, 1)))
}

fn point_of(event: PointerEvent) -> Vec2 {
  vec2(F32(event.x / max(event.width, 1.0)), F32(event.y / max(event.height, 1.0)))
}

view Page() {
  <main>
    <canvas
      role="img"
      aria-label="A paper glider over fields"
      on.mount={@screen = element}
      on.pointerdown={@hand.put_down(point_of(event))}
      on.pointermove={@hand.move(point_of(event))}
      on.pointerup={@hand.lift()}
      on.pointercancel={@hand.lift()}
    ></canvas>
    if @has_gpu == false { <p>"This page needs WebGPU."</p> }
  </main>
}
