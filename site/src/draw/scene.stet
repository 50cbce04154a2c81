// Draws the world, from far to near.
import browser
import graphics as g
import shading { black }
import ../sim/world { World }
import ./sky
import ./view { View }

pub fn draw(world: World, canvas: HTMLCanvasElement) {
  frame = g.Frame.new(canvas)
  view = View.of(world, F32(frame.width), F32(frame.height))
  frame.render_to_screen(black, (edit pass) => {
    pass.camera = view.camera()
    pass.fill(pixel => sky.backdrop(view, pixel.position_2d()))
  })
}
