// Measures the window, once in each frame.
import browser
import graphics
import page { Rect }
import ./draw/view { Stage, View }
import ./layout
import ./sim/world { World }

// `box` is where the canvas is in the window. `width` and `height` are in its own pixels.
pub type Screen { box: Rect, stage: Stage, width: F32, height: F32 }

// Gives the canvas as many pixels as it has on the display, up to a limit, and measures it.
pub fn Screen.fit(canvas: HTMLCanvasElement) -> Screen {
  graphics.resize_to_display(canvas, most_pixels: 3_000_000)
  box = box_of("canvas")
  Screen {
    box,
    stage: layout.stage_of(box_of(".stage"), box),
    width: F32(max(canvas.width, 1)),
    height: F32(max(canvas.height, 1)),
  }
}

fn box_of(selector: Str) -> Rect { page.rect(selector) else panic("it's always drawn") }

pub fn Screen.view_of(self, world: World) -> View { View.of(world, @width, @height, stage: @stage) }

pub fn Screen.room_for_messages(self, view: View) -> Rect {
  layout.room_for_messages(view, @stage, @box)
}
