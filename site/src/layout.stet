// How the picture and the page's parts share the window. style.css lays out the panel and a stage
// above it, draw/view.stet fits the play to that stage, and this finds what's left for messages.
import page { Rect }
import ./draw/dart
import ./draw/shade
import ./draw/view { Stage, View, behind_focus, play_top }
import ./sim/flight { balloon_height }

// These are all in cells. page_tests/messages.tests has its own figures for where the glider and
// the clouds can be, and fails if a message covers any of that.
const gap: F32 = 0.2

// In flight, the glider's middle doesn't get this far ahead of the focus.
const most_lead: F32 = 11
const past_glider = most_lead + dart.reach

// The next glider comes in from the right, while the last one's landing is still being told of.
const above_new_glider = F32(balloon_height) + dart.reach + gap
const below_clouds = shade.underside - gap

// `clear` is the part of the canvas that style.css leaves for the play.
pub fn stage_of(clear: Rect, canvas: Rect) -> Stage {
  (top, height) = (clear.y - canvas.y, max(canvas.height, 1.0))
  Stage { top: F32(top / height), bottom: F32((top + clear.height) / height) }
}

// Where messages cover none of the play, in the window's pixels. That's above the clouds if
// style.css has left room there, and otherwise just below them and ahead of the glider.
pub fn room_for_messages(view: View, stage: Stage, canvas: Rect) -> Rect {
  window_top = view.corner.y + view.size.y
  (left, top, bottom) = if stage.top > 0 {
    (F32(0), window_top, play_top)
  } else {
    (behind_focus(view.size.x) + past_glider, below_clouds, above_new_glider)
  }

  per_cell = canvas.height / F64(view.size.y)
  Rect {
    x: canvas.x + F64(left) * per_cell,
    y: canvas.y + F64(window_top - top) * per_cell,
    width: canvas.width - F64(left) * per_cell,
    height: F64(top - bottom) * per_cell,
  }
}
