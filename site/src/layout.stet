// How the picture and the page's parts share the window.
import page { Rect }
import ./draw/view { Stage }

// `clear` is the part of the canvas that style.css leaves for the play.
pub fn stage_of(clear: Rect, canvas: Rect) -> Stage {
  (top, height) = (clear.y - canvas.y, max(canvas.height, 1.0))
  Stage { top: F32(top / height), bottom: F32((top + clear.height) / height) }
}
