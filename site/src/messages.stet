// The messages that tell of a win at dusk, and of a landing.
import page { Rect }
import widgets/toasts
import ./game
import ./report { News }

// The part of the window that style.css puts them in.
pub var room = Rect { x: 0.0, y: 0.0, width: 0.0, height: 0.0 }

pub fn move_to(place: Rect) { @room = place }

// A message goes when this is stopped. That needs a button, so dusk's has a blank one that
// style.css hides.
pub action announce(news: News) {
  overlap if running

  match news {
    :dusk(text) => _ = await toasts.show_with_button(text, "", kind: :success, duration: 12s)
    :landing(text) => if await toasts.show_with_button(text, "Try again") { game.try_again() }
  }
}

pub fn clear() { announce.stop() }
