// The messages that tell of a win at dusk, and of a landing.
import widgets/toasts
import ./game
import ./report { News }

// A message goes when this is stopped. That needs a button, so dusk's has a blank one that
// style.css hides.
pub action announce(news: News) {
  overlap if running

  match news {
    :dusk(text) => _ = await toasts.show_with_button(text, "", kind: :success, duration: 12s)
    :landing(text) => if await toasts.show_with_button(text, "Try again") { game.try_again() }
  }
}

pub fn clear() { announce.stop() }
