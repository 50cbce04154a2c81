// Turns presses in the window into touches in the world. A press on the fields nudges them, and one
// in the sky draws a cloud's shade to it. Either lasts as it began, wherever it's dragged.
import shading { Vec2 }
import ./draw/view { View }
import ./sim/world { Touch }

// A press that begins below this height is on the fields or their pools.
const pool_tops: F32 = 6

// Even the quickest tap lasts long enough to bring a cloud all the way.
const shortest_press_ticks = 24

// Places run from (0, 0) at the window's top left to (1, 1).
data Press { began_at: Vec2, at: Vec2, ticks: Int = 0, is_down: Bool = true }

pub type Hand { press: Press? = none }

pub fn Hand.new() -> Hand { Hand {} }

pub fn Hand.put_down(edit self, at: Vec2) { @press = Press { began_at: at, at } }

pub fn Hand.move(edit self, at: Vec2) {
  if edit @press is some(press) and press.is_down { press.at = at }
}

pub fn Hand.lift(edit self) {
  if edit @press is some(press) { press.is_down = false }
}

// What the hand does in the next tick.
pub fn Hand.next_touch(edit self, view: View) -> Touch? {
  press = try @press
  is_over = not press.is_down and press.ticks >= shortest_press_ticks
  @press = if is_over { none } else { Press { ..press, ticks: press.ticks + 1 } }
  if is_over { return none }

  x = F64(view.x_under(view.place_of(press.at)))
  if view.place_of(press.began_at).y < pool_tops { :nudge(x) } else { :shade(x) }
}
