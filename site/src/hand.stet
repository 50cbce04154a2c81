// Turns presses in the window into touches in the world. A press on the fields nudges them, and one
// in the sky draws the nearest cloud's shade to it. Either lasts as it began, wherever it's
// dragged.
import shading { Vec2, vec2 }
import ./draw/view { View }
import ./sim/clouds { CloudId, Clouds }
import ./sim/world { Touch }

// A press that begins below this height is on the fields or their pools.
const pool_tops: F32 = 8

// Even the quickest tap lasts this long, and a press that's down for longer is being held.
const tap_ticks = 24

// A cloud trails the pointer. Once that has let go, this is long enough to bring it all the way.
const settling_ticks = 36

// Places run from (0, 0) at the window's top left to (1, 1), and `view` is what they were last read
// in. A key says what it reaches for, and a pointer's height says so. `cloud` is the one that a
// press in the sky has taken. `pointer` is the browser's number for the one that's holding it down.
data Press {
  pointer: Int? = none,
  began_at: Vec2,
  at: Vec2,
  reach: Reach? = none,
  view: View? = none,
  cloud: CloudId? = none,
  ticks: Int = 0,
  ticks_since_lift: Int = 0,
}

pub type Reach = fields | sky

// `aim` is how far across the window the keyboard is pointing, once it has been used.
pub type Hand { press: Press? = none, aim: F32? = none }

const first_aim: F32 = 0.5
const aim_step: F32 = 0.03

pub fn Hand.new() -> Hand { Hand {} }

pub fn Hand.put_down(edit self, pointer: Int, at: Vec2) {
  self = Hand { press: Press { pointer, began_at: at, at } }
}

pub fn Hand.move_aim(edit self, steps: Int) {
  @aim = ((@aim else first_aim) + F32(steps) * aim_step).clamp(0.02, 0.98)
}

// The spot on the ground that the keyboard is pointing at.
pub fn Hand.aimed_at(self, view: View) -> Vec2? { vec2(view.place_of(vec2(try @aim, 0)).x, 0) }

// The tap lands on the fields' far edge.
pub fn Hand.tap_at_aim(edit self, reach: Reach, view: View) {
  aim = @aim else first_aim
  at = vec2(aim, view.horizon())
  self = Hand { press: Press { began_at: at, at, reach }, aim }
}

pub fn Hand.move(edit self, pointer: Int, at: Vec2) {
  if edit @press is some(press) and press.pointer == pointer { press.at = at }
}

pub fn Hand.lift(edit self, pointer: Int) {
  if edit @press is some(press) and press.pointer == pointer { press.pointer = none }
}

// Ends the press at once, without letting it finish.
pub fn Hand.withdraw(edit self) { @press = none }

pub fn Hand.is_touching(self) -> Bool { @press is not none }

// What the hand does in the next tick.
pub fn Hand.next_touches(edit self, view: View, sky: Clouds) -> List<Touch> {
  press = @press else return []
  if press.is_over() {
    @press = none
    return []
  }

  // The country slides under the window. A tap stays on the spot that it was aimed at, and only a
  // press that's being held goes along with the window.
  seen = if press.is_down() and press.ticks >= tap_ticks { view } else { press.view else view }
  cloud = if press.ticks == 0 { press.cloud_to_take(seen, sky) } else { press.cloud }
  ticks_since_lift = if press.is_down() { 0 } else { press.ticks_since_lift + 1 }
  @press = Press { ..press, view: seen, cloud, ticks: press.ticks + 1, ticks_since_lift }
  x = ground_under(press.at, seen)
  if cloud is some(id) { [:shade(id, x)] } else { [:nudge(x)] }
}

fn Press.is_down(self) -> Bool { @pointer is not none }

fn Press.is_over(self) -> Bool {
  if @is_down() { return false }
  if @cloud is none { @ticks >= tap_ticks } else { @ticks_since_lift >= settling_ticks }
}

// A press on the fields takes none.
fn Press.cloud_to_take(self, view: View, sky: Clouds) -> CloudId? {
  reach = @reach else (if view.place_of(@began_at).y < pool_tops { :fields } else { :sky })
  if reach == :sky { sky.nearest(ground_under(@began_at, view)) } else { none }
}

fn ground_under(point: Vec2, view: View) -> F64 { F64(view.x_under(view.place_of(point))) }
