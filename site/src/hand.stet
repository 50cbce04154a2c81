// Turns presses in the window into touches in the world. A press on the fields nudges them, and one
// in the sky draws the nearest cloud's shade to it. press.stet has the life of one press, and this
// has what they share: the keyboard's aim, and the clouds.
import shading { Vec2, vec2 }
import ./draw/view { View }
import ./press { Press, Reach, Source }
import ./sim/clouds { Clouds }
import ./sim/ground { Ground }
import ./sim/world { Touch }

// `presses` are in the order that they began, and a held key's stays between its repeats. `aim` is
// how far across the window the keyboard is pointing, once it has been used.
pub type Hand { presses: List<Press> = [], aim: F32? = none }

const first_aim: F32 = 0.5
const aim_step: F32 = 0.03

pub fn Hand.new() -> Hand {
  claim result.presses.is_empty() and not result.is_touching()

  Hand {}
}

pub fn Hand.put_down(edit self, pointer: Int, at: Vec2) {
  @begin(:pointer(pointer), at)
  if not @presses.any(press => press.is_held_key()) { @aim = none }
}

pub fn Hand.move(edit self, pointer: Int, at: Vec2) {
  for edit press in @presses {
    if press.is_held_by(:pointer(pointer)) { press.drag_to(at) }
  }
}

pub fn Hand.lift(edit self, pointer: Int) { @let_go(:pointer(pointer)) }

pub fn Hand.move_aim(edit self, steps: Int) {
  @aim = ((@aim else first_aim) + F32(steps) * aim_step).clamp(0.02, 0.98)
}

// The spot on the ground that the keyboard is pointing at.
pub fn Hand.aimed_at(self, view: View) -> Vec2? { vec2(view.place_of(vec2(try @aim, 0)).x, 0) }

pub fn Hand.tap_at_aim(edit self, reach: Reach, view: View) {
  @begin(:key(reach), @key_point(view))
  @aim = @aim else first_aim
}

pub fn Hand.repeat_key(edit self, reach: Reach, view: View) {
  at = @key_point(view)
  for edit press in @presses {
    if press.is_held_by(:key(reach)) { press.repeat_at(at) }
  }
}

pub fn Hand.release_key(edit self, reach: Reach) { @let_go(:key(reach)) }

// A key's tap lands on the fields' far edge.
fn Hand.key_point(self, view: View) -> Vec2 { vec2(@aim else first_aim, view.horizon()) }

fn Hand.begin(edit self, source: Source, at: Vec2) {
  // The page isn't always told that a pointer or a key has come up.
  @let_go(source)
  @presses.push(Press(source, at))
}

fn Hand.let_go(edit self, source: Source) {
  for edit press in @presses {
    if press.is_held_by(source) { press.let_go() }
  }
}

// Ends every press at once, without letting it finish, and forgets the aim.
pub fn Hand.withdraw(edit self) { self = Hand() }

pub fn Hand.is_touching(self) -> Bool { @presses.any(press => not press.is_over()) }

// What the hand does in the next tick.
pub fn Hand.next_touches(edit self, view: View, sky: Clouds, ground: Ground) -> List<Touch> {
  claim every touch in result { touch.fits(sky) }

  for edit press in @presses { press.step(view, sky, ground) }
  @presses.retain(press => press.is_held or not press.is_over())

  // Of the presses that have one cloud, the latest keeps it.
  for k in 0..@presses.size {
    invariant every press in @presses { press.fits(sky) }

    if @presses[k + 1..].any(later => later.has_same_cloud_as(@presses[k])) {
      @presses[k].lose_cloud()
    }
  }

  @presses.filter_map(press => press.touch())
}
