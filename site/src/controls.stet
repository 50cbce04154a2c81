// The page's one set of players. Pointers, keys and Watch reach them here, and each tick asks here
// what they touch.
import shading { Vec2 }
import ./draw/view { View }
import ./game
import ./hand { Hand }
import ./players { Players }
import ./press { Reach }
import ./sim/world { Touch, World }

pub var players = Players()
pub live is_watching = @players.is_watching()

// A key aims by the picture that was last drawn.
var last_view: View? = none

pub fn note_view(view: View) { @last_view = view }

pub fn put_down(pointer: Int, at: Vec2) {
  // Nothing that's pressed while the flight is held still ever reaches the hand.
  claim before Hand.put_down() { last game.is_flight_going returned true }

  // If the page missed this pointer's coming up, its last press mustn't follow the new one.
  if game.is_flight_going() { @players.hand.put_down(pointer, at) } else { lift(pointer) }
}

pub fn drag(pointer: Int, at: Vec2) { @players.hand.move(pointer, at) }

pub fn lift(pointer: Int) { @players.hand.lift(pointer) }

pub fn move_aim(steps: Int) { @players.hand.move_aim(steps) }

pub fn tap_at_aim(reach: Reach, is_repeat: Bool) {
  claim before Hand.tap_at_aim() { last game.is_flight_going returned true }

  view = @last_view else return
  if game.is_flight_going() {
    if is_repeat {
      @players.hand.repeat_key(reach, view)
    } else {
      @players.hand.tap_at_aim(reach, view)
    }
  } else if not is_repeat {
    release_key(reach)
  }
}

pub fn release_key(reach: Reach) { @players.hand.release_key(reach) }

pub fn toggle_helper() { @players.toggle_helper() }

pub fn begin_morning() { @players.begin_morning() }

pub fn next_touches(world: World, view: View) -> List<Touch> { @players.next_touches(world, view) }
