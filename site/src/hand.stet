// Turns presses in the window into touches in the world. A press on the fields nudges them, and one
// in the sky draws the nearest cloud's shade to it. Either lasts as it began, wherever it's
// dragged, and whatever else is pressed.
import shading { Vec2, vec2 }
import ./draw/view { View }
import ./sim/clouds { CloudId, Clouds }
import ./sim/ground { Ground }
import ./sim/land
import ./sim/world { Touch }

// A press that begins below this height is on the fields or their pools.
const pool_tops: F32 = 8

// Even the quickest tap lasts this long, and a press that's down for longer is being held.
const tap_ticks = 24

// A cloud trails the pointer. Once that has let go, this is long enough to bring it all the way.
const settling_ticks = 36

// A pointer goes by the browser's number for it, and a key by what it reaches for.
type Holder = pointer(Int) | key(Reach)

// What a press has hold of. It has nothing once it has lost its cloud. One that began on a rising
// field only gets the fields once it's being held, so a tap can't outlast the plume and start
// another.
type Grip = fields | rising_field(ticks_held: Int) | cloud(CloudId) | nothing

// Places run from (0, 0) at the window's top left to (1, 1), and `view` is what they were last read
// in. A key says what it reaches for, and a pointer's height says so. `holder` is what's holding
// the press down. It gets its `grip` in its first tick.
data Press {
  holder: Holder?,
  began_at: Vec2,
  at: Vec2,
  reach: Reach? = none,
  view: View? = none,
  grip: Grip? = none,
  ticks: Int = 0,
  ticks_since_lift: Int = 0,
}

pub type Reach = fields | sky

// `presses` are in the order that they began, and a held key's stays between its repeats. `aim` is
// how far across the window the keyboard is pointing, once it has been used.
pub type Hand { presses: List<Press> = [], aim: F32? = none }

const first_aim: F32 = 0.5
const aim_step: F32 = 0.03

pub fn Hand.new() -> Hand { Hand {} }

pub fn Hand.put_down(edit self, pointer: Int, at: Vec2) {
  // The page isn't always told that a pointer or a key has come up.
  @lift(pointer)
  @presses.push(Press { holder: :pointer(pointer), began_at: at, at })
  if not @presses.any(press => press.holder is some(:key(_))) { @aim = none }
}

pub fn Hand.move_aim(edit self, steps: Int) {
  @aim = ((@aim else first_aim) + F32(steps) * aim_step).clamp(0.02, 0.98)
}

// The spot on the ground that the keyboard is pointing at.
pub fn Hand.aimed_at(self, view: View) -> Vec2? { vec2(view.place_of(vec2(try @aim, 0)).x, 0) }

// The tap lands on the fields' far edge.
pub fn Hand.tap_at_aim(edit self, reach: Reach, view: View) {
  @release_key(reach)
  @presses.push(@key_tap(reach, view))
  @aim = @aim else first_aim
}

// A key that's held taps again, but it's still the same press, with whatever it has hold of.
pub fn Hand.repeat_key(edit self, reach: Reach, view: View) {
  tap = @key_tap(reach, view)
  for edit press in @presses {
    if press.holder == tap.holder { press = Press { ..tap, grip: press.grip } }
  }
}

fn Hand.key_tap(self, reach: Reach, view: View) -> Press {
  at = vec2(@aim else first_aim, view.horizon())
  Press { holder: :key(reach), began_at: at, at, reach }
}

pub fn Hand.move(edit self, pointer: Int, at: Vec2) {
  for edit press in @presses {
    if press.holder == some(:pointer(pointer)) { press.at = at }
  }
}

pub fn Hand.lift(edit self, pointer: Int) { @let_go(:pointer(pointer)) }

pub fn Hand.release_key(edit self, reach: Reach) { @let_go(:key(reach)) }

fn Hand.let_go(edit self, holder: Holder) {
  for edit press in @presses {
    if press.holder == holder { press.holder = none }
  }
}

// Ends every press at once, without letting it finish, and forgets the aim.
pub fn Hand.withdraw(edit self) { self = Hand() }

pub spec fn Hand.is_empty(self) -> Bool { @presses.is_empty() }

pub fn Hand.is_touching(self) -> Bool { @presses.any(press => not press.is_over()) }

// What the hand does in the next tick.
pub fn Hand.next_touches(edit self, view: View, sky: Clouds, ground: Ground) -> List<Touch> {
  claim every touch in result { touch.fits(sky) }

  for edit press in @presses { press.step(view, sky, ground) }
  @presses.retain(press => press.holder is not none or not press.is_over())

  // Of the presses that have one cloud, the latest keeps it.
  for k in 0..@presses.size {
    invariant every press in @presses { press.fits(sky) }

    grip = @presses[k].grip
    if grip is some(:cloud(_)) and @presses[k + 1..].any(later => later.grip == grip) {
      @presses[k].grip = :nothing
    }
  }

  @presses.filter_map(press => press.touch())
}

spec fn Press.fits(self, sky: Clouds) -> Bool { @grip is not some(:cloud(id)) or sky.has(id) }

fn Press.step(edit self, view: View, sky: Clouds, ground: Ground) {
  claim @fits(sky)

  // The country slides under the window. A tap stays on the spot that it was aimed at, and only a
  // press that's being held goes along with the window.
  if @view is none or (@is_down() and @ticks >= tap_ticks) { @view = view }

  // A cloud can't be carried over from a larger sky into this one.
  if @grip is some(:cloud(id)) and not sky.has(id) { @grip = :nothing }
  if @grip is none { @grip = @first_grip(view, sky, ground) }
  if @grip is some(:rising_field(ticks_held)) and @holder is not none {
    @grip = if ticks_held < tap_ticks { :rising_field(ticks_held + 1) } else { :fields }
  }

  if not @is_down() { @ticks_since_lift += 1 }
  @ticks += 1
}

fn Press.touch(self) -> Touch? {
  if @is_over() { return none }
  x = ground_under(@at, try @view)
  match try @grip {
    :fields => :nudge(x)
    :cloud(id) => :shade(id, x)
    :rising_field(_) | :nothing => none
  }
}

// A key only taps, however long it's held.
fn Press.is_down(self) -> Bool { @holder is some(:pointer(_)) }

fn Press.is_over(self) -> Bool {
  if @is_down() { return false }
  if @grip is some(:cloud(_)) { @ticks_since_lift > settling_ticks } else { @ticks > tap_ticks }
}

fn Press.first_grip(self, view: View, sky: Clouds, ground: Ground) -> Grip {
  reach = @reach else (if view.place_of(@began_at).y < pool_tops { :fields } else { :sky })
  x = ground_under(@began_at, view)
  if reach == :sky { return :cloud(sky.nearest(x)) }
  if ground.fields[land.plot_at(x)].is_rising() { :rising_field(0) } else { :fields }
}

fn ground_under(point: Vec2, view: View) -> F64 { F64(view.x_under(view.place_of(point))) }
