// One press, from down to over:
//
// 1. A pointer or a key goes down. In its first tick the press takes its grip, on the fields or on
//    the nearest cloud, and it keeps that wherever it's dragged.
// 2. It begins as a tap, which stays on the spot that it was aimed at while the country slides by.
// 3. If it's still held after `ticks_to_hold`, it becomes a hold. A pointer's then goes along with
//    the window, and one that began on a rising field begins to nudge.
// 4. It's over once it has stopped pushing, and its tap has run out or its cloud has settled.
//
// A pointer pushes for as long as it's held. A key only pushes as it goes down and as it repeats,
// so a held key's press can be over, and then come back with the next repeat.
import shading { Vec2 }
import ./draw/view { View }
import ./sim/clouds { CloudId, Clouds }
import ./sim/ground { Ground }
import ./sim/land
import ./sim/world { Touch }

// A pointer that goes down below this height is on the fields or their pools.
const pool_tops: F32 = 8

// Even the quickest tap lasts this long.
pub const tap_ticks = 24

// This mustn't be less than `tap_ticks`, or a held key could nudge a rising field with no repeat.
const ticks_to_hold = 24

// A cloud trails the pointer. Once that has let go, this is long enough to bring it all the way.
pub const settling_ticks = 36

pub type Reach = fields | sky

// A pointer goes by the browser's number for it, and a key by what it reaches for.
pub type Source = pointer(Int) | key(Reach)

// What a press has hold of. A `rising_field` isn't nudged, so that a tap can't outlast its plume
// and start another. A press has `nothing` once it has lost its cloud.
type Grip = undecided(began_at: Vec2) | fields | rising_field | cloud(CloudId) | nothing

// `is_held` until the pointer or the key comes up. `at` is a point of the window, which runs from
// (0, 0) at the top left to (1, 1), and `view` is what that's read in. `age` is in ticks.
pub type Press {
  source: Source,
  grip: Grip,
  at: Vec2,
  view: View? = none,
  pub readonly is_held: Bool = true,
  age: Int = 0,
  ticks_since_push: Int = 0,
}

pub fn Press.new(source: Source, at: Vec2) -> Press { Press { source, grip: :undecided(at), at } }

pub fn Press.is_held_by(self, source: Source) -> Bool { @is_held and @source == source }

pub fn Press.is_held_key(self) -> Bool { @is_held and @source is :key(_) }

fn Press.is_held_pointer(self) -> Bool { @is_held and @source is :pointer(_) }

pub fn Press.drag_to(edit self, at: Vec2) { @at = at }

// A key's repeat is a fresh tap, but the press keeps its age and whatever it has hold of.
pub fn Press.repeat_at(edit self, at: Vec2) {
  (@at, @view, @ticks_since_push) = (at, none, 0)
  if @grip is :undecided(_) { @grip = :undecided(at) }
}

pub fn Press.let_go(edit self) { @is_held = false }

// Takes it through one tick.
pub fn Press.step(edit self, view: View, sky: Clouds, ground: Ground) {
  claim @fits(sky)

  @grip = @next_grip(view, sky, ground)
  if @view is none or (@is_hold() and @is_held_pointer()) { @view = view }
  @age += 1
  if not @is_held_pointer() { @ticks_since_push += 1 }
}

fn Press.is_hold(self) -> Bool { @is_held and @age >= ticks_to_hold }

fn Press.next_grip(self, view: View, sky: Clouds, ground: Ground) -> Grip {
  match @grip {
    :undecided(began_at) => first_grip(@source, began_at, view, sky, ground)
    :rising_field if @is_hold() => :fields

    // A cloud can't be carried over from a larger sky into this one.
    :cloud(id) if not sky.has(id) => :nothing
    else => @grip
  }
}

fn first_grip(source: Source, at: Vec2, view: View, sky: Clouds, ground: Ground) -> Grip {
  reach = match source {
    :key(reached_for) => reached_for
    :pointer(_) => if view.place_of(at).y < pool_tops { Reach.fields } else { Reach.sky }
  }

  x = ground_under(at, view)
  if reach == :sky { return :cloud(sky.nearest(x)) }
  if ground.fields[land.plot_at(x)].is_rising() { :rising_field } else { :fields }
}

// Whether the cloud that it has, if any, is in this sky.
pub spec fn Press.fits(self, sky: Clouds) -> Bool { @grip is not :cloud(id) or sky.has(id) }

pub fn Press.has_same_cloud_as(self, other: Press) -> Bool {
  @grip is :cloud(_) and other.grip == @grip
}

pub fn Press.lose_cloud(edit self) { @grip = :nothing }

// What it does in the tick that it has just been taken through.
pub fn Press.touch(self) -> Touch? {
  if @is_over() { return none }
  x = ground_under(@at, try @view)
  match @grip {
    :fields => :nudge(x)
    :cloud(id) => :shade(id, x)
    :undecided(_) | :rising_field | :nothing => none
  }
}

pub fn Press.is_over(self) -> Bool {
  if @is_held_pointer() { return false }
  if @grip is :cloud(_) { return @ticks_since_push > settling_ticks }

  // A pointer's tap began with the press, and a key's with its last repeat.
  match @source {
    :pointer(_) => @age > tap_ticks
    :key(_) => @ticks_since_push > tap_ticks
  }
}

fn ground_under(point: Vec2, view: View) -> F64 { F64(view.x_under(view.place_of(point))) }
