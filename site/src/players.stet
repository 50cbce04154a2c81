// Who is touching the world: the player's hand, and the helper while Watch is on.
import ./draw/view { View }
import ./hand { Hand }
import ./sim/flight { Flight }
import ./sim/helper { Helper }
import ./sim/world { Touch, World }

// `helped_throw` is when the last glider that had help was to be thrown, which tells it from the
// world's others.
pub type Players { pub hand: Hand = Hand(), stand_in: Helper? = none, helped_throw: Int? = none }
  // No other method, such as one that turns Watch off, can wipe out the help that a flight has had.
  claim every method except [begin_morning, next_touches] { @helped_throw == old @helped_throw }

pub fn Players.new() -> Players { Players {} }

pub fn Players.begin_morning(edit self) {
  // Nothing that was done in the last country reaches the new one, and Watch stays as it was.
  claim identical(@hand, Hand()) and @helped_throw is none
  claim identical(@stand_in, if old @is_watching() { some(Helper()) } else { none })

  @hand.withdraw()
  if @is_watching() { @stand_in = Helper() }
  @helped_throw = none
}

pub fn Players.is_watching(self) -> Bool { @stand_in is not none }

pub fn Players.toggle_helper(edit self) {
  claim @is_watching() != old @is_watching()

  @stand_in = if @stand_in is none { Helper() } else { none }
}

// Whether this flight can set a record. While Watch is on it can't, but it can again if the helper
// leaves without having touched anything.
pub fn Players.is_unaided(self, flight: Flight) -> Bool {
  claim result == not (@is_watching() or @has_helped(flight))

  @stand_in is none and @helped_throw != flight.thrown_at
}

spec fn Players.has_helped(self, flight: Flight) -> Bool { @helped_throw == flight.thrown_at }

// The player's own touches come before the helper's.
pub fn Players.next_touches(edit self, world: World, view: View) -> List<Touch> {
  // A flight has had help from the first touch that wasn't the player's, whether its glider is in
  // the balloon or in the air, and that's never forgotten.
  claim @has_helped(world.flight)
    == ((not result.is_empty() and not @hand.is_touching()) or (old self).has_helped(world.flight))

  // With Watch off, every touch is the player's.
  claim @is_watching() == old @is_watching()
  claim @is_watching() or result.is_empty() or @hand.is_touching()

  // The helper waits while any press is under way.
  claim if @hand.is_touching() { identical(@stand_in, old @stand_in) }

  // Whatever the player is pressing, a touch that the helper makes is counted as help.
  claim every Helper.next_touch returned touch { touch is none or @has_helped(world.flight) }

  // Neither of them ever names a cloud that isn't in this world's sky.
  claim every touch in result { touch.fits(world.clouds) }

  own = @hand.next_touches(view, world.clouds, world.ground)
  if @hand.is_touching() { return own }
  if edit @stand_in is some(playing) and playing.next_touch(world) is some(touch) {
    @helped_throw = world.flight.thrown_at
    return [touch]
  }

  []
}
