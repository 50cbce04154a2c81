// Turns the time between frames into ticks, which are all the same length, so that a day goes the
// same way on any screen.
import ./sim/world { tick_seconds }

// Many screens show a frame for each tick. With no time in hand, a frame that came a hair early
// would have no tick, and the next would have two.
const ticks_in_hand = 0.25

// This keeps up with a screen that shows ten frames a second. The rest of a longer gap is dropped,
// so the flight waits for a hidden tab, which gets no frames.
const most_ticks_per_frame = 6.0

// `last_frame` is in milliseconds, and `unspent` in seconds.
pub type Pace { last_frame: F64? = none, unspent: F64 = ticks_in_hand * tick_seconds }

pub fn Pace.new() -> Pace { Pace {} }

// How many ticks belong to the frame at `now`. No time counts while the flight is held still.
pub fn Pace.ticks_due(edit self, now: F64, is_flight_going: Bool) -> Int {
  seconds = if is_flight_going { (now - (@last_frame else now)) / 1000.0 } else { 0.0 }
  @last_frame = now
  @unspent = min(@unspent + seconds, (most_ticks_per_frame + ticks_in_hand) * tick_seconds)

  var due = 0
  while @unspent >= tick_seconds {
    @unspent -= tick_seconds
    due += 1
  }

  due
}
