// One glider's journey, from the tethered balloon that it's thrown from to wherever it comes down.
import ../rules/glider { Glider }
import ../rules/grid { ticks_per_second }
import ../rules/wind { Wind }
import ./day

pub const balloon_height = 32

// A glider lies on the ground this long before the next is made ready, and then this long goes by
// before that one's thrown.
const rest_ticks = 5 * ticks_per_second
pub const ready_ticks = 4 * ticks_per_second

// The next balloon stands this many cells on from where the last glider fell.
const walk = 50

// Times are the world's ticks, and `balloon_x` is in cells.
pub type Flight {
  pub readonly glider: Glider,
  pub readonly balloon_x: Int,
  pub readonly thrown_at: Int,
  pub readonly landed_at: Int? = none,
}
  // A flight is over just when its glider is on the ground.
  claim (@landed_at is none) == (@glider.height > 0)

pub fn Flight.new(balloon_x: Int, thrown_at: Int) -> Flight {
  claim result.is_ready_for(thrown_at)

  Flight { glider: Glider(balloon_x, balloon_height), balloon_x, thrown_at }
}

// Whether its glider is in the balloon, to be thrown at this tick.
pub spec fn Flight.is_ready_for(self, tick: Int) -> Bool {
  @thrown_at == tick
    and @glider.x == @balloon_x * glider.per_cell
    and @glider.height == balloon_height * glider.per_cell
}

// Whether this is the flight `before`, after the tick `now`. From its throw until it's down, the
// glider flies in every tick, and at any other time nothing changes.
pub spec fn Flight.follows(self, before: Flight, air: Wind, now: Int) -> Bool {
  if now >= before.thrown_at and before.glider.height > 0 {
    @glider.has_flown(before.glider, air)
      and (@balloon_x, @thrown_at) == (before.balloon_x, before.thrown_at)
      and (@landed_at is none or @landed_at == now)
  } else {
    identical(self, before)
  }
}

pub fn Flight.step(edit self, air: Wind, now: Int) {
  claim @follows(old self, air, now)

  if not @is_aloft(now) { return }
  @glider.fly(air)
  if @glider.has_landed() { @landed_at = now }
}

pub fn Flight.is_aloft(self, now: Int) -> Bool { now >= @thrown_at and @landed_at is none }

// Whether it's time to make the next glider ready. Nobody throws one in the last hour before dusk
// or at night, so then it waits for the morning.
pub spec fn Flight.is_due_to_be_replaced(self, now: Int) -> Bool {
  @landed_at is some(landed_at)
    and now - landed_at >= rest_ticks
    and (now + ready_ticks).floor_mod(day.ticks_per_day) <= day.ticks_to_dusk - day.ticks_per_hour
}

// The flight that follows this one, once it's time to make it ready.
pub fn Flight.next(self, now: Int) -> Flight? {
  claim (result is not none) == @is_due_to_be_replaced(now)
  claim if result is some(next) { next.is_ready_for(now + ready_ticks) }

  // The last throw of the day is exactly an hour before dusk.
  thrown_at = now + ready_ticks
  is_too_late = day.is_past_dusk(thrown_at) or day.is_past_dusk(thrown_at + day.ticks_per_hour - 1)
  if now < (try @landed_at) + rest_ticks or is_too_late { return none }
  Flight(@glider.x / glider.per_cell + walk, thrown_at)
}

// The glider's place, in cells.
pub fn Flight.x(self) -> F64 { F64(@glider.x) / F64(glider.per_cell) }

pub fn Flight.height(self) -> F64 { F64(@glider.height) / F64(glider.per_cell) }

pub fn Flight.meters_up(self) -> Int {
  claim (result == 0) == (@landed_at is not none)
  claim 0 <= result * glider.per_cell - @glider.height * grid.meters_per_cell < glider.per_cell

  (@glider.height * grid.meters_per_cell).ceil_div(glider.per_cell)
}

pub fn Flight.meters_flown(self) -> Int {
  max(@glider.x - @balloon_x * glider.per_cell, 0) * grid.meters_per_cell / glider.per_cell
}

// The whole seconds that it has flown for, before the tick `now`. The tick that it lands in counts.
pub fn Flight.seconds_aloft(self, now: Int) -> Int {
  spec flown = max((if @landed_at is some(last) { last + 1 } else { now }) - @thrown_at, 0)
  claim 0 <= flown - result * ticks_per_second < ticks_per_second

  end = @landed_at.map(last => last + 1) else now
  max(end - @thrown_at, 0) / ticks_per_second
}

// Whether this one glider has ever been aloft from a morning to that day's dusk. The throw can be a
// little late, since the last day's glider may have stayed up until dawn.
pub fn Flight.has_lasted_the_day(self, now: Int) -> Bool {
  // Any day counts that it flew all of, from before 9:00 until dusk, and nothing less does.
  claim result == any number: Int { @spans_day(number, now) }

  first_whole_day = (@thrown_at - day.ticks_per_hour).floor_div(day.ticks_per_day) + 1
  prove @spans_day(first_whole_day, now) or not any number: Int { @spans_day(number, now) }
  (@landed_at else now) >= first_whole_day * day.ticks_per_day + day.ticks_to_dusk
}

// The first day's number is 0.
spec fn Flight.spans_day(self, number: Int, now: Int) -> Bool {
  morning = number * day.ticks_per_day
  @thrown_at < morning + day.ticks_per_hour and morning + day.ticks_to_dusk <= (@landed_at else now)
}
