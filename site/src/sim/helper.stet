// A helper that plays the game, so that a person can watch how it's done. It has only a player's
// touches, makes about one a second, and looks no farther ahead than a wide window shows.
import ../rules/glider
import ../rules/wind
import ./ground { Field }
import ./land
import ./weather { Weather }
import ./world { Touch, World }

const glide_speed = F64(glider.airspeed) / F64(wind.per_cell)
const sink_speed = F64(glider.sink) / F64(wind.per_cell)
const plots_in_sight = 7

const touch_ticks = 30
const ticks_per_turn = 48

pub type Helper { touch: Touch? = none, busy_ticks: Int = 0 }

pub fn Helper.new() -> Helper { Helper {} }

// What the helper does in the next tick.
pub fn Helper.next_touch(edit self, world: World) -> Touch? {
  claim result is not some(touch) or touch.fits(world.clouds)

  @busy_ticks += 1
  has_errand = @touch is some(touch) and touch.fits(world.clouds)
  if not has_errand or @busy_ticks >= ticks_per_turn { (@touch, @busy_ticks) = (choose(world), 0) }

  if @busy_ticks < touch_ticks { @touch } else { none }
}

fn choose(world: World) -> Touch? {
  if world.flight.landed_at is not none { return none }
  if pool_to_nudge(world) is some(x) { return :nudge(x) }
  for prospect in prospects(world) {
    if prospect.should_be_held() { return shade_at(world, prospect.x) }
    if prospect.should_be_uncovered() { return uncover(world, prospect.x) }
  }

  none
}

fn shade_at(world: World, x: F64) -> Touch { :shade(world.clouds.nearest(x), x) }

// Under a few clouds, a tap beside a field is enough to draw its shade off. In a bank of them that
// would only fetch the cloud that's already there, so the helper drags the field's own.
fn uncover(world: World, x: F64) -> Touch {
  beside = place_beside(world, x)
  if world.weather == :cloudy {
    :shade(world.clouds.nearest(x), beside)
  } else {
    shade_at(world, beside)
  }
}

// A field ahead. The glider would reach it after `seconds`, and at `height`, if the air were still.
data Prospect { field: Field, x: F64, seconds: F64, height: F64 }

fn prospects(world: World) -> List<Prospect> {
  first = land.number_at(world.flight.x())
  List.filled_by(plots_in_sight, k => {
    x = land.middle_of(first + k)
    seconds = (x - world.flight.x()) / glide_speed
    Prospect {
      field: world.ground.fields[land.plot_at(x)],
      x,
      seconds,
      height: world.flight.height() - seconds * sink_speed,
    }
  })
}

// How long a plume from here needs to reach the glider's height, and to be well under way.
fn Prospect.head_start(self) -> F64 { 3.5 + max(@height, 0.0) * 0.36 }

// It goes by the pool alone, and so passes over an evening's wood or pond that has none.
fn Prospect.is_worth_nudging(self) -> Bool {
  @field.has_pool_to_send() and @height > 1.0 and @seconds > @head_start() * 0.55
}

// A nearer pool is better than a riper one that's much farther off, and more so under a lid, where
// the glider has little height to spend on the way.
fn Prospect.promise(self, weather: Weather) -> F64 {
  patience = if weather == :hazy { 8.0 } else { 20.0 }
  @field.ripeness.powi(2) / (1.0 + @seconds / patience)
}

fn Prospect.should_be_held(self) -> Bool {
  not @field.is_rising()
    and @field.ripeness > 0.8
    and not @field.is_held()
    and @seconds > @head_start()
}

fn Prospect.should_be_uncovered(self) -> Bool {
  @field.cover.warms_quickly()
    and @field.shade > 0.4
    and @field.ripeness < 0.65
    and @seconds > @head_start()
}

// The middle of the plot on either side that would miss the sun less.
fn place_beside(world: World, x: F64) -> F64 {
  number = land.number_at(x)
  before = world.ground.fields[land.plot_of(number - 1)].cover.darkness
  after = world.ground.fields[land.plot_of(number + 1)].cover.darkness
  land.middle_of(if before <= after { number - 1 } else { number + 1 })
}

// The middle of the best pool ahead, if now is the moment to nudge it.
pub fn pool_to_nudge(world: World) -> F64? {
  ahead = prospects(world)
  is_on_its_way = ahead.any(
    prospect => prospect.field.plume is some(plume)
      and plume.progress < 0.6
      and prospect.seconds < prospect.head_start()
  )
  if is_on_its_way or world.flight.glider.lift > 2 * glider.sink { return none }
  best = try ahead
    .filter(prospect => prospect.is_worth_nudging())
    .max_by(prospect => prospect.promise(world.weather))

  // A plume has spent itself, or turned aside, before it gets to the lid.
  ceiling = F64(world.weather.lid) * 2.0 / 3.0
  if best.seconds < best.head_start() and best.height < ceiling { best.x } else { none }
}
