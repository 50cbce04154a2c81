// The clouds, which are the world's only shade. The player can move shade from one field to
// another, but can't make any or get rid of any.
import random
import ../rules/grid { Plot, plot_width }
import ./land
import ./weather { Weather }

const scattered_count = 24

// A cloudy sky is made of stretches that each have a bank of clouds, with one gap in it. A bank's
// shadows overlap a little, so no sun gets between them.
const banks = 8
const clouds_per_bank = 8
const spacing_in_bank = 13.0

// A cloud's shadow reaches this far to each side.
pub const reach = 7.0

const drift_speed = 0.25

// A cloud's position in `shadows`.
pub type CloudId = Size

// `shadows` has the middle of each cloud's shadow on the ground.
pub type Clouds { pub readonly shadows: List<F64>, pub readonly held: Set<CloudId> = Set() }
  where shadows.size > 0
  claim every method { @shadows.size == old @shadows.size }

pub fn Clouds.new(seed: Int, weather: Weather = :fair) -> Clouds {
  Clouds {
    shadows: if weather == :cloudy { banked_shadows(seed) } else { scattered_shadows(seed) },
  }
}

// The first cloud keeps clear of the first dark plot.
fn scattered_shadows(seed: Int) -> List<F64> {
  var dice = random.new(seed)
  spacing = land.length / F64(scattered_count)
  List.filled_by(
    scattered_count,
    k => (F64(k) + 0.1 + dice.float() * (if k == 0 { 0.2 } else { 0.6 })) * spacing,
  )
}

// The first bank's gap is over the first dark plot.
fn banked_shadows(seed: Int) -> List<F64> {
  var dice = random.new(seed), shadows = List<F64>()
  stretch = land.length / F64(banks)
  gap = stretch - F64(clouds_per_bank) * spacing_in_bank
  for bank in 0..banks {
    before_gap = if bank == 0 { land.first_dark_plot } else { 1 + dice.below(clouds_per_bank - 1) }
    for k in 0..clouds_per_bank {
      place = F64(bank) * stretch + F64(k) * spacing_in_bank + dice.float()
      shadows.push(if k < before_gap { place } else { place + gap })
    }
  }

  shadows
}

pub fn Clouds.drift(edit self, seconds: F64) {
  for id in 0..@shadows.size {
    if not @held.has(id) { @shadows[id] += drift_speed * seconds }
  }
}

pub fn Clouds.has(self, id: CloudId) -> Bool { id < @shadows.size }

pub fn Clouds.nearest(self, x: F64) -> CloudId {
  claim @has(result)
  claim not any id in 0..@shadows.size {
    land.gap(x, @shadows[id]).abs() < land.gap(x, @shadows[result]).abs()
  }

  var found: CloudId = 0
  for id in 1..@shadows.size {
    if land.gap(x, @shadows[id]).abs() < land.gap(x, @shadows[found]).abs() { found = id }
  }

  found
}

// Takes hold of a cloud, and draws its shadow toward x.
pub fn Clouds.pull(edit self, id: CloudId, x: F64, seconds: F64) {
  // A shadow that wasn't a number would quietly spoil the shade on every field, for good.
  require x.is_finite()

  // Every caller has to prove that its cloud is in this sky, so naming one can't stop the flight.
  // It takes both lines: `require` frees the body of its guards on `id`, and `proved require`
  // refuses a caller that would otherwise only be checked as it runs.
  require @has(id)
  proved require @has(id)
  claim never panics

  // This one is now held too, and no other has moved.
  claim every other: CloudId { @held.has(other) == (other == id or (old @held).has(other)) }
  claim every other in 0..@shadows.size {
    other == id or identical(@shadows[other], (old @shadows)[other])
  }

  @held.add(id)
  @shadows[id] += land.gap(@shadows[id], x) * min(seconds * 9.0, 1.0)
}

pub fn Clouds.let_go(edit self) { @held.clear() }

// How much of a plot is in shadow, from 0.0 to 1.0. Where two shadows overlap, that ground is only
// shaded once.
pub fn Clouds.shade_on(self, plot: Plot) -> F64 {
  half = F64(plot_width) / 2.0

  // A shadow is wider than a plot, so it can only cover it from one edge or the other.
  var from_left = 0.0, from_right = 0.0
  for shadow in @shadows {
    offset = land.gap(land.middle_of(plot), shadow)
    covered = half + reach - offset.abs()
    if offset < 0.0 {
      from_left = max(from_left, covered)
    } else {
      from_right = max(from_right, covered)
    }
  }

  min((from_left + from_right) / F64(plot_width), 1.0)
}
