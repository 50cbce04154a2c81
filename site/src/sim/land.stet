// What lies on each plot of the country.
import random
import ../rules/grid { Plot, plot_count, plot_width }

// `darkness` is the share of sunlight that the ground takes in. `lag` is how many seconds it keeps
// that heat before giving it to the air, so roofs answer the sun at once, and a pond is still
// giving back the afternoon at dusk.
pub table Cover | darkness: F64 | lag: F64 | place: Str {
  plowed        | 1.0           | 6.0      | "a plowed field"
  roofs         | 0.85          | 1.5      | "a village"
  wheat         | 0.6           | 5.0      | "the wheat"
  meadow        | 0.35          | 8.0      | "a meadow"
  wood          | 0.55          | 45.0     | "a wood"
  pond          | 0.5           | 110.0    | "a pond"
}

// Whether sunlight on it soon turns into a good pool.
pub fn Cover.warms_quickly(self) -> Bool { @darkness >= 0.6 and @lag < 10.0 }

// Whether a nudge in the evening can call up the warmth that's in its soil.
pub fn Cover.saves_warmth(self) -> Bool { self is :wood | :pond }

// The country is dealt from this hand again and again, so that no stretch of it is hopeless.
const hand: List<Cover> = [:plowed, :plowed, :roofs, :wheat, :meadow, :meadow, :wood, :pond]

pub const length = F64(plot_count * plot_width)

// This plot is always plowed, so that every country has a good start.
pub const first_dark_plot = 2

// A cover for each plot, with no two alike side by side.
pub fn lay_out(seed: Int) -> List<Cover> {
  var dice = random.new(seed), covers = List<Cover>()
  while covers.size < plot_count {
    var dealt = hand
    dice.shuffle(edit dealt)
    longer = covers + dealt
    if longer[first_dark_plot] == :plowed and not has_twins(longer) { covers = longer }
  }

  covers
}

fn has_twins(covers: [Cover]) -> Bool {
  for k in 0..covers.size {
    if covers[k] == covers[(k + 1) % covers.size] { return true }
  }

  false
}

// Plots are numbered along the glider's way without end, and the numbers go round the ring.
pub fn number_at(x: F64) -> Int {
  claim if x.abs() <= 1e9 {
    -0.001 <= x - F64(result) * F64(plot_width) <= F64(plot_width) + 0.001
  }

  (x / F64(plot_width)).floor().to_int_clamped()
}

pub fn plot_of(number: Int) -> Plot { number.floor_mod(plot_count) }

pub fn plot_at(x: F64) -> Plot {
  claim result == number_at(x).floor_mod(plot_count)

  plot_of(number_at(x))
}

pub fn middle_of(number: Int) -> F64 { (F64(number) + 0.5) * F64(plot_width) }

// How far `to` is ahead of `from`, by the shorter way round the ring.
pub fn gap(from: F64, to: F64) -> F64 { to - from - ((to - from) / length).round() * length }
