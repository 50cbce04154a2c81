// How warmth sets the air moving. Wherever warm air lies beside cool air, the two begin to turn
// about each other. That spin is carried along and slowly fades, and the wind is worked out from
// it.
import ../rules/grid { Column, Level, Lid, columns, left_of, right_of, rows }
import ../rules/wind { Wind }

// Air that's one degree warmer than its neighbors gains this many cells a second, each second.
const buoyancy = 2.0

// The share of its spin that the air loses each second.
const drag = 0.13

// The last step's stream function is already close, so a few sweeps are enough. What error is left
// makes the wind a little wrong, but can't unbalance it.
const sweeps = 6
const overshoot = 1.75

const corner_count = columns * (rows + 1)

// Each list has a number for each corner of the grid.
pub type Swirl { spin: List<F64>, spare_spin: List<F64>, stream: List<F64> }
  where spin.size == corner_count
    and spare_spin.size == corner_count
    and stream.size == corner_count

pub fn Swirl.still() -> Swirl {
  zeros = List.filled(corner_count, 0.0)
  Swirl { spin: zeros, spare_spin: zeros, stream: zeros }
}

fn corner(column: Column, level: Level) -> Size { level * columns + column }

// `warmth` has each cell's temperature, in degrees, and the open columns begin at `start`. The lid
// is a wall, as the ground is, so air that rises toward it turns aside.
pub fn Swirl.step(edit self, warmth: [F64], start: Int, lid: Lid, seconds: F64) {
  for level in 1..lid {
    for column in 0..columns {
      kept = @spin_upwind(column, level, seconds) * (1.0 - drag * seconds)
      gained = warmer_to_the_right(warmth, column, level) * buoyancy * seconds
      @spare_spin[corner(column, level)] = kept + gained
    }
  }

  swap(edit @spin, edit @spare_spin)
  for _ in 0..sweeps {
    @relax_stream(lid)
    @still_gap(start)
  }
}

// This makes a wall of the gap, so that neither end of the air can stir the other.
fn Swirl.still_gap(edit self, start: Int) {
  for column in 0..columns {
    if not grid.is_in_gap(column, start) { continue }
    for level in 1..rows {
      @spin[corner(column, level)] = 0.0
      @stream[corner(column, level)] = 0.0
    }
  }
}

pub fn Swirl.blow(self, edit wind: Wind) {
  for level in 1..rows {
    for column in 0..columns {
      wind.set_stream(column, level, @stream[corner(column, level)])
    }
  }
}

fn warmer_to_the_right(warmth: [F64], column: Column, level: Level) -> F64 {
  right = warmth[grid.cell(column, level - 1)] + warmth[grid.cell(column, level)]
  left = warmth[grid.cell(left_of(column), level - 1)] + warmth[grid.cell(left_of(column), level)]
  (right - left) / 2.0
}

// The spin of the air that will have reached this corner after `seconds`.
fn Swirl.spin_upwind(self, column: Column, level: Level, seconds: F64) -> F64 {
  across = (@stream[corner(column, level - 1)] - @stream[corner(column, level + 1)]) / 2.0
  up = (@stream[corner(right_of(column), level)] - @stream[corner(left_of(column), level)]) / 2.0
  from_column = if across > 0.0 { left_of(column) } else { right_of(column) }
  from_level = if up > 0.0 { level - 1 } else { level + 1 }
  sideways = min(across.abs() * seconds, 1.0)
  blend(
    blend(@spin[corner(column, level)], @spin[corner(from_column, level)], sideways),
    blend(@spin[corner(column, from_level)], @spin[corner(from_column, from_level)], sideways),
    min(up.abs() * seconds, 1.0),
  )
}

fn blend(from: F64, to: F64, part: F64) -> F64 { from + (to - from) * part }

// One sweep of successive over-relaxation, toward the stream function that has this spin. It visits
// the corners as the two colors of a checkerboard, so that it favors neither left nor right.
fn Swirl.relax_stream(edit self, lid: Lid) {
  for color in 0..2 {
    for level in 1..lid {
      for column in (level + color) % 2..columns by 2 {
        here = corner(column, level)
        around = @stream[corner(left_of(column), level)]
          + @stream[corner(right_of(column), level)]
          + @stream[here - columns]
          + @stream[here + columns]
        @stream[here] = blend(@stream[here], (around - @spin[here]) / 4.0, overshoot)
      }
    }
  }
}
