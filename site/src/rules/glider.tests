import random

// The air rises at this speed through columns 0 to 99, and comes down in column 100.
fn rising_at(speed: F64) -> Wind {
  var air = Wind.calm()
  for column in 0..=100 {
    for level in 0..=rows { air.set_stream(column, level, F64(column) * speed) }
  }

  air
}

fn after_a_second(air: Wind) -> Glider {
  var glider = Glider(10, 20)
  for _ in 0..ticks_per_second { glider.fly(air) }
  glider
}

test "in still air it glides 3.4 cells a second, and sinks one" {
  glider = after_a_second(Wind.calm())
  expect (glider.x, glider.height) == (134 * per_cell / 10, 19 * per_cell)
}

test "air that rises more slowly than it sinks only slows its fall" {
  expect after_a_second(rising_at(0.5)).height == 195 * per_cell / 10
}

test "it climbs in air that rises faster, and falls faster in air that sinks" {
  expect after_a_second(rising_at(1.5)).height == 205 * per_cell / 10
  expect after_a_second(rising_at(-1.0)).height == 18 * per_cell
}

test "it feels the air at its own place, and not a neighbor's" {
  var air = Wind.calm()
  air.set_stream(10, 5, 2.0)
  expect rise_at(air, 9 * per_cell + per_cell / 2, 5 * per_cell) == 2000
  expect rise_at(air, 9 * per_cell + per_cell / 2, 5 * per_cell + per_cell / 4) == 1500
  expect rise_at(air, 10 * per_cell, 5 * per_cell) == 0
  expect rise_at(air, 10 * per_cell + per_cell / 2, 4 * per_cell + per_cell / 2) == -1000
}

test "it circles in a strong plume, and stays in it" {
  var air = Wind.calm(), glider = Glider(12, 5)
  for column in 0..grid.columns {
    for level in 0..=rows {
      air.set_stream(column, level, (F64(column - 20) / 5.0).tanh() * 15.0)
    }
  }

  for _ in 0..14 * ticks_per_second { glider.fly(air) }
  expect glider.is_circling() and 17 < glider.x / per_cell < 24
  expect glider.height > 20 * per_cell
}

test "it lands, and no wind lifts it again" {
  var glider = Glider(10, 1)
  for _ in 0..2 * ticks_per_second { glider.fly(Wind.calm()) }
  expect glider.has_landed()
  glider.fly(rising_at(5.0))
  expect glider.has_landed()
}

// The blend worked out another way: every flow counts by how near it is, and not at all from a
// whole cell away. The place is in cells.
fn plain_rise(air: Wind, x: F64, height: F64) -> F64 {
  var rise = 0.0
  for column in -6..6 {
    for level in 0..=rows {
      sideways = max(1.0 - (F64(column) + 0.5 - x).abs(), 0.0)
      upward = max(1.0 - (F64(level) - height).abs(), 0.0)
      rise += F64(air.up(column.floor_mod(grid.columns), level)) * sideways * upward
    }
  }

  rise
}

test "the rise at the glider is the plain blend, across the join and above the sky too" (
  seed: u16,
) {
  var dice = random.new(seed), air = Wind.calm()
  for column in -6..=6 {
    for level in 0..=rows {
      air.set_stream(column_at(column), level, dice.float() * 20.0)
    }
  }

  for _ in 0..20 {
    (x, height) = (dice.below(8 * per_cell) - 4 * per_cell, dice.below((rows + 2) * per_cell))
    plain = plain_rise(air, F64(x) / F64(per_cell), F64(height) / F64(per_cell))
    expect (F64(rise_at(air, x, height)) - plain).abs() < 2.0
  }
}

test "a level wind carries it along, and doesn't hold it up" {
  var air = Wind.calm()
  for column in 0..grid.columns {
    for level in 0..=rows { air.set_stream(column, level, F64(level) * -2.0) }
  }

  glider = after_a_second(air)
  expect (glider.x, glider.height) == (154 * per_cell / 10, 19 * per_cell)
}
