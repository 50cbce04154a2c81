// The paper glider. Nothing steers it and nothing powers it. It sinks through the air around it at
// a steady rate, and it's folded so that it turns circles wherever that air is rising well.
import math { tau }
import ./grid { Column, Level, column_at, rows, ticks_per_second }
import ./wind { Flow, Wind }

// Places are measured so finely that a Flow is exactly the distance that's covered in one tick.
pub const per_cell = wind.per_cell * ticks_per_second

// These speeds are in the same units as a Flow.
pub const sink = 1000
pub const airspeed = 3400
const lift_to_circle = 1900

const circle_ticks = 4 * ticks_per_second

// `lift` is how fast the air was rising around it in the last tick. `turned` is how many ticks it
// has spent on the circle that it's making, and is 0 while it flies straight.
pub type Glider {
  pub readonly x: Int,
  pub readonly height: Size,
  pub readonly lift: Int = 0,
  turned: Size = 0,
}

// The place is in cells.
pub fn Glider.new(x: Int, height: Size) -> Glider {
  claim result.x == x * per_cell and result.height == height * per_cell

  Glider { x: x * per_cell, height: height * per_cell }
}

pub fn Glider.has_landed(self) -> Bool { @height == 0 }

pub fn Glider.is_circling(self) -> Bool { @turned > 0 }

// The angle that it has turned through, as seen from above. At 0 it's flying to the right.
pub fn Glider.heading(self) -> F64 { F64(@turned) * tau / F64(circle_ticks) }

// Flies for one tick.
pub fn Glider.fly(edit self, wind: Wind) {
  // It always sinks through its own air, and once it's down it stays down.
  claim if old @height == 0 { identical(self, old self) } else { @has_flown(old self, wind) }

  // It never gets height for nothing: some side of a cell beside it has to be carrying air upward
  // faster than the glider climbs.
  claim if @height > old @height {
    strongest_rise_near(wind, old @x, old @height) > @height - old @height
  }

  // Nor does it hang in the air. Where none is rising beside it, it comes down.
  claim if strongest_rise_near(wind, old @x, old @height) <= 0 {
    @height < old @height or @height == 0
  }

  // Above a lid it only sinks. To get back up through one, it would need air beside it that rose by
  // more than a whole cell in a tick, which is 300 m a second.
  claim if old @height >= wind.lid * per_cell { @height == old @height - sink }
  claim if old @height < wind.lid * per_cell
      and strongest_rise_near(wind, old @x, old @height) <= per_cell {
    @height < wind.lid * per_cell
  }

  if @has_landed() { return }
  lift = rise_at(wind, @x, @height)
  forward = (@heading().cos() * F64(airspeed)).to_int_clamped(-airspeed, airspeed)
  @x += forward + wind.across(column_at(@x.floor_div(per_cell)), min(@height / per_cell, rows - 1))
  @height = max(@height + lift - sink, 0)

  // It begins a circle just past the core of a plume, and always finishes one that it has begun.
  if @is_circling() or lift_to_circle < lift < @lift { @turned = (@turned + 1) % circle_ticks }
  @lift = lift
}

// Whether this is where one tick in that wind leaves the glider `before`. Its height has changed by
// the air's rise less its sink, and it has gone no faster than its airspeed through that air.
pub spec fn Glider.has_flown(self, before: Glider, wind: Wind) -> Bool {
  rise = rise_at(wind, before.x, before.height)
  drift =
    wind.across(column_at(before.x.floor_div(per_cell)), min(before.height / per_cell, rows - 1))

  @height == max(before.height + rise - sink, 0)
    and @lift == rise
    and (@x - before.x - drift).abs() <= airspeed
}

// How fast the air is rising at a place, blended from the four nearest flows.
fn rise_at(wind: Wind, x: Int, height: Size) -> Int {
  claim weakest_rise_near(wind, x, height) <= result <= strongest_rise_near(wind, x, height)

  (left, right) = columns_around(x)
  (below, above) = levels_around(height)
  across = (x - per_cell / 2).floor_mod(per_cell)
  between(
    between(wind.up(left, below), wind.up(right, below), across),
    between(wind.up(left, above), wind.up(right, above), across),
    height % per_cell,
  )
}

pub spec fn strongest_rise_near(wind: Wind, x: Int, height: Size) -> Int {
  (left, right) = columns_around(x)
  (below, above) = levels_around(height)
  max(
    max(wind.up(left, below), wind.up(right, below)),
    max(wind.up(left, above), wind.up(right, above)),
  )
}

pub spec fn weakest_rise_near(wind: Wind, x: Int, height: Size) -> Int {
  (left, right) = columns_around(x)
  (below, above) = levels_around(height)
  min(
    min(wind.up(left, below), wind.up(right, below)),
    min(wind.up(left, above), wind.up(right, above)),
  )
}

// A column's upward flow is measured at its middle.
fn columns_around(x: Int) -> (Column, Column) {
  // These are the columns that lie half a cell to each side.
  claim result.0 == (x - per_cell / 2).floor_div(per_cell).floor_mod(grid.columns)
  claim result.1 == (x + per_cell / 2).floor_div(per_cell).floor_mod(grid.columns)

  left = column_at((x - per_cell / 2).floor_div(per_cell))
  (left, grid.right_of(left))
}

fn levels_around(height: Size) -> (Level, Level) {
  claim if height < rows * per_cell {
    result.0 * per_cell <= height < result.1 * per_cell and result.1 == result.0 + 1
  } else {
    result == (rows, rows)
  }

  (min(height / per_cell, rows), min(height / per_cell + 1, rows))
}

fn between(from: Flow, to: Flow, part: Int) -> Flow {
  require 0 <= part < per_cell
  claim min(from, to) <= result <= max(from, to)

  // Each end counts by how near it is, to within one unit.
  claim (result * per_cell - (from * (per_cell - part) + to * part)).abs() < per_cell

  from + (to - from) * part / per_cell
}
