import ../rules/glider

const step_seconds = 0.05

// Puts a bubble of warm air on the ground, centered on the left side of this column.
fn with_bubble(center: Int, degrees: F64 = 5.0) -> Heat {
  var account = Heat()
  for row in 0..4 {
    for x in center - 3..center + 3 {
      amount = heat.of_degrees(degrees)
      account.shine(0, amount)
      account.pass(heat.soil(0), heat.air(cell(grid.column_at(x), row)), amount)
    }
  }

  account
}

fn after(seconds: Int, edit account: Heat) -> Air {
  var air = Air.still()
  for _ in 0..seconds * 20 { air.step(edit account, step_seconds) }
  air
}

fn Air.warmest_row(self) -> Int {
  (@warmth.find(@warmth.max() else panic("no cells")) else panic("no such cell")) / columns
}

test "air with no heat in it stays still" {
  var account = Heat()
  air = after(1, edit account)
  expect air.wind == Wind.calm()
}

test "a warm bubble rises and swells, and the air beside it sinks" {
  var account = with_bubble(50)
  air = after(8, edit account)
  row = air.warmest_row()
  expect 10 < row < 30
  expect air.warmth.count(degrees => degrees > 0.3) > 3 * 24
  expect air.wind.up(50, row) > glider.sink
  expect air.wind.up(41, row) < -200 and air.wind.up(58, row) < -200
}

test "a plume leans neither way, even across the join in the grid" {
  var account = with_bubble(0)
  air = after(5, edit account)
  right = air.wind.up(2, 8)
  expect right > 500 and (right - air.wind.up(columns - 3, 8)).abs() < right / 10
}

test "a plume's heat ends in the sky, and the air comes to rest" {
  set_time_limit(120s)
  var account = with_bubble(50)
  air = after(50, edit account)
  expect account.to_sky > account.from_sun * 97 / 100
  for column in 0..columns { expect air.wind.up(column, rows / 2).abs() < 200 }
}

test "a bubble far hotter than any field could make doesn't blow the air up" {
  var account = with_bubble(50, degrees: 200.0)
  air = after(10, edit account)
  expect air.warmth.all(degrees => degrees < 200.0)
  for column in 0..columns { expect air.wind.up(column, rows / 2).abs() < 40_000 }
}
