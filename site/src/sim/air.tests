import random
import ../rules/glider

const step_seconds = 0.05

// Puts a bubble of warm air on the ground, centered on the left side of this column.
fn with_bubble(center: Int, degrees: F64 = 5.0) -> Heat {
  var account = Heat()
  for row in 0..4 {
    for x in center - 3..center + 3 {
      amount = heat.of_degrees(degrees)
      account.shine(0, amount)
      account.pass(heat.soil(0), heat.air(cell(grid.column_at(x), row)), amount)
    }
  }

  account
}

// `center` is in the middle of the open columns.
fn after(seconds: Int, edit account: Heat, center: Int = 50, lid: Lid = rows) -> Air {
  var air = Air.still(lid: lid)
  for _ in 0..seconds * 20 {
    air.step(edit account, center - grid.open_columns / 2, step_seconds)
  }

  air
}

fn Air.warmest_row(self) -> Int {
  (@warmth.find(@warmth.max() else panic("no cells")) else panic("no such cell")) / columns
}

test "air with no heat in it stays still" {
  var account = Heat()
  air = after(1, edit account)
  expect air.wind == Wind.calm()
}

test "a warm bubble rises and swells, and the air beside it sinks" {
  var account = with_bubble(50)
  air = after(8, edit account)
  row = air.warmest_row()
  expect 10 < row < 30
  expect air.warmth.count(degrees => degrees > 0.3) > 3 * 24
  expect air.wind.up(50, row) > glider.sink
  expect air.wind.up(41, row) < -200 and air.wind.up(58, row) < -200
}

test "a plume leans neither way, even across the join in the grid" {
  var account = with_bubble(0)
  air = after(5, edit account, center: 0)
  right = air.wind.up(2, 8)
  expect right > 500 and (right - air.wind.up(columns - 3, 8)).abs() < right / 10
}

test "a plume's heat ends in the sky, and the air comes to rest" {
  set_time_limit(120s)
  var account = with_bubble(50)
  air = after(50, edit account)
  expect account.to_sky > account.from_sun * 97 / 100
  for column in 0..columns { expect air.wind.up(column, rows / 2).abs() < 200 }
}

// How many cells of this row are plainly warm.
fn Air.warm_width(self, row: Row) -> Int {
  @warmth[cell(0, row)..][..columns].count(degrees => degrees > 0.02)
}

test "a plume spreads beneath a lid, where in an open sky it would have gone on up" {
  set_time_limit(120s)
  var (open_account, account) = (with_bubble(50), with_bubble(50))
  (open, capped) = (after(16, edit open_account), after(16, edit account, lid: 24))
  expect open.warm_width(28) > 0 and capped.warmth[cell(0, 24)..].all(degrees => degrees == 0.0)
  expect capped.warm_width(21) > 2 * capped.warm_width(8) and capped.warm_width(21) > 20
  expect capped.wind.across(36, 22) < -500 and capped.wind.across(64, 22) > 500
}

test "under a lid too, a plume's heat ends in the sky" {
  set_time_limit(120s)
  var account = with_bubble(50)
  _ = after(60, edit account, lid: 24)
  expect account.to_sky > account.from_sun * 97 / 100
}

test "a bubble far hotter than any field could make doesn't blow the air up" {
  var account = with_bubble(50, degrees: 200.0)
  air = after(10, edit account)
  expect air.warmth.all(degrees => degrees < 200.0)
  for column in 0..columns { expect air.wind.up(column, rows / 2).abs() < 40_000 }
}

// This is what balanced air means for heat: each cell gets just as much as it gives.
test "evenly warm air stays even, in any wind" (seed: u16) {
  set_time_limit(120s)
  var dice = random.new(seed), air = Air.still(), account = Heat()
  for k in 0..cell_count {
    air.warmth[k] = 2.0
    account.shine(0, heat.of_degrees(2.0))
    account.pass(heat.soil(0), heat.air(k), heat.of_degrees(2.0))
    air.wind.set_stream(k % columns, k / columns, dice.float() * 4.0)
  }

  // What crosses each of its four sides is rounded down.
  air.carry_everywhere(edit account, step_seconds)
  for k in 0..cell_count {
    expect (account.held(heat.air(k)) - heat.of_degrees(2.0)).abs() <= 4
  }
}

test "an eddy carries heat round with it, as fast as it blows" {
  var air = Air.still(), account = Heat()
  air.wind.set_stream(0, 5, 2.0)

  // The four cells about that corner, in the order that the air goes through them.
  ring = [cell(columns - 1, 4), cell(columns - 1, 5), cell(0, 5), cell(0, 4)]
  start = each(0..4)
  air.warmth[ring[start]] = 1.0
  account.shine(0, 10_000)
  account.pass(heat.soil(0), heat.air(ring[start]), 10_000)

  // Two cells a second, for a twentieth of a second, is a tenth of the cell.
  air.carry_everywhere(edit account, step_seconds)
  expect [0, 1, 2, 3].map(k => account.held(heat.air(ring[(start + k) % 4]))) == [9000, 1000, 0, 0]
}
