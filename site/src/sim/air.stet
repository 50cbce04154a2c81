// The air over the country. Its warmth makes a wind, and that wind hands the warmth from cell to
// cell, which is all that a plume is.
import ../rules/grid { Cell, Column, Lid, Row, cell, cell_count, columns, left_of, right_of, rows }
import ../rules/heat { Heat }
import ../rules/wind { Flow, Wind }
import ./swirl { Swirl }

// `warmth` is each cell's temperature as the last step began, in degrees above the open sky's.
pub type Air { pub readonly wind: Wind, pub readonly warmth: List<F64>, swirl: Swirl }
  where warmth.size == cell_count

pub fn Air.still(lid: Lid = rows) -> Air {
  Air { wind: Wind.calm(lid), warmth: List.filled(cell_count, 0.0), swirl: Swirl.still() }
}

// The open columns begin at x = `start`.
pub fn Air.step(edit self, edit account: Heat, start: Int, seconds: F64) {
  // The air only moves and loses the heat that it has. It takes none from the sun or the ground.
  claim account.follows(old account) and account.has_same_ground(old account)

  // Heat can't stay in the air for ever. While there's any, some goes to the sky in every step.
  claim account.to_sky > old account.to_sky or account.is_air_cold()
  claim is_gap_cold(account, start)

  // Nor can a wind outlast its cause by being left as it was.
  claim Swirl.step.calls.size == 1 and Swirl.blow.calls.size == 1

  // The lid stays where it is, and no heat gets past it.
  claim @wind.lid == old @wind.lid
  claim if (old account).is_cold_from(@wind.lid) { account.is_cold_from(@wind.lid) }

  // The warmth that drives the wind is the heat that's in the account.
  claim every k: Cell {
    @warmth[k] == F64((old account).held(heat.air(k))) / F64(heat.per_degree)
  }

  for k in 0..cell_count {
    @warmth[k] = F64(account.held(heat.air(k))) / F64(heat.per_degree)
  }

  @swirl.step(@warmth, start, @wind.lid, seconds)
  @swirl.blow(edit @wind)
  @carry_everywhere(edit account, seconds)
  @cool(edit account, seconds)
  empty_gap(edit account, start)
}

pub spec fn is_gap_cold(account: Heat, start: Int) -> Bool {
  every k: Cell {
    not grid.is_in_gap(k % columns, start) or account.held(heat.air(k)) == 0
  }
}

// Air that the glider has left behind gives all of its heat to the sky.
fn empty_gap(edit account: Heat, start: Int) {
  claim account.follows(old account) and account.has_same_ground(old account)
  claim is_gap_cold(account, start)
  claim not (old account).is_air_cold() or account.is_air_cold()
  claim every k: Cell { account.held(heat.air(k)) <= (old account).held(heat.air(k)) }

  for k in 0..cell_count {
    if grid.is_in_gap(k % columns, start) {
      account.radiate(heat.air(k), account.held(heat.air(k)))
    }
  }
}

fn Air.carry_everywhere(self, edit account: Heat, seconds: F64) {
  claim account.follows(old account) and account.has_same_ground(old account)
  claim if (old account).is_cold_from(@wind.lid) { account.is_cold_from(@wind.lid) }

  for row in 0..@wind.lid {
    for column in 0..columns {
      @carry_across(edit account, column, row, seconds)
      if row > 0 { @carry_up(edit account, column, row, seconds) }
    }
  }
}

// Carries heat through a cell's left side.
fn Air.carry_across(self, edit account: Heat, column: Column, row: Row, seconds: F64) {
  flow = @wind.across(column, row)
  (left, here) = (cell(left_of(column), row), cell(column, row))
  if flow > 0 {
    @carry(edit account, cell(left_of(left_of(column)), row), left, here, flow, seconds)
  } else {
    @carry(edit account, cell(right_of(column), row), here, left, -flow, seconds)
  }
}

// Carries heat through a cell's floor.
fn Air.carry_up(self, edit account: Heat, column: Column, row: Row, seconds: F64) {
  proved require row > 0

  flow = @wind.up(column, row)
  (below, here) = (cell(column, row - 1), cell(column, row))
  if flow > 0 {
    @carry(edit account, cell(column, max(row - 2, 0)), below, here, flow, seconds)
  } else {
    @carry(edit account, cell(column, min(row + 1, @wind.lid - 1)), here, below, -flow, seconds)
  }
}

// The three cells are in a line, in the order that the air passes through them. The air that leaves
// `from` is what lay at its far edge. Taking its average instead would blur a plume away.
fn Air.carry(
  self,
  edit account: Heat,
  behind: Cell,
  from: Cell,
  to: Cell,
  flow: Flow,
  seconds: F64,
) {
  // Heat only goes downwind, and by the very flows that balance.
  proved require flow >= 0 and @flow_between(from, to) == flow
  claim before Heat.pass(_, source, target, _) {
    source == heat.air(from) and target == heat.air(to)
  }

  share = min(F64(flow) / F64(wind.per_cell) * seconds, 1.0)
  slope = safe_slope(@warmth[from] - @warmth[behind], @warmth[to] - @warmth[from])
  at_edge = @warmth[from] + slope * (1.0 - share) / 2.0
  account.pass(heat.air(from), heat.air(to), heat.of_degrees(at_edge * share))
}

// The wind from one cell to another, if they share a side.
spec fn Air.flow_between(self, from: Cell, to: Cell) -> Int? {
  (column, row) = (from % columns, from / columns)
  if to == cell(right_of(column), row) { return @wind.across(right_of(column), row) }
  if to == cell(left_of(column), row) { return -@wind.across(column, row) }
  if to == from + columns { return @wind.up(column, row + 1) }
  if to == from - columns { return -@wind.up(column, row) }
  none
}

// Van Leer's mean of the slopes on a cell's two sides, which makes no new peak or trough.
fn safe_slope(before: F64, after: F64) -> F64 {
  if before * after > 0.0 { 2.0 * before * after / (before + after) } else { 0.0 }
}

// Air loses its heat to the sky slowly near the ground, and quickly near the top. A lid holds
// it down where that's slow, so a plume has time to spread there.
fn Air.cool(self, edit account: Heat, seconds: F64) {
  claim account.follows(old account) and account.has_same_ground(old account)
  claim account.to_sky > old account.to_sky or account.is_air_cold()
  claim every k: Cell { account.held(heat.air(k)) <= (old account).held(heat.air(k)) }

  for row in 0..rows {
    share = (0.045 + 0.6 * (F64(row) / F64(rows)).powi(5)) * seconds
    for column in 0..columns {
      // The one extra unit lets a cell cool all the way, where its share rounds to nothing.
      lost = heat.of_degrees(@warmth[cell(column, row)] * share) + 1
      account.radiate(heat.air(cell(column, row)), lost)
    }
  }
}
