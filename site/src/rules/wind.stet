// How much air crosses each side of each cell.
//
// A Wind doesn't store those flows. It stores one number at each corner, the stream function, and
// the flow through a side is the difference between its two ends. Going round a cell, the
// differences cancel, so whatever is written at the corners, no cell gains or loses air.
import ./grid { Column, Level, Lid, Row, columns, right_of, rows }

// Flows are in thousandths of a cell a second.
pub const per_cell = 1000

const strongest_stream = 1_000_000

pub type Stream = i32 where -strongest_stream <= it <= strongest_stream
pub type Flow = Int where -2 * strongest_stream <= it <= 2 * strongest_stream

pub type Wind { corners: List<Stream>, pub readonly lid: Lid }
  where corners.size == columns * (rows + 1)
  claim every method { @lid == old @lid }

pub fn Wind.calm(lid: Lid = rows) -> Wind {
  Wind { corners: List.filled(columns * (rows + 1), 0), lid }
}

// `stream` is in square cells a second. What's set on the ground, or from the lid up, is ignored.
pub fn Wind.set_stream(edit self, column: Column, level: Level, stream: F64) {
  @corners[level * columns + column] =
    Stream((stream * F64(per_cell)).to_int_clamped(-strongest_stream, strongest_stream))
}

fn Wind.stream(self, column: Column, level: Level) -> Stream {
  if level == 0 or level >= @lid { 0 } else { @corners[level * columns + column] }
}

// The flow to the right, through a cell's left side.
pub fn Wind.across(self, column: Column, row: Row) -> Flow {
  @stream(column, row) - @stream(column, row + 1)
}

// The flow upward, through a column at this level.
pub fn Wind.up(self, column: Column, level: Level) -> Flow {
  @stream(right_of(column), level) - @stream(column, level)
}

// Air entering a cell is balanced by air leaving it.
pub proof fn every_cell_balances(wind: Wind, column: Column, row: Row) {
  claim wind.across(column, row) + wind.up(column, row)
    == wind.across(right_of(column), row) + wind.up(column, row + 1)
}

// No air comes out of the ground, or escapes from the top of the sky.
pub proof fn the_sky_is_closed(wind: Wind, column: Column) {
  claim wind.up(column, 0) == 0 and wind.up(column, rows) == 0
}

// No air crosses the lid, and none moves through any side of a cell that's above it.
pub proof fn the_air_is_still_above_the_lid(wind: Wind, column: Column, level: Level) {
  claim if level >= wind.lid { wind.up(column, level) == 0 }
  claim if wind.lid <= level < rows { wind.across(column, level) == 0 }
}

// If air rises anywhere, then air sinks somewhere else at the same height.
pub proof fn rising_air_draws_air_down(wind: Wind, rising: Column, level: Level) {
  claim if wind.up(rising, level) > 0 {
    any other in 0..columns { wind.up(other, level) < 0 }
  }

  // If none sank, the stream would only grow along the level, and couldn't meet itself again.
  if every other in 0..columns { wind.up(other, level) >= 0 } {
    stream_only_grows(wind, level, 0, rising)
    if rising < columns - 1 { stream_only_grows(wind, level, rising + 1, columns - 1) }
  }
}

proof fn stream_only_grows(wind: Wind, level: Level, from: Column, to: Column) {
  require from <= to
  require every column in 0..columns { wind.up(column, level) >= 0 }
  claim wind.stream(from, level) <= wind.stream(to, level)

  if from < to { stream_only_grows(wind, level, from, to - 1) }
}
