// The cells that the air is divided into. Lengths are in cells everywhere, x runs the way that the
// glider flies, and y runs up from the ground. The last column joins the first, so the same cells
// can serve in turn for each stretch of country that the glider is over.

pub const columns = 192
pub const rows = 48
pub const cell_count = columns * rows
pub const meters_per_cell = 5
pub const ticks_per_second = 60

pub type Column = Int where 0 <= it < columns
pub type Row = Int where 0 <= it < rows
pub type Cell = Int where 0 <= it < cell_count

// A line between two rows. Level 0 is the ground, and the last is the top of the sky.
pub type Level = Int where 0 <= it <= rows

// A level that no air crosses, with only still air above it. In an open sky that's the very top.
// There's always room below it for the three rows that a plume begins in.
pub type Lid = Int where 3 <= it <= rows

// The country is a much longer ring than the air, and is divided into plots of equal width.
pub const plot_count = 80
pub const plot_width = 12

pub type Plot = Int where 0 <= it < plot_count

// The columns that are in use lie over this much country. The rest are a gap between its two ends,
// where the air is emptied of heat and wind before it serves again.
pub const open_columns = columns - plot_width

// The open columns begin at x = `start`.
pub fn is_in_gap(column: Column, start: Int) -> Bool {
  (column - column_at(start)).floor_mod(columns) >= open_columns
}

// The rules are worded with these four, so each has a claim of its own.
pub fn cell(column: Column, row: Row) -> Cell {
  claim result % columns == column and result / columns == row

  row * columns + column
}

pub fn column_at(x: Int) -> Column {
  claim (x - result) % columns == 0

  x.floor_mod(columns)
}

pub fn right_of(column: Column) -> Column {
  claim result == (column + 1) % columns

  if column == columns - 1 { 0 } else { column + 1 }
}

pub fn left_of(column: Column) -> Column {
  claim right_of(result) == column

  if column == 0 { columns - 1 } else { column - 1 }
}

pub spec fn share_a_side(a: Cell, b: Cell) -> Bool {
  (column, row) = (a % columns, a / columns)
  b == cell(left_of(column), row) or b == cell(right_of(column), row) or (a - b).abs() == columns
}

// Whether a plume from this plot could begin in this cell. That's in the lowest three rows, and
// either over the plot or within three columns of it.
pub spec fn is_just_over(plot: Plot, cell: Cell) -> Bool {
  cell / columns < 3 and (cell - (plot * plot_width - 3)).floor_mod(columns) < plot_width + 6
}

expect right_of(columns - 1) == 0 and left_of(0) == columns - 1
expect [191, 0, 179, 180].map(column => is_in_gap(column, -columns)) == [true, false, false, true]
expect column_at(-1) == columns - 1 and column_at(columns + 3) == 3
