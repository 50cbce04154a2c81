// The kinds of day that a country can have. A world keeps its weather for its whole life.
import ../rules/grid { Lid, meters_per_cell, rows }

// `lid` is the level that the moving air reaches up to.
pub table Weather | lid: Lid {
  fair            | rows
  hazy            | 120 / meters_per_cell
}
