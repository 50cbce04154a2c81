// The kinds of day that a country can have. A world keeps its weather for its whole life.
import ../rules/grid { Lid, meters_per_cell, rows }

// `sun` is how many times as strong as a fair day's the sun is, and `lid` is the level that the
// moving air reaches up to.
pub table Weather | label: Str | sun: F64 | lid: Lid {
  fair            | "Fair"     | 1.0      | rows
  cloudy          | "Cloudy"   | 2.5      | rows
  hazy            | "Hazy"     | 1.0      | 120 / meters_per_cell
}

claim Weather.hazy.lid * meters_per_cell == 120

// The strength of this weather's sun on open ground, when a fair day's is `sunshine`.
pub fn Weather.brighten(self, sunshine: F64) -> F64 {
  claim if sunshine == 0.0 { result == 0.0 }

  sunshine * @sun
}
