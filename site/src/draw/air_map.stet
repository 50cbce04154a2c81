// A copy of the air that shaders can read, as a texture with one pixel for each cell.
import gpu
import graphics as g
import shading { Rgba, Vec2, floor, rgba, vec2 }
import ../rules/grid { columns, rows }
import ../rules/wind
import ../sim/air { Air }

pub const top = F32(rows)
const size = vec2(F32(columns), top)

// `warmth` is in degrees, and `wind` is in cells a second.
pub data Reading { warmth: F32, wind: Vec2 }

pub type AirMap { texture: g.Texture }

pub fn AirMap.new(air: Air) -> AirMap {
  map = AirMap {
    texture: g.create_writable_texture(columns, rows, sampler: g.Sampler { mipmaps: false }),
  }

  map.update(air)
  map
}

pub fn AirMap.update(self, air: Air) {
  var numbers = List.filled(grid.cell_count * 3, F32(0))
  for row in 0..rows {
    for column in 0..columns {
      across = air.wind.across(column, row) + air.wind.across(grid.right_of(column), row)
      up = air.wind.up(column, row) + air.wind.up(column, row + 1)
      cell = grid.cell(column, row)
      numbers[cell * 3] = F32(air.warmth[cell])
      numbers[cell * 3 + 1] = F32(across) / F32(2 * wind.per_cell)
      numbers[cell * 3 + 2] = F32(up) / F32(2 * wind.per_cell)
    }
  }

  sent = gpu.Buffer.of(numbers)
  @texture.fill((column, row) => {
    first = (row * columns + column) * 3
    rgba(
      try sent.items().get(first),
      try sent.items().get(first + 1),
      try sent.items().get(first + 2),
      1,
    )
  })
}

// The texture repeats, which is right from side to side but not from top to bottom.
fn AirMap.texel(self, at: Vec2) -> Rgba {
  @texture.sample(vec2(at.x, min(max(at.y, 0.5), top - 0.5)) / size)
}

pub fn AirMap.at(self, at: Vec2) -> Reading {
  texel = @texel(at)
  Reading { warmth: texel.r, wind: texel.gb() }
}

// The warmth by a cubic B-spline, whose contours have no corners. Four blended samples, each moved
// toward the pixel that counts for more, stand in for its sixteen.
pub fn AirMap.smooth_warmth(self, at: Vec2) -> F32 {
  base = (at - 0.5).map(floor) + 0.5
  t = at - base
  u = vec2(1, 1) - t
  (second, third) = (inner_weight(t), inner_weight(u))
  (low_weight, high_weight) = (u * u * u / 6 + second, t * t * t / 6 + third)
  (low, high) = (base - 1 + second / low_weight, base + 2 - third / high_weight)
  below = @texel(low).r * low_weight.x + @texel(vec2(high.x, low.y)).r * high_weight.x
  above = @texel(vec2(low.x, high.y)).r * low_weight.x + @texel(high).r * high_weight.x
  below * low_weight.y + above * high_weight.y
}

fn inner_weight(distance: Vec2) -> Vec2 { distance * distance * (distance / 2 - 1) + 2.0 / 3.0 }
