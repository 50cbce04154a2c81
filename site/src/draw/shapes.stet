// Distances to simple outlines, which are negative inside. Each thing in the picture is cut out of
// a flat quad with these.
import shading { Vec2, saturate, sign, vec2 }

pub fn circle(at: Vec2, center: Vec2, radius: F32) -> F32 { (at - center).length() - radius }

// This is only close to the true distance near the outline, which is where it matters.
pub fn oval(at: Vec2, center: Vec2, radii: Vec2) -> F32 {
  (((at - center) / radii).length() - 1) * min(radii.x, radii.y)
}

pub fn box(at: Vec2, center: Vec2, half_size: Vec2) -> F32 {
  outside = (at - center).abs() - half_size
  max(outside.x, outside.y)
}

pub fn line(at: Vec2, from: Vec2, to: Vec2) -> F32 {
  along = saturate((at - from).dot(to - from) / max((to - from).length_squared(), 1e-6))
  (at - from.mix(to, along)).length()
}

pub fn triangle(at: Vec2, a: Vec2, b: Vec2, c: Vec2) -> F32 {
  nearest = min(line(at, a, b), min(line(at, b, c), line(at, c, a)))
  turns = sign((b - a).cross(at - a)) + sign((c - b).cross(at - b)) + sign((a - c).cross(at - c))
  if turns.abs() > 2.5 { -nearest } else { nearest }
}

expect circle(vec2(3, 4), vec2(0, 0), 2) == 3 and box(vec2(1, 0), vec2(0, 0), vec2(3, 5)) == -2
expect triangle(vec2(1, 2), vec2(0, 0), vec2(0, 9), vec2(9, 0)) == -1
expect triangle(vec2(-1, 2), vec2(0, 0), vec2(9, 0), vec2(0, 9)) == 1
