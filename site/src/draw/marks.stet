// Marks that are drawn for the player's sake, and aren't in the world: the line that the glider has
// flown, the line that it would fly in still air, and rings that show where to touch.
import shading { Quad, Rgba, Vec2, fract, vec2, white }
import ../rules/glider
import ./shapes
import ./view { View }

const glide_slope = F32(glider.sink) / F32(glider.airspeed)

// A white dot, or a ring if its radius is more than its thickness.
pub data Mark { at: Vec2, radius: F32, thickness: F32 = 0.2, alpha: F32 }

pub fn Mark.quad(self) -> Quad { Quad.square(@at, @radius + 0.4) }

pub fn Mark.color_at(self, view: View, at: Vec2) -> Rgba {
  outside = shapes.circle(at, @at, @radius)
  white.with_alpha(view.cover(max(outside, -outside - @thickness)) * @alpha)
}

// A place that's remembered for a while. `age` runs from 0.0 to 1.0.
pub data Trace { at: Vec2, age: F32 = 0 }

pub fn grow_older(edit traces: List<Trace>, by: F32) {
  for edit trace in traces { trace.age += by }
  traces.retain(trace => trace.age < 1)
}

pub fn Trace.as_dot(self) -> Mark {
  Mark { at: @at, radius: 0.16, thickness: 1, alpha: (1 - @age) * 0.8 }
}

pub fn Trace.as_ripple(self) -> Mark {
  Mark { at: @at, radius: 0.8 + @age.sqrt() * 4, alpha: 1 - @age }
}

// Faint dots from the glider down to the ground. They stay over the same spots as it flies.
pub fn glide_path(from: Vec2) -> List<Mark> {
  first = (from.x / 2).ceil() * 2 + 4
  List
    .filled_by(40, k => {
      ahead = first + F32(k) * 2 - from.x
      fade = min((ahead - 4) / 4, 1 - ahead / 90)
      Mark {
        at: from + vec2(ahead, -ahead * glide_slope),
        radius: 0.12,
        thickness: 1,
        alpha: fade * 0.5,
      }
    })
    .filter(mark => mark.at.y > 0)
}

pub fn aim(at: Vec2) -> Mark { Mark { at, radius: 1.5, thickness: 0.4, alpha: 1 } }

// Rings that close in on a pool, to say that now is the time to nudge it.
pub fn beacon(x: F32, time: F32) -> List<Mark> {
  List.filled_by(2, k => {
    phase = fract(time * 0.8 + F32(k) / 2)
    Mark { at: vec2(x, 1.5), radius: 5.5 - phase * 4, thickness: 0.3, alpha: min(phase * 2, 1) }
  })
}

test "the glide path meets the ground where a glider in still air would" {
  last = glide_path(vec2(0, 10)).last() else panic("no path")
  expect 32 <= last.at.x <= 34
}
