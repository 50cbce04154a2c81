// A few swifts, which make for the strongest rising air in sight and wheel about in it.
import shading { Quad, Rgba, Vec2, direction, random, sin, smoothstep, srgb, vec2 }
import ../rules/grid
import ../sim/world { World }
import ./shapes
import ./view { View }

const count = 7
const top_speed: F32 = 11
const feathers = srgb(0x1e2438)

// `beat` is the angle that its wings have reached in their cycle.
pub data Bird { at: Vec2, velocity: Vec2 = Vec2.zero(), beat: F32 }

pub type Flock { pub readonly birds: List<Bird>, goal: Vec2 }

pub fn Flock.new(world: World) -> Flock {
  goal = vec2(F32(world.focus) + 40, 20)
  Flock {
    goal,
    birds: List.filled_by(count, k => Bird { at: goal + direction(F32(k)) * 6, beat: F32(k) }),
  }
}

pub fn Flock.step(edit self, world: World, seconds: F32) {
  if world.ticks % grid.ticks_per_second == 0 { @goal = best_air(world) }
  time = F32(world.ticks) * seconds
  for k in 0..count {
    wheel =
      direction(time * (0.7 + random(k) * 0.6) + F32(k) * 2.4) * vec2(5 + random(k + 9) * 5, 2)
    @birds[k].steer(@goal + wheel + vec2(0, F32(k) - 3), seconds)
  }
}

// It beats its wings when it's in a hurry, and otherwise holds them out.
fn Bird.steer(edit self, goal: Vec2, seconds: F32) {
  distance = (goal - @at).length()
  wanted = (goal - @at).normalize_or_zero() * min(distance * 1.5, top_speed)
  @velocity = @velocity.mix(wanted, seconds * 1.4)
  @at += @velocity * seconds
  @beat += seconds * (1.5 + 13 * smoothstep(6, 10, distance))
}

// Where the air ahead of the glider is rising fastest.
fn best_air(world: World) -> Vec2 {
  first = world.focus.to_int_clamped()
  var best = vec2(F32(first + 40), 24), fastest = 500
  for x in first..first + 72 by 2 {
    for level in 14..40 by 2 {
      rise = world.air.wind.up(grid.column_at(x), level)
      if rise > fastest { (best, fastest) = (vec2(F32(x), F32(level)), rise) }
    }
  }

  best
}

pub fn Bird.quad(self) -> Quad { Quad.square(@at, 1.4) }

// They go to roost as the light fails.
pub fn Bird.color_at(self, view: View, at: Vec2) -> Rgba {
  tilted = (at - @at).rotate(direction(@velocity.x * 0.04))
  spot = vec2(tilted.x.abs(), tilted.y)
  wrist = vec2(0.42, 0.2 + sin(@beat) * 0.14)
  tip = vec2(1, 0.1 + sin(@beat - 0.8) * 0.4)
  outside =
    min(shapes.line(spot, vec2(0, 0), wrist), shapes.line(spot, wrist, tip)) - 0.13 + spot.x * 0.1
  feathers.with_alpha(view.cover(outside) * smoothstep(0.7, 0.3, view.light.night))
}
