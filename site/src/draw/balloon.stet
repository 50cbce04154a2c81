// The tethered balloon that each glider is thrown from.
import shading { Quad, Rgba, Vec2, rgb, saturate, sin, smoothstep, srgb, transparent, vec2 }
import ../rules/grid
import ../sim/flight { Flight, balloon_height, ready_ticks }
import ./shapes { box, circle, line }
import ./view { View }

const red = srgb(0xe0483c)
const cream = srgb(0xfff2d8)
const wicker = srgb(0x8a5a30)
const rope = srgb(0x3c3440)
const radius: F32 = 3.7

// `presence` grows from 0.0 to 1.0 as it's made ready.
pub data Balloon { basket: Vec2, presence: F32 }

pub fn Balloon.of(flight: Flight, now: Int) -> Balloon {
  seconds_ready = F32(now - flight.thrown_at + ready_ticks) / F32(grid.ticks_per_second)
  Balloon {
    basket: vec2(F32(flight.balloon_x) - 3, F32(balloon_height) - 1.2),
    presence: saturate(seconds_ready),
  }
}

pub fn Balloon.quad(self) -> Quad {
  height = @basket.y + 13
  Quad.rectangle(vec2(@basket.x, height / 2), vec2(radius * 2 + 2, height), 0)
}

// The result is scaled by its alpha.
pub fn Balloon.color_at(self, view: View, at: Vec2) -> Rgba {
  spot = at - @basket - vec2(0, sin(view.time * 0.9) * 0.15)
  slack = sin(saturate(at.y / @basket.y) * 3.1) * 1.4
  tether = max((spot.x + slack).abs(), spot.y)
  stays = line(vec2(spot.x.abs(), spot.y), vec2(0.7, 0.5), vec2(1.05, 3.2))
  person =
    min(circle(spot, vec2(0.2, 1.5), 0.33), line(spot, vec2(0.15, 0.7), vec2(1.3, 1.3)) - 0.14)
  var color = transparent.mix(view.lit(rope).opaque(), view.cover(min(tether, stays) - 0.03) * 0.7)
  color = color.mix(view.lit(rope).opaque(), view.cover(person))
  color = color.mix(view.lit(wicker).opaque(), view.cover(box(spot, vec2(0, 0.1), vec2(0.8, 0.6))))
  over_envelope(view, spot - vec2(0, 8), color) * @presence
}

// `spot` is measured from the center of the envelope, which is a ball above and a cone below.
fn over_envelope(view: View, spot: Vec2, behind: Rgba) -> Rgba {
  round_width = max(radius * radius - spot.y * spot.y, 0.01).sqrt()
  width = if spot.y > -2.2 { round_width } else { 2.97 + (spot.y + 2.2) * 0.72 }
  outside = if spot.y > -2.2 {
    spot.length() - radius
  } else {
    max((spot.x.abs() - width) * 0.8, -4.9 - spot.y)
  }

  across = spot.x / max(width, 0.1)
  cloth = red.mix(cream, smoothstep(-0.2, 0.2, (across * 5 + across.powi(3) * 3).cos()))
  rounded = cloth * (0.85 - across * across * 0.3 + across * view.sun_lean())
  burner = cloth * rgb(1, 0.5, 0.15) * (view.light.night * smoothstep(4, -5, spot.y))
  behind.mix((view.lit(rounded) + burner).opaque(), view.cover(outside))
}
