// A hazy day's sky: clear air above the lid, and sheets of haze lying under it.
import shading { Rgb, Vec2, exp, noise, rgb, smoothstep, vec2, white }
import ./view { View }

// The sky at this height above the lid.
pub fn clear_sky(view: View, height: F32) -> Rgb {
  glow = view.light.low_sky * rgb(0.5, 1.05, 1.25)
  view.light.high_sky.mix(glow, exp(-max(height, 0) / 12) * 0.5)
}

// The haze is darkest a little under the lid, so that the plumes which spread there stand out.
pub fn over_sky(view: View, at: Vec2, lid: F32, behind: Rgb) -> Rgb {
  depth = lid - at.y
  x = at.x - view.middle() * 0.6 + view.time * 0.4
  sheets = noise(vec2(x * 0.022, depth * 0.55)) * 0.65 + noise(vec2(x * 0.05, depth * 1.4)) * 0.35
  paleness = 0.27 + smoothstep(3, 16, depth) * 0.45 + smoothstep(0.4, 0.85, sheets) * 0.2
  dusty = (view.light.high_sky * rgb(1, 0.6, 0.5)).mix(view.light.low_sky, paleness)
  over_lid(view, x, depth, behind.mix(dusty, view.cover(-depth) * 0.88))
}

// The lid is a thin sheet that catches the light. It's level on top, with long wisps hanging from
// it.
fn over_lid(view: View, x: F32, depth: F32, behind: Rgb) -> Rgb {
  gleam = view.light.low_sky.mix(view.lit(white), 0.6)
  var color = behind.mix(gleam, exp(-depth.abs() / 1.1) * 0.3)
  for k in 0..3 {
    wisp = F32(k)
    swell = noise(vec2(x * (0.11 - wisp * 0.03), wisp * 5 + 30))
    thickness = 0.25 + swell * (0.7 + wisp * 1.1) + noise(vec2(x * 0.5, wisp)) * 0.15
    color = color.mix(gleam, view.cover(max(-depth, depth - thickness)) * (0.42 - wisp * 0.15))
  }

  color
}
