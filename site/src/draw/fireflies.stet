// Fireflies, which come out at dusk over ponds, woods and meadows. The time alone says where each
// one is.
import shading { Quad, Rgba, Vec2, direction, exp, random, rgb, sin, smoothstep, vec2 }
import ./fields { Patch }
import ./view { View }

const per_plot = 14

pub data Firefly { at: Vec2, brightness: F32 }

pub fn over(patches: [Patch], view: View) -> List<Firefly> {
  patches
    .filter(patch => patch.cover is :pond | :wood | :meadow)
    .flat_map(
      patch => List.filled_by(per_plot, k => firefly(patch.middle, patch.seed + k * 3, view))
    )
}

fn firefly(middle: F32, seed: Int, view: View) -> Firefly {
  luck = random(seed + 2)
  home = view.on_ground(middle + random(seed) * 12 - 6, random(seed + 1) * 8) + vec2(0, luck * 4)
  blink = smoothstep(-0.4, 0.8, sin(view.time * (1 + luck) + luck * 90))
  Firefly {
    at: home + direction(view.time * (luck - 0.5) + luck * 50) * vec2(1.2, 0.6),
    brightness: blink * smoothstep(0.2, 0.6, view.light.night),
  }
}

pub fn Firefly.quad(self) -> Quad { Quad.square(@at, 1.2 * @brightness) }

pub fn Firefly.color_at(self, at: Vec2) -> Rgba {
  rgb(1.3, 1.5, 0.3).with_alpha(min(exp((at - @at).length() * -6) * 2, 1) * @brightness)
}
