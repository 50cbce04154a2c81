// The glider as it's seen: four folded triangles of paper.
import shading { Quad, Rgb, Rgba, Vec2, Vec3, direction, mix, sin, srgb, vec2, vec3 }
import ../rules/glider
import ../sim/flight { Flight }
import ./shapes
import ./view { View }

const paper = srgb(0xffffff)
const ink = srgb(0x27304f)
const red_lining = srgb(0xe23d3d)

// In the glider's own frame, x is forward, y is up and z is toward its right wing.
const nose = vec3(2.7, 0, 0)
const keel = vec3(-1.7, -0.95, 0)
const wing_root = vec3(-1.8, 0, 0.14)
const wing_tip = vec3(-2.2, 0.3, 1.9)

// However it's turned, none of it is drawn this far from its middle. layout.stet keeps the messages
// off it by this.
pub const reach: F32 = 3

// It's seen from this far above, so that its wings show.
const view_angle: F32 = 0.42

// The angles are in radians.
pub data Pose { at: Vec2, heading: F32 = 0, pitch: F32 = 0, bank: F32 = 0 }

pub fn Pose.of(flight: Flight) -> Pose {
  at = vec2(F32(flight.x()), F32(flight.height()))
  if flight.glider.has_landed() {
    return Pose {
      at: at + vec2(0, 0.2),
      heading: F32(flight.glider.heading()),
      pitch: -0.5,
      bank: 0.3,
    }
  }

  Pose {
    at,
    heading: F32(flight.glider.heading()),
    pitch: (F32(flight.glider.lift - glider.sink) / F32(glider.airspeed)).tanh() * 0.4,
    bank: if flight.glider.is_circling() { -0.6 } else { sin(at.x * 0.5) * 0.1 },
  }
}

// It takes a moment to bank and to lift its nose.
pub fn Pose.follow(edit self, goal: Pose, seconds: F32) {
  self = Pose {
    ..goal,
    pitch: mix(@pitch, goal.pitch, seconds * 4),
    bank: mix(@bank, goal.bank, seconds * 4),
  }
}

// Where a point of the paper appears. The result's z is how near it is to the viewer.
fn Pose.place(self, point: Vec3) -> Vec3 {
  banked = vec2(point.y, point.z).rotate(direction(@bank))
  pitched = vec2(point.x, banked.x).rotate(direction(@pitch))
  turned = vec2(pitched.x, banked.y).rotate(direction(-@heading))
  tilted = vec2(pitched.y, turned.y).rotate(direction(view_angle))
  vec3(@at.x + turned.x, @at.y + tilted.x, tilted.y)
}

pub data Facet { a: Vec2, b: Vec2, c: Vec2, nearness: F32, color: Rgb }

fn Pose.facet(self, second: Vec3, third: Vec3, color: Rgb) -> Facet {
  (a, b, c) = (@place(nose), @place(second), @place(third))
  upward = (b - a).cross(c - a).normalize_or_zero().y.abs()
  Facet {
    a: a.xy(),
    b: b.xy(),
    c: c.xy(),
    nearness: b.z + c.z,
    color: color * (0.7 + upward * 0.3),
  }
}

// From far to near.
pub fn Pose.facets(self) -> List<Facet> {
  mirror = vec3(1, 1, -1)
  [
    @facet(wing_root, keel, red_lining),
    @facet(wing_root * mirror, keel, red_lining),
    @facet(wing_root, wing_tip, paper),
    @facet(wing_root * mirror, wing_tip * mirror, paper),
  ].sorted_by(facet => facet.nearness)
}

pub fn Facet.quad(self) -> Quad { Quad.square((@a + @b + @c) / 3, 4) }

// Paper catches what light there is, so the glider stays easy to find at dusk.
pub fn Facet.color_at(self, view: View, at: Vec2) -> Rgba {
  outside = shapes.triangle(at, @a, @b, @c)
  ink.mix(view.lit(@color).mix(@color, 0.5), view.cover(outside + 0.02))
    .with_alpha(view.cover(outside - 0.08))
}
