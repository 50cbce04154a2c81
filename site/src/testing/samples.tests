// Ground and views for the tests that press on a window without opening the page.
import shading { Vec2, vec2 }
import ../draw/light { Light }
import ../draw/view { View }
import ../sim/ground { Ground }
import ../sim/land

// No field of this is rising.
pub const resting_ground = Ground.of(land.lay_out(1))

// A view that has slid along at `speed` cells a second. It's about 3 in flight, and 40 on the way
// to a new balloon.
pub fn view_after(ticks: Int, speed: i8) -> View {
  View {
    corner: vec2(F32(ticks) * F32(speed) / 60, -17),
    size: vec2(100, 74),
    pixel: 0.1,
    time: 0,
    sun_angle: 1,
    light: Light.at(10.0),
  }
}

// The point of the window at which this place in the picture is.
pub fn point_for(view: View, x: F64, y: F32) -> Vec2 {
  vec2((F32(x) - view.corner.x) / view.size.x, 1 - (y - view.corner.y) / view.size.y)
}
