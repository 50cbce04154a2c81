// What the window shows of the world at one moment. The picture is measured in cells, with y up.
import shading { Camera2d, Rgb, Vec2, direction, smoothstep, vec2 }
import ../rules/grid
import ../sim/day
import ../sim/weather { Weather }
import ../sim/world { World }
import ./light { Light }

// Every window shows at least this much, and none shows more country than the air's open columns
// cover, which is 180 cells.
const least_width: F32 = 72
const least_height: F32 = 74
const most_width: F32 = 178

// The fields are drawn below y = 0, as a strip this deep that's seen from a little above.
pub const field_depth: F32 = 10.5
const widening: F32 = 0.022

// The play reaches from a little way into the hedge, up to the tops of the clouds in shade.stet.
const play_bottom: F32 = -field_depth - 1
pub const play_top: F32 = 57

// A window that's too wide can't show `least_height`, or all of the play, without showing more than
// `most_width`. So app.stet hands these two to style.css, which puts bars at the sides of such a
// window. They're the greatest width, in whole percents of the window's height and of the stage's.
pub const widest_for_window = (most_width / least_height * 100).to_int_clamped()
pub const widest_for_stage = (most_width / (play_top - play_bottom) * 100).to_int_clamped()

// The part of the window that the page leaves clear for the play, by how far down it begins and
// ends, from 0.0 to 1.0.
pub data Stage { top: F32 = 0, bottom: F32 = 1 }

const hazy_lid = F32(Weather.hazy.lid)

// `corner` is the window's bottom left, `pixel` is the size of one pixel, and `time` is in seconds.
pub data View {
  corner: Vec2,
  size: Vec2,
  pixel: F32,
  time: F32,
  sun_angle: F32,
  light: Light,
  weather: Weather = :fair,
}

// The width and height are in pixels. The picture fills the window, and moves or shrinks as far as
// it must to keep the play on the stage.
pub fn View.of(world: World, width: F32, height: F32, stage: Stage = Stage {}) -> View {
  to_fill_window = max(least_height / height, least_width / width)
  to_fit_stage = (play_top - play_bottom) / max((stage.bottom - stage.top) * height, 1)
  pixel = min(max(to_fill_window, to_fit_stage), most_width / width)
  size = vec2(width, height) * pixel

  // If a window is too small for both, it's the fields that are kept clear.
  lowest = max(-17 - (size.y - least_height) * 0.3, play_top - (1 - stage.top) * size.y)
  bottom = min(lowest, play_bottom - (1 - stage.bottom) * size.y)
  View {
    corner: vec2(F32(world.focus) - behind_focus(size.x), bottom),
    size,
    pixel,
    time: F32(world.ticks) / F32(grid.ticks_per_second),
    sun_angle: F32(day.sun_angle(world.hour())),
    light: Light.at(world.hour(), weather: world.weather),
    weather: world.weather,
  }
}

// How many cells are behind the focus, in a picture that's this many wide.
pub fn behind_focus(width: F32) -> F32 { min(width * 0.26, 46) }

// A camera's y runs down, so this one's height is negative.
pub fn View.camera(self) -> Camera2d {
  Camera2d { top_left: @corner + vec2(0, @size.y), size: vec2(@size.x, -@size.y) }
}

pub fn View.middle(self) -> F32 { @corner.x + @size.x / 2 }

// Whether anything within `margin` of x is in the window.
pub fn View.shows(self, x: F32, margin: F32) -> Bool {
  (x - @middle()).abs() < @size.x / 2 + margin
}

// Where a body is that has gone this far round the sky. The glider flies toward the sunset.
pub fn View.orbit(self, angle: F32) -> Vec2 {
  vec2(@middle(), 12) + direction(angle) * vec2(@size.x * -0.42, 64)
}

// The place in the picture for a point of the window, which runs from (0, 0) to (1, 1).
pub fn View.place_of(self, point: Vec2) -> Vec2 { @corner + vec2(point.x, 1 - point.y) * @size }

// How far down the window the fields' far edge is, from 0.0 to 1.0.
pub fn View.horizon(self) -> F32 { 1 + @corner.y / @size.y }

// How far a sunbeam goes to the right for each cell that it's followed upward.
pub fn View.sun_lean(self) -> F32 { @sun_angle.cos() * -0.2 }

// The x on the ground that a place belongs to. In the sky that's where its sunbeam lands, and in
// the fields it allows for nearer ground looking wider.
pub fn View.x_under(self, at: Vec2) -> F32 {
  @middle() + (at.x - @middle()) / (1 - min(at.y, 0) * widening) - max(at.y, 0) * @sun_lean()
}

// Where a spot on the ground appears, if it's `depth` nearer than the fields' far edge.
pub fn View.on_ground(self, x: F32, depth: F32) -> Vec2 {
  vec2(@middle() + (x - @middle()) * (1 + depth * widening), -depth)
}

// How much of a pixel a shape covers, given the distance to its outline, which is negative inside.
pub fn View.cover(self, distance: F32) -> F32 { smoothstep(@pixel * 0.7, @pixel * -0.7, distance) }

// The height of the lid, if there's one in the picture.
pub fn View.lid(self) -> F32? {
  if @weather == :hazy { hazy_lid } else { none }
}

// How much of a pixel at this height is in air that can move.
pub fn View.under_lid(self, height: F32) -> F32 {
  if @lid() is some(lid) { @cover(height - lid + @pixel) } else { 1 }
}

pub fn View.lit(self, color: Rgb) -> Rgb { color * @light.sun }
