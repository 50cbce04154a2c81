// The colors of the hour. Everything in the picture is lit from here, which makes it one place.
import shading { Rgb, srgb }
import ../sim/weather { Weather }

// `sun` is what a white thing looks like, and `night` runs from 0.0 to 1.0.
pub data Light { high_sky: Rgb, low_sky: Rgb, sun: Rgb, night: F32 }
pub Light is vector

fn colors(high_sky: u32, low_sky: u32, sun: u32, night: F32) -> Light {
  Light { high_sky: srgb(high_sky), low_sky: srgb(low_sky), sun: srgb(sun), night }
}

const midnight = colors(0x0a1030, 0x24386a, 0x4a5c94, 1)
const hazy_midnight = colors(0x0a1030, 0x464478, 0x4a5c94, 1)

const fair_hours: List<(F64, Light)> = [
  (0.0, midnight),
  (4.4, midnight),
  (5.9, colors(0x3a4f94, 0xf2ac98, 0xc8a8b4, 0.3)),
  (8.0, colors(0x3379bd, 0xc4e4e6, 0xfff4e2, 0)),
  (13.0, colors(0x2470c4, 0xa6dbf0, 0xffffff, 0)),
  (16.8, colors(0x2f6cb4, 0xc2dcdc, 0xfff0d4, 0)),
  (18.7, colors(0x3c5ca4, 0xf2c496, 0xffd4a6, 0)),
  (20.0, colors(0x2f3478, 0xf88660, 0xc88e92, 0.3)),
  (20.8, colors(0x161c4e, 0x7a4c80, 0x686096, 0.8)),
  (21.8, midnight),
  (24.0, midnight),
]

// A slate sky with a silver foot, against which the sunbeams show.
const cloudy_hours: List<(F64, Light)> = [
  (0.0, midnight),
  (4.4, midnight),
  (5.9, colors(0x36446c, 0xe0a898, 0xc8a8b4, 0.3)),
  (8.0, colors(0x34608c, 0xd8e0d8, 0xfff4e2, 0)),
  (13.0, colors(0x306094, 0xd0e2e8, 0xffffff, 0)),
  (16.8, colors(0x365c88, 0xe0dcc8, 0xfff0d4, 0)),
  (18.7, colors(0x3e4c74, 0xf4c08c, 0xffd4a6, 0)),
  (20.0, colors(0x30305c, 0xf88658, 0xc88e92, 0.3)),
  (20.8, colors(0x181c44, 0x7a4c78, 0x686096, 0.8)),
  (21.8, midnight),
  (24.0, midnight),
]

// The low sky is the haze's own color, which is never so pale or so warm as a plume.
const hazy_hours: List<(F64, Light)> = [
  (0.0, hazy_midnight),
  (4.4, hazy_midnight),
  (5.9, colors(0x34478c, 0xd098a8, 0xc8a8b4, 0.3)),
  (8.0, colors(0x2a68b4, 0xe4c4c4, 0xfff0e4, 0)),
  (13.0, colors(0x1c60bc, 0xe0cccc, 0xfff8f0, 0)),
  (16.8, colors(0x265ca8, 0xe4c0bc, 0xffecd4, 0)),
  (18.7, colors(0x304c98, 0xe0a4a8, 0xffd0ac, 0)),
  (20.0, colors(0x282c70, 0xd87080, 0xc88e92, 0.3)),
  (20.8, colors(0x141a48, 0x7a4c80, 0x686096, 0.8)),
  (21.8, hazy_midnight),
  (24.0, hazy_midnight),
]

pub fn Light.at(hour: F64, weather: Weather = :fair) -> Light {
  by_hour = match weather {
    :fair => fair_hours[..]
    :cloudy => cloudy_hours[..]
    :hazy => hazy_hours[..]
  }

  next = by_hour.find_where(entry => entry.0 > hour) else panic("the hour is past midnight")
  (start, before) = by_hour[next - 1]
  (end, after) = by_hour[next]
  before + (after - before) * F32((hour - start) / (end - start))
}

test "night is darker than day, but isn't black" {
  weather = each(Weather.all)
  expect 0.05 < Light.at(1.0, weather: weather).sun.g < Light.at(13.0, weather: weather).sun.g / 5.0
}
