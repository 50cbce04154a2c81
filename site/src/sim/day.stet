// The time of day. Twelve hours of daylight take four minutes, and the night hurries by.
import math { pi }
import ../rules/grid { ticks_per_second }

pub const morning_hour = 8.0
pub const dusk_hour = 20.0

// The clock reads each hour at that many seconds after morning, and runs evenly in between.
const timetable: [(F64, F64); _] = [
  (0.0, morning_hour),
  (240.0, dusk_hour),
  (258.0, 21.3),
  (276.0, 29.3),
  (285.0, 31.75),
  (290.0, 32.0),
]

pub const dawn_ticks = 14 * ticks_per_second
pub const ticks_per_hour = 20 * ticks_per_second
pub const ticks_to_evening = 180 * ticks_per_second
pub const ticks_to_dusk = 240 * ticks_per_second
pub const ticks_per_day = 290 * ticks_per_second

// Ticks are counted from the first morning.
pub fn hour_at(ticks: Int) -> F64 {
  seconds = F64(ticks.floor_mod(ticks_per_day)) / F64(ticks_per_second)
  next = timetable.find_where(entry => entry.0 > seconds) else panic("the day has no end")
  (start, start_hour) = timetable[next - 1]
  (end, end_hour) = timetable[next]
  hour = start_hour + (end_hour - start_hour) * (seconds - start) / (end - start)
  if hour < 24.0 { hour } else { hour - 24.0 }
}

// How many times faster than by day the clock is running.
pub fn pace(ticks: Int) -> F64 {
  hours = hour_at(ticks + 1) - hour_at(ticks)
  (if hours < 0.0 { hours + 24.0 } else { hours }) * F64(ticks_per_hour)
}

pub fn is_past_dusk(ticks: Int) -> Bool { ticks.floor_mod(ticks_per_day) >= ticks_to_dusk }

// From 17:00 until dusk, on any day.
pub fn is_evening(ticks: Int) -> Bool {
  claim result == (17 <= 8 + ticks.floor_mod(ticks_per_day) / ticks_per_hour < 20)

  ticks.floor_mod(ticks_per_day) >= ticks_to_evening and not is_past_dusk(ticks)
}

// How far the sun has gone round. It rises at 0, sets at pi, and is under the ground after that.
pub fn sun_angle(hour: F64) -> F64 {
  since_sunrise = if hour < 5.7 { hour + 18.3 } else { hour - 5.7 }
  if since_sunrise < 14.6 {
    pi * since_sunrise / 14.6
  } else {
    pi * (1.0 + (since_sunrise - 14.6) / 9.4)
  }
}

// The strength of the sun on open ground, from 0.0 to 1.0.
pub fn sunshine(hour: F64) -> F64 { max(sun_angle(hour).sin(), 0.0).sqrt() }

// The time as a clock shows it, to the ten minutes, since single minutes would be a blur.
pub fn clock(hour: F64) -> Text {
  minutes = (hour * 6.0).to_int_clamped(0, 143) * 10
  "{minutes / 60}:{(minutes % 60).zero_pad(2)}"
}
