fn clock_after(seconds: Int) -> Text { clock(hour_at(seconds * ticks_per_second)) }

test "the clock runs from morning to dusk, through the night and round again" {
  expect [0, 10, 80, 240, 267, 290].map(clock_after)
    == ["8:00", "8:30", "12:00", "20:00", "1:10", "8:00"]
  expect clock_after(-14) == "5:10"
}

test "dusk comes after four minutes, and lasts until morning" {
  expect not is_past_dusk(ticks_to_dusk - 1) and is_past_dusk(ticks_to_dusk)
  expect is_past_dusk(ticks_per_day - 1) and not is_past_dusk(ticks_per_day)
}

test "the sun is strongest at midday, weak at dusk and gone at night" {
  expect sunshine(13.0) > 0.99 and 0.1 < sunshine(dusk_hour) < 0.3
  expect sunshine(20.5) == 0.0 and sunshine(0.0) == 0.0 and sunshine(5.5) == 0.0
}

test "the night hurries by, even across midnight" {
  expect (pace(0) - 1.0).abs() < 0.001
  for ticks in 259 * 60..275 * 60 { expect 8.8 < pace(ticks) < 9.0 }
}

test "every tick has an hour" (ticks: Int) { expect 0.0 <= hour_at(ticks) < 24.0 }

test "the evening runs from 17:00 until dusk, on every day" (ticks: i32) {
  expect is_evening(ticks) == (17.0 <= hour_at(ticks) < 20.0)
  for edge in [ticks_to_evening, ticks_to_evening + ticks_per_day] {
    expect hour_at(edge) == 17.0 and is_evening(edge) and not is_evening(edge - 1)
  }

  expect is_evening(ticks_to_dusk - 1) and not is_evening(ticks_to_dusk)
}
