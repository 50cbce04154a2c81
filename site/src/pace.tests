test "at sixty frames a second each has one tick, even if it's a little early or late" {
  var pace = Pace()
  expect pace.ticks_due(0.0, true) == 0
  for frame in 1..=600 {
    expect pace.ticks_due(F64(frame) * 1000.0 / 60.0 + F64(frame % 3 - 1) * 2.0, true) == 1
  }
}

test "a long gap gives only six ticks, and time that's spent held still gives none" {
  var pace = Pace()
  expect pace.ticks_due(0.0, true) == 0
  expect pace.ticks_due(60_000.0, true) == 6
  expect pace.ticks_due(61_000.0, false) == 0
  expect pace.ticks_due(61_050.0, true) == 3
}
