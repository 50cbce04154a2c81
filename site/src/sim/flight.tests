// A flight in still air, where 32 cells of height last exactly 32 seconds.
fn glide(thrown_at: Int, until: Int) -> Flight {
  var flight = Flight(100, thrown_at)
  calm = Wind.calm()
  for now in min(thrown_at - 10, until)..until { flight.step(calm, now) }
  flight
}

test "a glider waits in the balloon until it's thrown" {
  flight = glide(60, 60)
  expect (flight.meters_up(), flight.meters_flown()) == (160, 0)
}

test "in still air it lands after 32 seconds and 544 meters" {
  flight = glide(0, 3000)
  expect flight.landed_at == 32 * 60 - 1
  expect (flight.meters_up(), flight.meters_flown()) == (0, 544)
}

test "another is made ready five seconds after a landing, and never before one" {
  expect glide(0, 1000).next(1000) is none
  flight = glide(0, 3000)
  expect flight.next(2218) is none
  expect flight.next(2219) == Flight(258, 2219 + ready_ticks)
}

test "after a landing late in the day, the next is thrown exactly at morning" {
  flight = glide(200 * 60, 233 * 60)
  for now in 233 * 60..day.ticks_per_day - ready_ticks { expect flight.next(now) is none }
  expect flight.next(day.ticks_per_day - ready_ticks)?.thrown_at == day.ticks_per_day
}

test "only a flight that spans morning to dusk has lasted the day" {
  expect Flight(0, 0).has_lasted_the_day(day.ticks_to_dusk)
  expect not Flight(0, 0).has_lasted_the_day(day.ticks_to_dusk - 1)
  expect Flight(0, day.ticks_per_day + 600)
    .has_lasted_the_day(day.ticks_per_day + day.ticks_to_dusk)
  expect not Flight(0, 1200).has_lasted_the_day(day.ticks_to_dusk + 1200)
  expect not glide(0, 3000).has_lasted_the_day(day.ticks_to_dusk)
}

test "a throw at 9:00 or later has to last until the next day's dusk" {
  (flight, next_dusk) = (Flight(0, each(1200, 13200)), day.ticks_per_day + day.ticks_to_dusk)
  expect flight.has_lasted_the_day(next_dusk) and not flight.has_lasted_the_day(next_dusk - 1)
  expect Flight(0, 1199).has_lasted_the_day(day.ticks_to_dusk)
}

test "no glider is thrown after 19:00 by the clock, or before 8:00" {
  flight = glide(0, 3000)
  for thrown_at in day.ticks_per_day..=2 * day.ticks_per_day {
    is_allowed = 8.0 <= day.hour_at(thrown_at) <= 19.0
    expect (flight.next(thrown_at - ready_ticks) is not none) == is_allowed
  }
}

test "time aloft is in whole seconds from the throw, and stops at the landing" {
  expect [0, 600, 659, 660, 2519].map(now => glide(600, now).seconds_aloft(now)) == [0, 0, 0, 1, 31]
  expect [2520, 3000].map(now => glide(600, now).seconds_aloft(now)) == [32, 32]
}
