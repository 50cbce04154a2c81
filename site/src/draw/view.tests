// The page hands these limits to style.css, and the test below tries windows right up to them.
expect (widest_for_window, widest_for_stage) == (240, 259)

test "in any window the play is on the stage, and no more country shows than the air covers" (
  wide: u16,
  tall: u16,
  headroom: u8,
  panel: u8,
) {
  set_time_limit(3m)
  (height, above, below) = (F32(320 + tall % 2000), F32(headroom % 120), F32(panel % 140))
  width = min(F32(320 + wide % 3000), min(2.4 * height, 2.59 * (height - above - below)))
  stage = Stage { top: above / height, bottom: 1 - below / height }
  view = View.of(World(1), width, height, stage: stage)
  expect view.place_of(vec2(0, stage.top)).y > 56.99
  expect view.place_of(vec2(0, stage.bottom)).y < -11.49
  expect 71.99 < view.size.x < 178.01
}

test "the picture stays where it was if the panel already fits on the hedge" {
  world = World(1)
  expect View.of(world, 1000, 740, stage: Stage { bottom: 0.93 }) == View.of(world, 1000, 740)
}
