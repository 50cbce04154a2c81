test "the swifts find the morning's first plume" {
  var world = World(11), flock = Flock(world)
  for _ in 0..10 * 60 {
    world.step()
    flock.step(world, 1.0 / 60.0)
  }

  middle = flock.birds.sum(bird => F64(bird.at.x)) / F64(count)
  expect (middle - 30.0).abs() < 4.0
}
