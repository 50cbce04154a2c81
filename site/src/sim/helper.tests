import ./clouds { CloudId }
import ./day
import ./weather { Weather }

pub fn touches_of(touch: Touch?) -> List<Touch> {
  if touch is some(one) { [one] } else { [] }
}

// A helper that has just begun to move this cloud.
pub fn pulling(cloud: CloudId) -> Helper { Helper { touch: :shade(cloud, 0.0) } }

// Plays until the first glider lands or dusk comes, and says whether it lasted.
fn lasts_the_day(seed: Int, take player: Helper?) -> Bool {
  var world = World(seed)
  while world.flight.landed_at is none and world.ticks < day.ticks_to_dusk {
    if edit player is some(helper) { world.touch(touches_of(helper.next_touch(world))) }
    world.step()
  }

  world.flight.has_lasted_the_day(world.ticks)
}

// The air is chaotic, so any change to the world changes which days are won. The helper wins about
// eight in ten.
test "good play keeps the glider up from morning to dusk on most days" {
  set_time_limit(10m)
  expect [1, 2, 3, 4, 5].count(seed => lasts_the_day(seed, Helper())) >= 3
}

test "with no play, it never lasts the day" {
  set_time_limit(5m)
  expect not lasts_the_day(each(1..=5), none)
}

test "the helper nudges and shades, and only in sight ahead of the glider" {
  set_time_limit(2m)
  var world = World(1, weather: each(Weather.all)), helper = Helper(), nudges = 0, shadings = 0
  for _ in 0..60 * 60 {
    touch = helper.next_touch(world)
    if touch is some(:nudge(_)) { nudges += 1 }
    if touch is some(:shade(_, _)) { shadings += 1 }
    if touch is some(:nudge(x) | :shade(_, x)) { expect 0.0 < x - world.flight.x() < 96.0 }
    world.touch(touches_of(touch))
    world.step()
  }

  expect nudges > 0 and shadings > 0
}

test "in every weather the helper begins a touch at most every 0.8 s, on a cloud that's in sight" {
  set_time_limit(2m)
  var world = World(101, weather: each(Weather.all)), helper = Helper()
  var last: Touch? = none, begun_at = world.ticks - 48
  for _ in 0..60 * 60 {
    touch = helper.next_touch(world)
    if touch is not none and touch != last {
      expect world.ticks - begun_at >= 48
      begun_at = world.ticks

      // A wide window shows from 46 cells behind the glider to 132 ahead.
      if touch is some(:shade(cloud, _)) {
        expect -46.0 < land.gap(world.flight.x(), world.clouds.shadows[cloud]) < 132.0
      }
    }

    last = touch
    world.touch(touches_of(touch))
    world.step()
  }
}
