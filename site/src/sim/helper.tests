import ../testing/playing { play_out, play_tick }
import ./clouds { CloudId }
import ./day
import ./weather { Weather }

// A helper that has just begun to move this cloud. Only this module's tests can make one.
pub fn pulling(cloud: CloudId) -> Helper { Helper { touch: :shade(cloud, 0.0) } }

fn is_down_or_dusk(world: World) -> Bool {
  world.flight.landed_at is not none or world.ticks >= day.ticks_to_dusk
}

fn wins(country: Int, take helper: Helper?) -> Bool {
  world = play_out(World(country), helper, is_down_or_dusk).world
  world.flight.has_lasted_the_day(world.ticks)
}

// The air is chaotic, so any change to the world changes which days are won. The helper wins about
// eight in ten.
test "good play keeps the glider up from morning to dusk on most days" {
  set_time_limit(10m)
  expect [1, 2, 3, 4, 5].count(country => wins(country, Helper())) >= 3
}

test "with no play, it never lasts the day" {
  set_time_limit(5m)
  expect not wins(each(1..=5), none)
}

test "the helper nudges and shades, and only in sight ahead of the glider" {
  set_time_limit(2m)
  var world = World(1, weather: each(Weather.all))
  var helper = some(Helper())
  var nudges = 0
  var shadings = 0
  for _ in 0..60 * 60 {
    glider_x = world.flight.x()
    touch = play_tick(edit world, edit helper)
    if touch is some(:nudge(_)) { nudges += 1 }
    if touch is some(:shade(_, _)) { shadings += 1 }
    if touch is some(:nudge(x) | :shade(_, x)) { expect 0.0 < x - glider_x < 96.0 }
  }

  expect nudges > 0 and shadings > 0
}

test "in every weather the helper begins a touch at most every 0.8 s, on a cloud that's in sight" {
  set_time_limit(2m)
  var world = World(101, weather: each(Weather.all)), helper = some(Helper())
  var last: Touch? = none, begun_at = world.ticks - 48
  for _ in 0..60 * 60 {
    (now, glider_x, shadows) = (world.ticks, world.flight.x(), copy world.clouds.shadows)
    touch = play_tick(edit world, edit helper)
    if touch is not none and touch != last {
      expect now - begun_at >= 48
      begun_at = now

      // A wide window shows from 46 cells behind the glider to 132 ahead.
      if touch is some(:shade(cloud, _)) {
        expect -46.0 < land.gap(glider_x, shadows[cloud]) < 132.0
      }
    }

    last = touch
  }
}
