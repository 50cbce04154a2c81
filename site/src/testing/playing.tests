// How a test lets a world go on: left alone, under steady touches, or played by the helper.
import ../report { News }
import ../rules/grid { ticks_per_second }
import ../sim/helper { Helper }
import ../sim/world { Touch, World }

// Ticks are counted from the first throw. The same touches are made in each one on the way.
pub fn run_until(edit world: World, tick: Int, touches: [Touch] = []) {
  while world.ticks < tick {
    world.touch(touches)
    world.step()
  }
}

pub fn run_for(edit world: World, seconds: Int, touches: [Touch] = []) {
  run_until(edit world, world.ticks + seconds * ticks_per_second, touches: touches)
}

// Goes through one tick, and returns the touch that the helper made in it, if one is playing.
pub fn play_tick(edit world: World, edit helper: Helper?) -> Touch? {
  touch = if edit helper is some(playing) { playing.next_touch(world) } else { none }
  world.touch(if touch is some(one) { [one] } else { [] })
  world.step()
  touch
}

// A world when its play is over, and all the news on the way, with the second that it came in.
pub data Played { world: World, told: List<(Int, News)> }

pub fn play_out(take world: World, take helper: Helper?, is_over: fn(World) -> Bool) -> Played {
  var told = List<(Int, News)>()
  while not is_over(world) {
    _ = play_tick(edit world, edit helper)
    if report.news(world) is some(news) { told.push((world.ticks / ticks_per_second, news)) }
  }

  Played { world, told }
}
