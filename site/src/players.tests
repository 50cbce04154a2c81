import shading { Vec2 }
import ./sim/clouds { CloudId, Clouds }
import ./sim/land
import ./sim/weather { Weather }
import ./testing/samples { point_for, resting_ground, view_after }

// A world whose clock stands still, so that only a touch can move a cloud.
data Table { world: World, players: Players = Players(), view: View = view_after(0, 0) }

fn Table.tick(edit self) -> List<Touch> {
  touches = @players.next_touches(@world, @view)
  @world.touch(touches)
  touches
}

// The point in the sky whose shade falls at x.
fn point_over(view: View, x: F64) -> Vec2 { point_for(view, x + F64(view.sun_lean()) * 50.0, 50) }

test "a tap on one cloud, just after a tap on another, leaves the first where it is" {
  var table = Table { world: World(11) }
  before = copy table.world.clouds.shadows
  for id in [0, 1] {
    table.players.hand.put_down(1, point_over(table.view, before[id]))
    table.players.hand.lift(1)
    for _ in 0..15 { _ = table.tick() }
  }

  expect (table.world.clouds.shadows[0] - before[0]).abs() < 0.01
    and table.world.clouds.held.keys() == [0, 1]
}

test "a cloud that's dragged briskly ends up where it was dropped" {
  var table = Table { world: World(11) }
  from = table.world.clouds.shadows[0]
  table.players.hand.put_down(1, point_over(table.view, from))
  for tick in 1..=30 {
    table.players.hand.move(1, point_over(table.view, from + F64(tick)))
    _ = table.tick()
  }

  table.players.hand.lift(1)
  for _ in 0..60 { _ = table.tick() }
  expect (table.world.clouds.shadows[0] - from - 30.0).abs() < 1.0
}

fn Table.play(edit self, ticks: Int) {
  for _ in 0..ticks {
    _ = @tick()
    @world.step()
  }
}

test "a cloud that's sent 80 m gets there, though a field is tapped a tenth of a second later" {
  var table = Table { world: World(11) }
  goal = table.world.clouds.shadows[0] + 16.0
  by_keys = each(false, true)
  if by_keys {
    // The aim begins in the middle of the window.
    table.view.corner.x = F32(goal) - 50
    table.players.hand.tap_at_aim(:sky, table.view)
    table.play(6)
    table.players.hand.tap_at_aim(:fields, table.view)
  } else {
    table.players.hand.put_down(1, point_over(table.view, goal))
    table.players.hand.lift(1)
    table.play(6)
    table.players.hand.put_down(1, point_for(table.view, goal, 0))
    table.players.hand.lift(1)
  }

  table.play(60)
  expect (table.world.clouds.shadows[0] - goal).abs() < 1.0
  expect table.world.ground.fields[1].is_rising()
}

test "two fingers on two clouds each move their own" {
  var table = Table { world: World(11) }
  for id in [0, 1] {
    table.players.hand.put_down(id, point_over(table.view, table.world.clouds.shadows[id]))
    table.play(5)
  }

  table.players.hand.move(0, point_over(table.view, 70.0))
  table.players.hand.move(1, point_over(table.view, 20.0))
  table.play(60)
  expect (table.world.clouds.shadows[0] - 70.0).abs() < 0.01
  expect (table.world.clouds.shadows[1] - 20.0).abs() < 0.01
}

test "a cloud follows the later of two fingers, and stays when that one lifts" {
  var table = Table { world: World(11) }
  for (finger, x) in [(1, 40.0), (2, 55.0)] {
    table.players.hand.put_down(finger, point_over(table.view, x))
    table.play(60)
    expect (table.world.clouds.shadows[1] - x).abs() < 0.01
  }

  table.players.hand.lift(2)
  table.players.hand.move(1, point_over(table.view, 20.0))
  table.play(120)
  expect (table.world.clouds.shadows[1] - 55.0).abs() < 0.5 and table.world.clouds.held.is_empty()
}

// The page ends every press before it changes the sky, but the proof doesn't rest on that.
test "neither a finger nor the helper carries a cloud into a sky that hasn't got it" {
  var table = Table { world: World(11, weather: :cloudy) }
  if each(false, true) {
    table.players.hand.put_down(1, point_over(table.view, table.world.clouds.shadows[40]))
  } else {
    table.players.stand_in = helper.pulling(40)
  }

  expect table.tick() is [:shade(40, _)]
  table.world = World(11)
  table.play(10)
  expect table.world.clouds.held.is_empty()
}

test "the helper waits for a finger that has lost its cloud, and what it does then counts as help" {
  var table = Table { world: World(3) }
  table.players.toggle_helper()
  for finger in [1, 2] {
    table.players.hand.put_down(finger, point_over(table.view, 0.0))
  }

  table.players.hand.lift(2)
  for _ in 0..60 { _ = table.tick() }
  expect table.tick().is_empty() and table.players.helped_throw is none

  table.players.hand.lift(1)
  expect table.tick() is [:shade(_, _)]
  table.players.toggle_helper()
  table.players.hand.put_down(1, point_over(table.view, 0.0))
  table.play(1)
  expect not table.players.is_unaided(table.world.flight)
}

// Each stop on the path is a place, and the ticks that the pointer stays there.
test "however a cloud is dragged, it comes to rest where the pointer let go" (
  path: List<(u8, u8)>,
  end: u8,
) {
  var hand = Hand(), sky = Clouds(1)
  view = view_after(0, 0)
  hand.put_down(1, point_over(view, sky.shadows[0]))
  follow(edit hand, edit sky, 1)
  for (x, ticks) in path {
    hand.move(1, point_over(view, F64(x) / 2.9))
    follow(edit hand, edit sky, Int(ticks) % 40)
  }

  hand.move(1, point_over(view, F64(end) / 2.9))
  hand.lift(1)
  follow(edit hand, edit sky, 60)

  // A shadow is two cells wider than a field, so one that's a cell out still covers it.
  expect not hand.is_touching() and (sky.shadows[0] - F64(end) / 2.9).abs() < 1.0
}

fn follow(edit hand: Hand, edit sky: Clouds, ticks: Int) {
  for _ in 0..ticks {
    if hand.next_touches(view_after(0, 0), sky, resting_ground) is [:shade(cloud, x)] {
      sky.pull(cloud, x, world.tick_seconds)
    }
  }
}

type Move = press(x: u8) | drag(x: u8) | lift | key | toggle_helper | wait(ticks: u8)

// A press in the sky that began at x, and the cloud that was nearest in its first tick.
data Pull { x: F64, is_down: Bool, cloud: CloudId? = none, ticks_since_lift: Int = 0 }

// Takes these through one tick, and gives the clouds that they have in it.
fn clouds_taken(edit pulls: List<Pull>, sky: Clouds) -> Set<CloudId> {
  var latest = Map<CloudId, Pull>()
  for edit pull in pulls {
    cloud = pull.cloud else sky.nearest(pull.x)
    pull.cloud = cloud
    if not pull.is_down { pull.ticks_since_lift += 1 }
    latest[cloud] = pull
  }

  Set.of(latest.keys().filter(cloud => latest[cloud].ticks_since_lift <= 36))
}

// In this country the helper wants to move a cloud from the start.
test "whatever else goes on, a press moves only the cloud that it began on, and the helper its own" (
  moves: List<Move>,
) {
  set_time_limit(5m)
  var table = Table { world: World(3) }
  var pulls = List<Pull>()

  // The place that the helper is shading, and the cloud that it's doing that with.
  var errand: (F64, CloudId)? = none
  for move in [Move.toggle_helper, Move.wait(2)] + moves + [Move.wait(30)] {
    if move is :press(_) | :lift {
      for edit pull in pulls { pull.is_down = false }
    }

    match move {
      :press(x) => {
        pulls.push(Pull { x: F64(x) / 2.9, is_down: true })
        table.players.hand.put_down(1, point_over(table.view, F64(x) / 2.9))
      }
      :drag(x) => table.players.hand.move(1, point_over(table.view, F64(x) / 2.9))
      :lift => table.players.hand.lift(1)
      :key => {
        table.players.hand.tap_at_aim(:sky, table.view)
        aim = table.players.hand.aimed_at(table.view) else panic("there's no aim")
        pulls.push(Pull { x: F64(aim.x), is_down: false })
      }
      :toggle_helper => {
        table.players.toggle_helper()
        errand = none
      }
      :wait(ticks) => for _ in 0..Int(ticks) % 40 {
        before = copy table.world.clouds
        var moved = clouds_taken(edit pulls, before)
        touches = table.tick()
        if pulls.any(pull => pull.is_down) { expect table.players.hand.is_touching() }
        if not table.players.hand.is_touching() {
          expect moved.is_empty()
          if touches is [:shade(_, x)] {
            if errand?.0 != x { errand = (x, before.nearest(x)) }
            if errand is some((_, cloud)) { moved.add(cloud) }
          } else {
            errand = none
          }
        }

        expect table.world.clouds.held.same_as(moved)
        for id in 0..before.shadows.size {
          expect moved.has(id) or table.world.clouds.shadows[id] == before.shadows[id]
        }
      }
    }
  }
}

// Plays on to this tick in a window that follows the glider, and gives the ticks in which the field
// at x began to rise, or stopped.
fn Table.changes_until(edit self, tick: Int, x: F64) -> List<Int> {
  var changes = List<Int>()
  while @world.ticks < tick {
    was_rising = @is_rising(x)
    @view = View.of(@world, 1000, 740)
    @play(1)
    if @is_rising(x) != was_rising { changes.push(@world.ticks - 1) }
  }

  changes
}

fn Table.is_rising(self, x: F64) -> Bool { @world.ground.fields[land.plot_at(x)].is_rising() }

// 17:00 is at tick 10,800, when this pond is 92 m ahead. A plume takes 660 ticks, which the ground
// counts in threes.
test "a pond that's tapped again just before its plume ends sends up only the one" {
  set_time_limit(5m)
  var first = Table { world: World(69) }
  pond = 402.0
  _ = first.changes_until(10_800, pond)
  first.players.hand.put_down(1, point_for(first.view, pond, -4))
  first.players.hand.lift(1)
  expect first.changes_until(10_800 + 642, pond) == [10_800]

  // These are a tap at 10.7 s, a tap at 11.2 s, and a finger that stays for a second from 10.7 s.
  for (down, up, again) in [(642, 642, none), (672, 672, some(672)), (642, 702, some(666))] {
    var table = copy first
    var changes = table.changes_until(10_800 + down, pond)
    table.players.hand.put_down(1, point_for(table.view, pond, -4))
    changes += table.changes_until(10_800 + up, pond)
    table.players.hand.lift(1)
    changes += table.changes_until(10_800 + 780, pond)
    expect changes.first() is some(end) and (end - 10_800 - 660).abs() <= 3
    expect changes.get(1).map(tick => tick - 10_800) == again
    expect table.world.ground.fields[land.plot_at(pond)].plume?.heat == again.map(_ => 300.0)
  }
}

// A sliding finger moves on to the next field, and a key repeats as fast as any keyboard's does.
type Presser = still_finger | sliding_finger | key | repeating_key

// Presses the field at x for this many ticks, and gives those in which anything was touched.
fn Table.ticks_touched(edit self, presser: Presser, x: F64, ticks_down: Int) -> List<Int> {
  // The aim begins in the middle of the window.
  @view.corner.x = F32(x) - 50
  if presser is :key | :repeating_key {
    @players.hand.tap_at_aim(:fields, @view)
  } else {
    @players.hand.put_down(1, point_for(@view, x, 0))
  }

  var touched = List<Int>()
  for tick in 0..72 {
    if tick == ticks_down {
      @players.hand.lift(1)
      @players.hand.release_key(:fields)
    }

    if not @tick().is_empty() { touched.push(tick) }
    @world.step()
    if presser == :sliding_finger { @players.hand.move(1, point_for(@view, x + 12.0, 0)) }
    if presser == :repeating_key and tick % 2 == 1 { @players.hand.repeat_key(:fields, @view) }
  }

  touched
}

// Every country's first plume rises from this field.
test "any press that begins on a rising field touches nothing, until it has been held for 0.4 s" {
  set_time_limit(10m)
  (presser, x) = (each(Presser.all), land.middle_of(land.first_dark_plot))
  var before = Table { world: World(11) }, untouched = World(11)
  while untouched.ground.fields[land.first_dark_plot].is_rising() { untouched.step() }
  for ticks_left in [60, 25, 24, 12, 1] {
    before.play(untouched.ticks - ticks_left - before.world.ticks)
    expect before.is_rising(x)
    for ticks_down in [0, 5, 23, 24, 25, 40] {
      var table = copy before
      touched = table.ticks_touched(presser, x, ticks_down)
      if ticks_down <= 24 or presser == :key {
        expect touched.is_empty() and not table.is_rising(x)
      } else {
        expect touched.first() == 24 and every tick in 24..ticks_down { touched.has(tick) }
      }
    }
  }

  // A tick later the field is like any other.
  before.play(1)
  expect before.ticks_touched(presser, x, 5).first() == 0 and before.is_rising(x)
}

// The air is chaotic, so the least change to the world or to the helper shows in these figures.
test "a day with only the helper's touches ends with exactly these figures, to the unit of heat" {
  set_time_limit(10m)
  (weather, figures) = each(
    (Weather.fair, [1614146132, 42457851, 196915, 39257938]),
    (Weather.cloudy, [1078782107, 40936366, 6546152, 34745023]),
    (Weather.hazy, [1621101048, 45085391, 0, 43956000]),
  )

  var table = Table { world: World(69, weather: weather) }
  table.players.toggle_helper()
  table.play(300 * 60)
  account = table.world.heat.account()
  expect [account.sun, account.soil, account.air, table.world.flight.glider.x] == figures
}
