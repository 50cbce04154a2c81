import shading { vec2 }
import ./press { settling_ticks, tap_ticks }
import ./sim/clouds { CloudId, shadows_at }
import ./sim/world { World }
import ./testing/playing { run_for }
import ./testing/samples { point_for, resting_ground, view_after }

// It shows x from -26 to 74, and the ground is 77% of the way down.
fn first_view() -> View { View.of(World(1), 1000, 740) }

test "a press nudges if it begins on the fields, and goes on nudging when it's dragged off them" {
  var hand = Hand()
  view = first_view()
  expect hand.next_touches(view, Clouds(1), resting_ground).is_empty()
  hand.put_down(1, vec2(0.6, 0.77))
  expect hand.next_touches(view, Clouds(1), resting_ground) is [:nudge(x)]
    and (x - 34.0).abs() < 0.1
  hand.move(1, vec2(0.6, 0.1))
  expect hand.next_touches(view, Clouds(1), resting_ground) is [:nudge(_)]
}

test "a tap in the sky that ends before the next tick still shades, and then lets go" {
  var hand = Hand()
  view = first_view()
  hand.put_down(1, vec2(0.6, 0.3))
  hand.lift(1)
  first = hand.next_touches(view, Clouds(1), resting_ground)
  expect first is [:shade(_, _)]

  hand.move(1, vec2(0.9, 0.9))
  for _ in 1..settling_ticks {
    expect hand.next_touches(view, Clouds(1), resting_ground) == first
  }

  expect hand.next_touches(view, Clouds(1), resting_ground).is_empty()
}

test "the keyboard nudges or shades the spot that it's aiming at" {
  var hand = Hand()
  view = first_view()
  expect hand.aimed_at(view) is none
  hand.move_aim(2)
  hand.tap_at_aim(:fields, view)
  expect hand.next_touches(view, Clouds(1), resting_ground) is [:nudge(nudged)]
    and (nudged - 30.0).abs() < 0.01
  hand.tap_at_aim(:sky, view)
  expect hand.next_touches(view, Clouds(1), resting_ground) is [:nudge(_), :shade(_, shaded)]
    and (shaded - 30.0).abs() < 0.01
}

test "the up key brings the cloud that's nearest its aim, however the sunbeams lean" {
  var hand = Hand()
  view = first_view()
  hand.move_aim(2)
  hand.tap_at_aim(:sky, view)
  expect hand.next_touches(view, shadows_at([24.0, 38.0]), resting_ground) is [:shade(0, _)]
}

test "a held key taps again wherever its aim is by then, and a pointer only hides an idle aim" {
  var hand = Hand()
  view = first_view()
  hand.tap_at_aim(:fields, view)
  for _ in 0..=tap_ticks { _ = hand.next_touches(view, Clouds(1), resting_ground) }
  expect not hand.is_touching()

  hand.move_aim(2)
  hand.put_down(1, vec2(0.6, 0.3))
  hand.repeat_key(:fields, view)
  expect hand.next_touches(view, Clouds(1), resting_ground) is [:nudge(x), :shade(_, _)]
    and (x - 30.0).abs() < 0.01

  hand.release_key(:fields)
  hand.put_down(1, vec2(0.6, 0.3))
  expect hand.aimed_at(view) is none
}

// A place that wasn't a number would spoil a cloud, and then the shade on every field.
test "a press in a window of any shape touches a real place" (
  width: u16,
  height: u16,
  x: i8,
  y: i8,
) {
  set_time_limit(3m)
  var hand = Hand()
  hand.put_down(1, vec2(F32(x) / 50, F32(y) / 50))
  view = View.of(World(1), F32(max(width, 1)), F32(max(height, 1)))
  expect hand.next_touches(view, Clouds(1), resting_ground) is [:nudge(at) | :shade(_, at)]
    and at.is_finite()
}

test "a tap at the end of a field leaves the next field's pool alone" {
  var world = World(11), hand = Hand()
  run_for(edit world, 4)

  // The wheat ends at 72, where a plowed field begins.
  hand.put_down(1, point_for(View.of(world, 1000, 740), 71.5, 0))
  hand.lift(1)
  for _ in 0..60 {
    world.touch(hand.next_touches(View.of(world, 1000, 740), world.clouds, world.ground))

    world.step()
  }

  expect world.ground.fields[5].is_rising() and world.ground.fields[6].has_pool_to_send()
}

test "a tap by finger or key only touches the place that was under it, however the view moves" (
  x: u8,
  y: u8,
  key: Reach?,
  slowness: u8,
  speed: i8,
) {
  var hand = Hand(), places = Set<Int>()
  if key is some(reach) {
    hand.move_aim(Int(x) % 40 - 20)
    hand.tap_at_aim(reach, view_after(0, speed))
  } else {
    hand.put_down(1, vec2(F32(x) / 255, F32(y) / 255))
  }

  for tick in 0..120 {
    // A finger can take up to a third of a second to lift.
    if tick == slowness % 21 { hand.lift(1) }
    if hand.next_touches(view_after(tick, speed), Clouds(1), resting_ground)
        is [:nudge(at) | :shade(_, at)] {
      _ = places.add((at * 100.0).to_int_clamped())
    }
  }

  expect places.size == 1 and not hand.is_touching()
}

test "a press that's held still goes along with the window" {
  var hand = Hand()
  hand.put_down(1, point_for(view_after(0, 3), 50.0, 0))
  for tick in 0..120 {
    _ = hand.next_touches(view_after(tick, 3), Clouds(1), resting_ground)
  }

  expect hand.next_touches(view_after(120, 3), Clouds(1), resting_ground) is [:nudge(x)]
    and (x - 56.0).abs() < 0.01
}

type Finger = Int where 0 <= it < 3

type Step =
  | press(Finger, x: u8, y: u8)
  | drag(Finger, x: u8)
  | lift(Finger)
  | key_down(Reach)
  | repeat(Reach)
  | key_up(Reach)
  | aim(i8)
  | new_morning
  | wait(u8)

// One press, made with a hand of its own. `key` is the one that's still holding it down.
data Alone { hand: Hand, key: Reach? = none, cloud: CloudId? = none }

// Three clouds are in reach, so presses often want the same one.
test "each press does what it would have done alone, until a later one takes its cloud" (
  steps: List<Step>,
) {
  set_time_limit(3m)
  var hand = Hand(), presses = List<Alone>(), sky = shadows_at([-10.0, 25.0, 60.0]), now = 0
  for step in steps + [Step.wait(39)] {
    // A pointer or a key can only go down again if it came up, even if the page wasn't told.
    for edit press in presses {
      if step is :press(finger, _, _) | :lift(finger) { press.hand.lift(finger) }
      if step is :key_down(reach) | :key_up(reach) and press.key == reach { press.key = none }
    }

    match step {
      :press(finger, x, y) => {
        var own = Hand()
        at = vec2(F32(x) / 255, F32(y) / 255)
        own.put_down(finger, at)
        hand.put_down(finger, at)
        presses.push(Alone { hand: own })
      }
      :drag(finger, x) => {
        hand.move(finger, vec2(F32(x) / 255, 0.1))
        for edit press in presses { press.hand.move(finger, vec2(F32(x) / 255, 0.1)) }
      }
      :lift(finger) => hand.lift(finger)
      :key_down(reach) => {
        var own = Hand { aim: hand.aim }
        own.tap_at_aim(reach, view_after(now, 3))
        hand.tap_at_aim(reach, view_after(now, 3))
        presses.push(Alone { hand: own, key: reach })
      }
      :repeat(reach) => {
        hand.repeat_key(reach, view_after(now, 3))
        for edit press in presses {
          if press.key == reach { press.hand.repeat_key(reach, view_after(now, 3)) }
        }
      }
      :key_up(reach) => hand.release_key(reach)
      :aim(by) => {
        hand.move_aim(by)
        for edit press in presses { press.hand.move_aim(by) }
      }
      :new_morning => {
        hand.withdraw()
        presses.clear()
      }
      :wait(ticks) => for _ in 0..ticks % 40 {
        view = view_after(now, 3)
        var wanted = List<Touch>(), taken_later = Set<CloudId>()
        for k in reverse 0..presses.size {
          alone = presses[k].hand.next_touches(view, sky, resting_ground)
          if alone is [:shade(cloud, _)] { presses[k].cloud = cloud }
          if presses[k].cloud is some(cloud) and not taken_later.add(cloud) { continue }
          wanted = alone + wanted
        }

        touches = hand.next_touches(view, sky, resting_ground)
        expect touches == wanted
        for touch in touches {
          if touch is :shade(cloud, x) { sky.pull(cloud, x, world.tick_seconds) }
        }

        now += 1
      }
    }
  }
}
