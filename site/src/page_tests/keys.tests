// What the keys do, when they're pressed and when they're held.
import test_tabs { css, wait }
import ../commands
import ../testing/visit { Visit }

with test_tabs

test "the keyboard plays too, and the advice moves on as each touch is tried" {
  set_time_limit(10m)
  var visit = Visit()
  expect visit.advises("Tap a golden pool")

  // The first tap is on a field that's rising, so it doesn't count.
  visit.tab.press("right")
  visit.tab.press("down")
  visit.pass(1s)
  expect visit.advises("Tap a golden pool")

  // The aim's ring is 53% of the way across the window.
  expect visit.has_aim_at(530.0)
  visit.aim_past_first_plume()
  visit.tab.press("down")
  visit.pass(1s)
  expect visit.advises("Now drag a cloud")
  visit.tab.press("up")
  visit.pass(1s)
  expect visit.tab.count(css(".advice")) == 0
}

test "the aim stops just inside each edge of the window, and comes straight back" {
  set_time_limit(10m)
  var visit = Visit()
  for (key, presses, left) in [("right", 30, 980.0), ("left", 1, 950.0), ("left", 60, 20.0)] {
    for _ in 0..presses { visit.tab.press(key) }
    visit.pass(100ms)
    expect [20.0, 950.0, 980.0].filter(place => visit.has_aim_at(place)) == [left]
  }
}

test "holding P down pauses the flight, and leaves it paused" {
  set_time_limit(10m)
  visit = Visit()
  visit.tab.key_down("p")
  visit.tab.key_repeat("p")
  visit.tab.key_up("p")
  expect visit.tab.attribute("Pause", "aria-pressed") == "true"
}

test "no key changes what the page says by being held down, and a held arrow goes on aiming" {
  set_time_limit(10m)
  var visit = Visit()
  visit.tab.key_down("right")
  for _ in 0..4 { visit.tab.key_repeat("right") }
  visit.tab.key_up("right")
  visit.pass(1s)

  // Five steps put the aim's ring 65% of the way across the window.
  expect visit.has_aim_at(650.0)

  for command in commands.all {
    visit.tab.key_down(command.keys)
    after_one = visit.tab.screen()
    visit.tab.key_repeat(command.keys)
    visit.tab.key_up(command.keys)
    expect visit.tab.screen() == after_one

    // A dialog would keep the next key to itself.
    visit.tab.press("escape")
  }
}

test "a held up key doesn't take its cloud back from a later finger" {
  set_time_limit(10m)
  var visit = Visit()
  visit.tab.key_down("up")
  wait(500ms)
  visit.tab.finger_down(css("canvas"), 400.0, 60.0)
  for _ in 0..10 {
    wait(100ms)
    visit.tab.key_repeat("up")
  }

  visit.tab.finger_move(css("canvas"), 820.0, 60.0)
  visit.pass(1s)
  expect visit.has_cloud_at(820.0)
}
