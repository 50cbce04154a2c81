// What holds the flight still, what a press does meanwhile, and how the flight goes on afterward.
import test_tabs { becomes_true, css, wait }
import ../testing/visit { Visit, is_golden, is_white, landing_in_11, lands_with }

with test_tabs

// In a hidden tab the flight stands still for want of frames, and nothing can be pressed.
type Stillness = paused | reading_help | choosing_weather | without_gpu | hidden

fn Visit.hold_still(self, stillness: Stillness) {
  match stillness {
    :paused => @tab.press("p")
    :reading_help => @tab.press("?")
    :choosing_weather => @tab.press("w")
    :without_gpu => @tab.lose_gpu(missing_for: 3s)
    :hidden => @tab.hide()
  }
}

fn Visit.go_on(self, stillness: Stillness) {
  match stillness {
    :paused => @tab.press("p")
    :reading_help | :choosing_weather => @tab.press("escape")
    :without_gpu => wait(4s)
    :hidden => @tab.show()
  }
}

test "pausing stops the flight, and a new morning starts another" {
  set_time_limit(10m)
  var visit = Visit()
  visit.pass(2s)
  visit.tab.click("Pause")
  paused = visit.figures()
  visit.pass(2s)
  expect visit.figures() == paused

  visit.tab.click("New morning")
  expect visit.figures() == ["7:50", "160 m", "0 m"]
  visit.pass(3s)
  expect visit.figures()[2] != "0 m"
}

test "the help holds the flight still while it's open" {
  set_time_limit(10m)
  var visit = Visit()
  visit.tab.click("How to play")
  before = visit.figures()
  visit.pass(2s)
  expect visit.tab.has_text(css("dialog"), "Nudge the pool") and visit.figures() == before
  visit.tab.click("Back to the sky")
  visit.pass(2s)
  expect visit.figures() != before
}

test "the flight waits while its tab is hidden, and then goes on to the same end" {
  set_time_limit(10m)
  visit = Visit(after: 5.1s)
  expect visit.figures() == ["8:10", "140 m", "67 m"]
  visit.hold_still(:hidden)
  wait(1m)
  visit.go_on(:hidden)
  wait(500ms)
  expect visit.figures()[0] == "8:10" and visit.figures()[2] != "67 m"
  expect lands_with(visit.tab, landing_in_11)
}

test "a tap and a key that are pressed while paused do nothing when the flight goes on" {
  set_time_limit(10m)
  var visit = Visit()
  visit.tab.click("Pause")
  visit.tab.finger_down(css("canvas"), 430.0, 620.0)
  visit.tab.finger_up()
  visit.tab.press("up")
  wait(20s)
  visit.tab.click("Pause")
  visit.pass(3s)
  expect visit.advises("Tap a golden pool")
  expect visit.figures() == ["8:00", "145 m", "50 m"] and visit.reads_as_untouched()

  village = visit.middle_of(:roofs)
  expect is_golden(visit.color(village + 0.5, 1.8)) and not visit.has_plume_over(village)
  for shadow in visit.twin.clouds.shadows[..2] { expect is_white(visit.color(shadow - 8.5, 51.0)) }
}

test "whatever holds the flight still, no press that begins then ever changes the world" {
  set_time_limit(10m)
  visit = Visit()
  visit.aim_past_first_plume()
  for stillness in Stillness.all.filter(it => it != :hidden) {
    visit.hold_still(stillness)
    wait(500ms)
    for key in ["up", "down"] {
      visit.tab.press(key)
      visit.tab.key_down(key)
    }

    // A dialog covers the canvas. Fingers 1 and 2 tap, and the others stay down.
    fingers = if stillness is :reading_help | :choosing_weather { 0 } else { 4 }
    for finger in 1..=fingers {
      visit.tab.finger_down(
        css("canvas"),
        430.0,
        if finger % 2 == 0 { 620.0 } else { 60.0 },
        finger: finger,
      )
      if finger <= 2 { visit.tab.finger_up(finger: finger) }
    }

    visit.go_on(stillness)
    for key in ["up", "down"] { visit.tab.key_repeat(key) }
    for finger in 3..=fingers {
      visit.tab.finger_move(css("canvas"), 900.0, 620.0, finger: finger)
    }

    sun_before = visit.heat_figures()[0]
    wait(1s)
    for key in ["up", "down"] { visit.tab.key_up(key) }
    for finger in 3..=fingers { visit.tab.finger_up(finger: finger) }
    wait(1s)
    expect visit.heat_figures()[0] > sun_before and visit.reads_as_untouched()
    expect visit.advises("Tap a golden pool")
  }
}

test "a press from before a pause carries on after it, and the aim moves meanwhile" {
  set_time_limit(10m)
  var visit = Visit()
  visit.tab.finger_down(css("canvas"), 650.0, 60.0)
  visit.hold_still(:paused)
  wait(500ms)
  for _ in 0..5 { visit.tab.press("right") }
  visit.go_on(:paused)
  visit.tab.finger_move(css("canvas"), 820.0, 60.0)
  visit.pass(1s)
  expect visit.has_cloud_at(820.0) and visit.has_aim_at(650.0)
}

test "a key that's pressed afresh in the help does nothing, though it was held when that opened" {
  set_time_limit(10m)
  visit = Visit()

  // The first tap falls on a pond, and the aim then moves back to the village.
  visit.aim_past_first_plume()
  visit.tab.key_down("down")
  wait(500ms)
  for _ in 0..9 { visit.tab.press("left") }
  visit.hold_still(:reading_help)
  wait(500ms)
  visit.tab.key_up("down")
  visit.tab.key_down("down")
  visit.go_on(:reading_help)
  visit.tab.key_repeat("down")
  wait(1s)
  expect visit.reads_as_untouched()
}

test "a key that's held through a pause taps again after it, but not where it aimed meanwhile" {
  set_time_limit(10m)
  visit = Visit()

  // As above, the aim goes from a pond to the village.
  visit.aim_past_first_plume()
  visit.tab.key_down("down")
  visit.hold_still(:paused)
  wait(500ms)
  for _ in 0..9 { visit.tab.press("left") }
  visit.tab.key_repeat("down")
  visit.go_on(:paused)
  wait(1s)
  expect visit.reads_as_untouched()

  visit.tab.key_repeat("down")
  wait(1s)
  expect not visit.reads_as_untouched()
}

test "the flight waits while the GPU is lost, and then goes on" {
  set_time_limit(10m)
  var visit = Visit()
  visit.pass(3s)
  before = visit.figures()
  visit.tab.lose_gpu(missing_for: 3s)
  expect becomes_true(3s, () => visit.tab.is_visible("This page needs a browser with WebGPU."))
  expect becomes_true(5s, () => visit.tab.is_visible("Gliding"))
  expect visit.figures() == before
  visit.pass(1s)
  expect is_golden(visit.color(visit.middle_of(:roofs) + 0.5, 1.8))
}

test "the flight goes on after a GPU that was lost and found while the tab was hidden" {
  set_time_limit(10m)
  var visit = Visit()
  visit.pass(2s)
  visit.tab.hide()
  visit.tab.lose_gpu(missing_for: 1s)
  wait(6s)
  visit.tab.show()
  before = visit.figures()
  visit.pass(2s)
  expect visit.figures() != before
  expect is_golden(visit.color(visit.middle_of(:roofs) + 0.5, 1.8))
}

test "whenever the GPU is lost, and for however long, the same flight goes on afterward" {
  set_time_limit(60m)
  var visit = Visit()
  for stillness in [none, some(Stillness.hidden), some(:paused), some(:reading_help)] {
    for missing_for in [0s, 3s] {
      sun_before = visit.heat_figures()[0]
      if stillness is some(cause) { visit.hold_still(cause) }
      visit.tab.lose_gpu(missing_for: missing_for)
      wait(missing_for + 3s)
      if stillness is some(cause) { visit.go_on(cause) }
      sun_after = visit.heat_figures()[0]
      wait(1s)
      expect sun_before <= sun_after < visit.heat_figures()[0]
    }
  }
}
