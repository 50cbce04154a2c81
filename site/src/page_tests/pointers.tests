// What a mouse or fingers do to the fields and the clouds.
import test_tabs { css }
import ../testing/visit { Visit, brightness, is_golden, is_white, landing_in_11, lands_with }

with test_tabs

test "a press on a field sends its pool up as a plume" {
  set_time_limit(10m)
  var visit = Visit()
  x = visit.middle_of(:roofs)
  visit.point_at(x, -5.0)
  visit.tab.pointer_down()
  visit.tab.pointer_up()
  visit.twin.touch([:nudge(x)])
  visit.pass(4s)
  expect visit.has_plume_over(x)
  expect not is_golden(visit.color(x - 12.0, 7.0))
}

test "a press in the sky brings a cloud, whose shade falls on the field below" {
  set_time_limit(10m)
  var visit = Visit()
  x = visit.middle_of(:meadow)

  // Another cloud's shadow ends at the meadow's middle, so this looks just past that.
  sunlit = brightness(visit.color(x + 0.5, -6.0))

  // The morning sun is on the left, so the shaft that lands on this field leans that way.
  expect not is_white(visit.color(x - 8.5, 52.0))
  visit.point_at(x - 5.2, 30.0)
  visit.tab.pointer_down()
  visit.tab.pointer_up()
  visit.pass(1s)
  expect brightness(visit.color(x + 0.5, -6.0)) < sunlit * 3 / 4
  expect is_white(visit.color(x - 7.5, 52.0))
}

test "a finger keeps hold of its cloud when another finger lifts" {
  set_time_limit(10m)
  var visit = Visit()
  visit.tab.finger_down(css("canvas"), 100.0, 620.0, finger: 1)
  visit.tab.finger_down(css("canvas"), 700.0, 60.0, finger: 2)
  visit.tab.finger_up(finger: 1)
  visit.pass(1s)
  visit.tab.finger_move(css("canvas"), 560.0, 60.0, finger: 2)
  expect not visit.has_cloud_at(560.0)
  visit.pass(1s)
  expect visit.has_cloud_at(560.0)
}

test "a finger keeps hold of its cloud while another taps the village" {
  set_time_limit(10m)
  var visit = Visit()
  village = visit.middle_of(:roofs)
  expect not visit.has_cloud_at(560.0)
  visit.tab.finger_down(css("canvas"), 760.0, 60.0, finger: 1)
  visit.pass(300ms)
  visit.tab.finger_down(css("canvas"), 430.0, 620.0, finger: 2)
  visit.tab.finger_up(finger: 2)
  visit.tab.finger_move(css("canvas"), 560.0, 60.0, finger: 1)
  visit.pass(1s)
  expect visit.has_cloud_at(560.0)

  // The village's pool is only two thirds full, so it wouldn't have gone by itself.
  visit.pass(3s)
  expect visit.has_plume_over(village)
}

test "two fingers move two clouds, and a third takes one of them for good" {
  set_time_limit(10m)
  var visit = Visit()
  expect not visit.has_cloud_at(400.0) and not visit.has_cloud_at(820.0)
  visit.tab.finger_down(css("canvas"), 240.0, 60.0, finger: 1)
  visit.tab.finger_down(css("canvas"), 650.0, 60.0, finger: 2)
  visit.tab.finger_move(css("canvas"), 400.0, 60.0, finger: 1)
  visit.tab.finger_move(css("canvas"), 820.0, 60.0, finger: 2)
  visit.pass(1s)
  expect visit.has_cloud_at(400.0) and visit.has_cloud_at(820.0) and not visit.has_cloud_at(540.0)

  visit.tab.finger_down(css("canvas"), 550.0, 60.0, finger: 3)
  visit.tab.finger_up(finger: 3)
  visit.tab.finger_move(css("canvas"), 300.0, 60.0, finger: 1)
  visit.pass(1s)
  expect visit.has_cloud_at(540.0) and visit.has_cloud_at(820.0) and not visit.has_cloud_at(300.0)
}

test "a click with the right button does nothing, on a field or in the sky" {
  set_time_limit(10m)
  var visit = Visit()
  for (left, top) in [(430.0, 620.0), (700.0, 60.0)] {
    visit.tab.point_at(css("canvas"), left, top)
    visit.tab.right_click(css("canvas"))
  }

  visit.pass(1s)
  expect visit.advises("Tap a golden pool") and visit.reads_as_untouched()
  expect lands_with(visit.tab, landing_in_11)
}

// The places across the window, 50 pixels apart, at which a cloud's underside has a golden outline.
fn Visit.outlined_places(self) -> List<F64> {
  List.filled_by(19, k => F64(k + 1) * 50.0).filter(left => any k in 0..11 {
    color = @pixel(left, 68.0 + F64(k) * 2.0)
    color.r > 235 and color.g > 205 and color.b < 170
  })
}

test "a held cloud has a golden outline, and is let go when the touch is interrupted" {
  set_time_limit(10m)
  var visit = Visit()
  visit.tab.finger_down(css("canvas"), 700.0, 60.0)
  visit.pass(1s)
  expect visit.outlined_places() == [650.0, 700.0, 750.0]
  visit.tab.cancel_touch()
  visit.pass(1s)
  expect visit.outlined_places().is_empty()
}
