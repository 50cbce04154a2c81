// What the advice and the help say. The help opens even in a plain tab, which has no GPU.
import test_tabs { becomes_true, css, open_tab, role, wait }
import ../testing/visit { Visit }

with test_tabs

fn Visit.tap_and_wait(self, left: F64, top: F64) {
  @tab.finger_down(css("canvas"), left, top)
  @tab.finger_up()
  wait(500ms)
}

test "only the player's own touches move the advice on, and only a reload takes it back" {
  set_time_limit(10m)
  visit = Visit(after: 0s)
  tab = visit.tab
  tab.click("Watch")
  wait(30s)
  expect tab.count(css(".advice")) == 0
  tab.click("Watch")
  expect visit.advises("Tap a golden pool")

  tab.click(role(:button, "Try again"))
  wait(1100ms)
  visit.tap_and_wait(430.0, 620.0)
  expect visit.advises("Now drag a cloud")
  tab.click(role(:button, "Try again"))
  expect visit.advises("Now drag a cloud")

  visit.tap_and_wait(700.0, 60.0)
  expect tab.count(css(".advice")) == 0
  tab.click("New morning")
  wait(500ms)
  expect tab.count(css(".advice")) == 0
  tab.reload()
  expect becomes_true(1s, () => visit.advises("Tap a golden pool"))
}

test "the help tells of the evening's mist and its full plumes" {
  tab = open_tab("/")
  tab.press("?")
  for words in ["from 17:00 until dusk", "warm mist", "a full plume", "no mist has little or no"] {
    expect tab.has_text(css("dialog"), words)
  }
}

test "the help tells of the weathers, trying again and the records" {
  tab = open_tab("/")
  tab.press("?")
  for words in ["Cloudy", "lid at 120 m", "Try again", "longest flight", "Choose the weather"] {
    expect tab.has_text(css("dialog"), words)
  }
}
