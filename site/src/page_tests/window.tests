// How the panel and the page's other parts fit over the picture, in windows of every size.
import test_tabs { BrowserTab, TestColor, css, wait }
import ../testing/boxes { expect_all_seen, is_within }
import ../testing/visit { Pointer, Visit, Window, landing_in_11, lands_with }

with test_tabs

// Common phones and a tablet, the smallest window of each shape, and some on each side of where the
// panel wraps.
const windows: List<(Int, Int)> = [
  (320, 454), (375, 553), (390, 664), (454, 454), (567, 454), (568, 320), (568, 757), (667, 331),
  (700, 700), (844, 340), (995, 440), (1024, 768), (1280, 320),
]

// The picture's colors at places all across the window, this far down it.
fn Visit.colors_across(self, y: F64) -> List<TestColor> {
  width = @tab.bounding_box(css("canvas")).width
  List.filled_by(16, k => @pixel((F64(k) + 0.5) * width / 16.0, y))
}

fn is_hedge(color: TestColor) -> Bool { color.r < color.g < 125 and color.b < 75 }

test "in any window, the whole panel lies on the dark hedge, with full-sized buttons" {
  set_time_limit(80m)
  pointer = each(Pointer.all)
  visit = Visit(window: Window { width: 320, height: 454, pointer }, after: 0s)
  tab = visit.tab

  // This makes the longest label that there's likely to be.
  tab.store(:local, "best_meters", "12800")
  wait(500ms)
  tab.press("p")
  for (width, height) in windows {
    tab.resize(width, height)
    visit.draw_frame()
    parts = ".controls button, .panel dt, .panel dd"
    expect_all_seen(tab, parts)
    expect tab.bounding_boxes(css(".controls button, .figures dt, .figures dd")).size == 12
    expect not tab.overflows_horizontally(css(".flown"))
    expect tab.is_visible(css(".heat")) == (width > 990 and height > 430)
    if pointer == :finger {
      buttons = tab.bounding_boxes(css(".controls button"))
      expect buttons[0].width > 95.0
        and buttons.all(box => box.width >= 44.0 and box.height >= 44.0)
    }

    // A little of the hedge shows above the panel, and the fields aren't far above that.
    top = tab.bounding_boxes(css(parts)).map(box => box.y).min() else panic("there's no panel")
    expect visit.colors_across(top - 3.0).all(is_hedge)
    expect not visit.colors_across(top - F64(height) * 0.12).all(is_hedge)
  }
}

test "on a small phone held sideways, a tap on the pond's near bank nudges it and no button" {
  set_time_limit(10m)
  visit = Visit(window: Window { width: 667, height: 331, pointer: :finger }, after: 0s)
  tab = visit.tab
  wait(10s)
  visit.draw_frame()
  var bank = 330.0
  while is_hedge(visit.pixel(232.0, bank)) { bank -= 1.0 }
  water = visit.pixel(232.0, bank - 22.0)
  expect water.b > water.g > water.r
  expect tab.bounding_boxes(css(".controls button")).all(box => box.y > bank)

  tab.finger_down(css("canvas"), 232.0, bank)
  tab.finger_up()
  wait(1s)
  expect tab.is_visible("Country 11 · Fair") and visit.advises("Now drag a cloud")
  expect tab.texts(css(".time dd")) == ["8:30"]
}

test "a finger on the fields' near edge isn't drawn to the button that's just below it" {
  set_time_limit(10m)
  visit = Visit(window: Window { width: 568, height: 320, pointer: :finger }, after: 0s)
  tab = visit.tab
  wait(3s)
  for button in tab.bounding_boxes(css(".controls button")) {
    tab.finger_down(css("canvas"), button.x + button.width / 2.0, button.y - 4.0)
    tab.finger_up()
    wait(500ms)
    expect tab.count(css("dialog, [aria-pressed=true]")) == 0
    expect tab.is_visible("Country 11 · Fair") and not tab.is_visible("Ready")
  }
}

test "on a phone, the day's name, the advice, a message, the buttons and the choice all fit" {
  set_time_limit(10m)
  tab = Visit(window: Window { width: 390 }, after: 0s).tab
  tab.store(:local, "best_meters", "900")
  expect lands_with(tab, landing_in_11) and tab.is_visible("Flown (best 900 m)")
  wait(500ms)
  parts = ".day, .advice, .toast, .figures, .controls button, .choice"
  expect tab.bounding_boxes(css(parts)).size == 9 and not tab.is_visible(css(".advice"))
  expect_all_seen(tab, parts)

  // The advice has its place back once the message's time is up.
  tab.click("Weather")
  wait(10s)
  expect tab.bounding_boxes(css(parts)).size == 10 and tab.is_visible(css(".advice"))
  expect_all_seen(tab, parts)
  for box in tab.bounding_boxes(css(".choice header button, .weather, .weather small")) {
    expect is_within(box, tab.bounding_box(css(".choice")))
  }
}
