// What lies over the picture, and what it mustn't cover, in windows of every size.
import test_tabs { BoundingBox, BrowserTab, TestColor, css, open_blank_tab, wait }

with test_tabs

type Pointer = mouse | finger

fn open_window(address: Str, width: Int, height: Int, pointer: Pointer) -> BrowserTab {
  tab = open_blank_tab()
  tab.add_gpu()
  if pointer == :finger { tab.add_touch_screen() }
  tab.resize(width, height)
  tab.set_frame_rate(10)
  tab.visit(address)
  tab.set_gpu_drawing(false)
  tab
}

test "on a small phone held sideways, a tap on the pond's near bank nudges it and no button" {
  set_time_limit(10m)
  tab = open_window("/?country=11", 667, 331, :finger)
  wait(10s)
  look_at(tab, 667, 331)
  var bank = 330.0
  while is_hedge(tab.color_at(css("canvas"), 232.0, bank)) { bank -= 1.0 }
  water = tab.color_at(css("canvas"), 232.0, bank - 22.0)
  expect water.b > water.g > water.r
  expect tab.bounding_boxes(css(".controls button")).all(box => box.y > bank)

  tab.finger_down(css("canvas"), 232.0, bank)
  tab.finger_up()
  wait(1s)
  expect tab.is_visible("Country 11 · Fair") and tab.has_text(css(".advice"), "Now drag a cloud")
  expect tab.texts(css(".time dd")) == ["8:30"]
}

// The ticket's windows, the smallest of each shape, and some on each side of where the panel wraps.
const windows: List<(Int, Int)> = [
  (320, 454), (375, 553), (390, 664), (454, 454), (567, 454), (568, 320), (568, 757), (667, 331),
  (700, 700), (844, 340), (995, 440), (1024, 768), (1280, 320),
]

fn bottom_of(box: BoundingBox) -> F64 { box.y + box.height }

fn right_of(box: BoundingBox) -> F64 { box.x + box.width }

pub fn is_within(inner: BoundingBox, outer: BoundingBox) -> Bool {
  inner.width > 0.0
    and inner.x >= outer.x
    and inner.y >= outer.y
    and right_of(inner) <= right_of(outer)
    and bottom_of(inner) <= bottom_of(outer)
}

// Each of these is wholly in the window, and none covers another.
pub fn expect_all_seen(tab: BrowserTab, selectors: Str) {
  (boxes, window) = (tab.bounding_boxes(css(selectors)), tab.bounding_box(css("canvas")))
  for k, box in boxes {
    expect is_within(box, window)
    expect boxes[..k].all(other => not other.overlaps(box))
  }
}

// Draws one frame in a window of this size.
fn look_at(tab: BrowserTab, width: Int, height: Int) {
  tab.resize(width, height)
  tab.set_gpu_drawing(true)
  wait(100ms)
  tab.set_gpu_drawing(false)
}

// The picture's colors at places all across the window, this far down it.
fn colors_across(tab: BrowserTab, y: F64) -> List<TestColor> {
  width = tab.bounding_box(css("canvas")).width
  List.filled_by(16, k => tab.color_at(css("canvas"), (F64(k) + 0.5) * width / 16.0, y))
}

fn is_hedge(color: TestColor) -> Bool { color.r < color.g < 125 and color.b < 75 }

test "in any window, the whole panel lies on the dark hedge, with full-sized buttons" {
  set_time_limit(20m)
  pointer = each(Pointer.all)
  tab = open_window("/?country=11", 320, 454, pointer)

  // This makes the longest label that there's likely to be.
  tab.store(:local, "best_meters", "12800")
  wait(500ms)
  tab.press("p")
  for (width, height) in windows {
    look_at(tab, width, height)
    parts = ".controls button, .panel dt, .panel dd"
    expect_all_seen(tab, parts)
    expect tab.count(css(".controls button, .figures dt, .figures dd")) == 12
    expect not tab.overflows_horizontally(css(".flown"))
    expect tab.is_visible(css(".heat")) == (width > 990 and height > 430)
    if pointer == :finger {
      buttons = tab.bounding_boxes(css(".controls button"))
      expect buttons[0].width > 95.0
        and buttons.all(box => box.width >= 44.0 and box.height >= 44.0)
    }

    // A little of the hedge shows above the panel, and the fields aren't far above that.
    top = tab.bounding_boxes(css(parts)).map(box => box.y).min() else panic("there's no panel")
    expect colors_across(tab, top - 3.0).all(is_hedge)
    expect not colors_across(tab, top - F64(height) * 0.12).all(is_hedge)
  }
}

test "a finger on the fields' near edge isn't drawn to the button that's just below it" {
  set_time_limit(10m)
  tab = open_window("/?country=11", 568, 320, :finger)
  wait(3s)
  for button in tab.bounding_boxes(css(".controls button")) {
    tab.finger_down(css("canvas"), button.x + button.width / 2.0, button.y - 4.0)
    tab.finger_up()
    wait(500ms)
    expect tab.count(css("dialog, [aria-pressed=true]")) == 0
    expect tab.is_visible("Country 11 · Fair") and not tab.is_visible("Ready")
  }
}
