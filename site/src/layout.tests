// What lies over the picture, and what it mustn't cover, in windows of every size.
import test_tabs { BrowserTab, css, open_blank_tab, wait }

with test_tabs

type Pointer = mouse | finger

fn open_window(address: Str, width: Int, height: Int, pointer: Pointer) -> BrowserTab {
  tab = open_blank_tab()
  tab.add_gpu()
  if pointer == :finger { tab.add_touch_screen() }
  tab.resize(width, height)
  tab.set_frame_rate(10)
  tab.visit(address)
  tab.set_gpu_drawing(false)
  tab
}

test "on a small phone held sideways, a tap on the pond's near bank nudges it and no button" {
  set_time_limit(10m)
  tab = open_window("/?country=11", 667, 331, :finger)
  wait(10s)
  expect tab.bounding_boxes(css(".controls button"))
    .all(box => not (box.x <= 232.0 <= box.x + box.width and box.y <= 287.0 <= box.y + box.height))

  tab.finger_down(css("canvas"), 232.0, 287.0)
  tab.finger_up()
  wait(1s)
  expect tab.is_visible("Country 11 · Fair") and tab.has_text(css(".advice"), "Now drag a cloud")
  expect tab.texts(css(".time dd")) == ["8:20"]
}
