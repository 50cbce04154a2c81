import test_tabs { BrowserTab, TestColor, css, open_blank_tab, wait }

with test_tabs

// The window is ten pixels to a cell.
fn open_world() -> BrowserTab {
  tab = open_blank_tab()
  tab.add_gpu()
  tab.resize(1000, 740)
  tab.set_frame_rate(10)
  tab.visit("/")
  wait(200ms)
  tab
}

fn color(tab: BrowserTab, x: F64, y: F64) -> TestColor { tab.color_at(css("canvas"), x, y) }

test "the morning sky is blue, over green hills" {
  tab = open_world()
  (sky, hill) = (color(tab, 950.0, 200.0), color(tab, 950.0, 560.0))
  expect sky.b > sky.g > sky.r
  expect hill.g > hill.b and hill.g > hill.r
}
