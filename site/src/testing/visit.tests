// How a test opens a day in a browser, lets time pass, and reads the page back.
import test_tabs { BrowserTab, TestColor, becomes_true, css, open_blank_tab, wait }
import ../draw/birds { Flock }
import ../report { Report }
import ../sim/helper { Helper }
import ../sim/land { Cover }
import ../sim/weather { Weather }
import ../sim/world { World }
import ./playing { play_tick }

pub type Pointer = mouse | finger

// The usual window is 100 cells wide, at ten pixels to a cell.
pub data Window {
  width: Int = 1000,
  height: Int = 740,
  pointer: Pointer = :mouse,
  frames_a_second: Int = 10,
}

// A tab, and a twin of the world in it, to say where things should be. The twin only goes on in
// `pass`, and knows nothing of the presses or pauses in the tab.
pub data Visit { tab: BrowserTab, twin: World, flock: Flock, helper: Helper? = none }

// The first throw comes a second after the page opens.
const just_after_throw = 1100ms
const one_frame = 100ms

// Opens this day, and lets the time `after` pass. Country 11 begins with every cover. `address` is
// for a test of another way to spell the same day.
pub fn Visit.new(
  country: Int = 11,
  weather: Weather = :fair,
  window: Window = Window {},
  after: Duration = just_after_throw,
  address: Str? = none,
) -> Visit {
  tab = open_blank_tab()
  tab.add_gpu()
  if window.pointer == :finger { tab.add_touch_screen() }
  tab.resize(window.width, window.height)
  tab.set_frame_rate(window.frames_a_second)
  usual = "/?country={country}" + (if weather == :fair { "" } else { "&weather={weather.name}" })
  tab.visit(address else usual)
  tab.set_gpu_drawing(false)

  twin = World(country, weather: weather)
  var visit = Visit { tab, twin, flock: Flock(twin) }
  if after > 0s { visit.pass(after) }
  visit
}

// Lets the page and its twin go on. The tab's GPU is slow, so it only draws the last frame. Look
// at the picture before any more time goes by.
pub fn Visit.pass(edit self, time: Duration) {
  wait(time - one_frame)
  @draw_frame()
  for _ in 0..time.ms() * 60 / 1000 {
    _ = play_tick(edit @twin, edit @helper)
    @flock.step(@twin, 1.0 / 60.0)
  }
}

pub fn Visit.draw_frame(self) {
  @tab.set_gpu_drawing(true)
  wait(one_frame)
  @tab.set_gpu_drawing(false)
}

// From now on the helper plays, on the page and in its twin.
pub fn Visit.turn_watch_on(edit self) {
  @tab.click("Watch")
  @helper = Helper()
}

// The color of the window's pixel. A frame that wasn't drawn is black, and would pass any test that
// something isn't there.
pub fn Visit.pixel(self, left: F64, top: F64) -> TestColor {
  color = @tab.color_at(css("canvas"), left, top)
  expect brightness(color) > 0
  color
}

// The pixel for a place in the world. This is worked out afresh, and doesn't ask the page's View.
pub fn Visit.pixel_of(self, x: F64, y: F64) -> (F64, F64) {
  from_middle = (x - @twin.focus - 24.0) * (1.0 - min(y, 0.0) * 0.022)
  (500.0 + from_middle * 10.0, 570.0 - y * 10.0)
}

pub fn Visit.color(self, x: F64, y: F64) -> TestColor {
  (left, top) = @pixel_of(x, y)
  @pixel(left, top)
}

pub fn Visit.point_at(self, x: F64, y: F64) {
  (left, top) = @pixel_of(x, y)
  @tab.point_at(css("canvas"), left, top)
}

// The middle of a plot in the window that has this cover.
pub fn Visit.middle_of(self, cover: Cover) -> F64 {
  first = land.number_at(@twin.focus)
  for number in first..first + 6 {
    if @twin.ground.fields[land.plot_of(number)].cover == cover { return land.middle_of(number) }
  }

  panic("there's no such plot in view")
}

pub fn is_white(color: TestColor) -> Bool { min(color.r, min(color.g, color.b)) > 205 }

pub fn is_golden(color: TestColor) -> Bool { color.r > 200 and color.r >= color.g > color.b + 25 }

pub fn brightness(color: TestColor) -> Int { color.r + color.g + color.b }

// A plume's foot wanders by two cells, and a pool is never this tall.
pub fn Visit.has_plume_over(self, x: F64) -> Bool {
  [-2.0, 0.0, 2.0].any(offset => is_golden(@color(x + offset, 7.0)))
}

// `left` is in the window's pixels, here and below.
pub fn Visit.has_cloud_at(self, left: F64) -> Bool { is_white(@pixel(left, 52.0)) }

pub fn Visit.has_aim_at(self, left: F64) -> Bool { is_white(@pixel(left, 583.0)) }

// The aim begins on the first plume's field, where a tap does nothing while that's rising.
pub fn Visit.aim_past_first_plume(self) {
  for _ in 0..6 { @tab.press("right") }
}

pub fn Visit.advises(self, words: Str) -> Bool { @tab.has_text(css(".advice"), words) }

// The day's name on the page, and the page's address.
pub fn day_of(tab: BrowserTab) -> (List<Text>, Text) { (tab.texts(css(".day")), tab.address()) }

// What's said of the first glider on a fair day in country 11, if it's left alone.
pub const landing_in_11 = "Down in the wheat at 10:40, after 709 m."

pub fn lands_with(tab: BrowserTab, words: Str) -> Bool {
  becomes_true(2m, () => tab.is_visible("Landed")) and tab.is_visible(words)
}

// The clock, the height and the distance.
pub fn Visit.figures(self) -> List<Text> { @tab.texts(css(".figures dd")) }

pub fn Visit.heat_figures(self) -> List<Int> {
  @tab.texts(css(".heat dd")).filter_map(text => text.replace(",", "").to_int())
}

// Whether the panel shows what it would at some moment so far on a fair day in country 11, if
// nobody had touched it.
pub fn Visit.reads_as_untouched(self) -> Bool {
  shown = @heat_figures()
  var then = World(11)
  while then.heat.account().in_degrees().sun < shown[0] or then.ticks % 12 != 0 { then.step() }
  due = Report.of(then)
  shown == [due.heat.sun, due.heat.soil, due.heat.pools, due.heat.air, due.heat.sky]
    and @figures() == [due.clock, "{due.meters_up} m", "{due.meters_flown} m"]
}
