// What lies over the picture, and what it mustn't cover, in windows of every size.
import random
import shading { Vec2, vec2 }
import test_tabs { BoundingBox, BrowserTab, TestColor, becomes_true, css, open_blank_tab, wait }
import ./draw/view { View }
import ./sim/day
import ./sim/helper { Helper }
import ./sim/weather { Weather }
import ./sim/world { World }
import ./testing/playing { play_tick }

with test_tabs

type Pointer = mouse | finger

fn open_window(address: Str, width: Int, height: Int, pointer: Pointer) -> BrowserTab {
  tab = open_blank_tab()
  tab.add_gpu()
  if pointer == :finger { tab.add_touch_screen() }
  tab.resize(width, height)
  tab.set_frame_rate(10)
  tab.visit(address)
  tab.set_gpu_drawing(false)
  tab
}

test "on a small phone held sideways, a tap on the pond's near bank nudges it and no button" {
  set_time_limit(10m)
  tab = open_window("/?country=11", 667, 331, :finger)
  wait(10s)
  look_at(tab, 667, 331)
  var bank = 330.0
  while is_hedge(tab.color_at(css("canvas"), 232.0, bank)) { bank -= 1.0 }
  water = tab.color_at(css("canvas"), 232.0, bank - 22.0)
  expect water.b > water.g > water.r
  expect tab.bounding_boxes(css(".controls button")).all(box => box.y > bank)

  tab.finger_down(css("canvas"), 232.0, bank)
  tab.finger_up()
  wait(1s)
  expect tab.is_visible("Country 11 · Fair") and tab.has_text(css(".advice"), "Now drag a cloud")
  expect tab.texts(css(".time dd")) == ["8:30"]
}

// Common phones and a tablet, the smallest window of each shape, and some on each side of where the
// panel wraps.
const windows: List<(Int, Int)> = [
  (320, 454), (375, 553), (390, 664), (454, 454), (567, 454), (568, 320), (568, 757), (667, 331),
  (700, 700), (844, 340), (995, 440), (1024, 768), (1280, 320),
]

fn bottom_of(box: BoundingBox) -> F64 { box.y + box.height }

fn right_of(box: BoundingBox) -> F64 { box.x + box.width }

pub fn is_within(inner: BoundingBox, outer: BoundingBox) -> Bool {
  inner.width > 0.0
    and inner.x >= outer.x
    and inner.y >= outer.y
    and right_of(inner) <= right_of(outer)
    and bottom_of(inner) <= bottom_of(outer)
}

// Each of these is wholly in the window, and none covers another.
pub fn expect_all_seen(tab: BrowserTab, selectors: Str) {
  (boxes, window) = (tab.bounding_boxes(css(selectors)), tab.bounding_box(css("canvas")))
  for k, box in boxes {
    expect is_within(box, window)
    expect boxes[..k].all(other => not other.overlaps(box))
  }
}

// Draws one frame in a window of this size.
fn look_at(tab: BrowserTab, width: Int, height: Int) {
  tab.resize(width, height)
  tab.set_gpu_drawing(true)
  wait(100ms)
  tab.set_gpu_drawing(false)
}

// The picture's colors at places all across the window, this far down it.
fn colors_across(tab: BrowserTab, y: F64) -> List<TestColor> {
  width = tab.bounding_box(css("canvas")).width
  List.filled_by(16, k => tab.color_at(css("canvas"), (F64(k) + 0.5) * width / 16.0, y))
}

fn is_hedge(color: TestColor) -> Bool { color.r < color.g < 125 and color.b < 75 }

test "in any window, the whole panel lies on the dark hedge, with full-sized buttons" {
  set_time_limit(20m)
  pointer = each(Pointer.all)
  tab = open_window("/?country=11", 320, 454, pointer)

  // This makes the longest label that there's likely to be.
  tab.store(:local, "best_meters", "12800")
  wait(500ms)
  tab.press("p")
  for (width, height) in windows {
    look_at(tab, width, height)
    parts = ".controls button, .panel dt, .panel dd"
    expect_all_seen(tab, parts)
    expect tab.bounding_boxes(css(".controls button, .figures dt, .figures dd")).size == 12
    expect not tab.overflows_horizontally(css(".flown"))
    expect tab.is_visible(css(".heat")) == (width > 990 and height > 430)
    if pointer == :finger {
      buttons = tab.bounding_boxes(css(".controls button"))
      expect buttons[0].width > 95.0
        and buttons.all(box => box.width >= 44.0 and box.height >= 44.0)
    }

    // A little of the hedge shows above the panel, and the fields aren't far above that.
    top = tab.bounding_boxes(css(parts)).map(box => box.y).min() else panic("there's no panel")
    expect colors_across(tab, top - 3.0).all(is_hedge)
    expect not colors_across(tab, top - F64(height) * 0.12).all(is_hedge)
  }
}

test "a finger on the fields' near edge isn't drawn to the button that's just below it" {
  set_time_limit(10m)
  tab = open_window("/?country=11", 568, 320, :finger)
  wait(3s)
  for button in tab.bounding_boxes(css(".controls button")) {
    tab.finger_down(css("canvas"), button.x + button.width / 2.0, button.y - 4.0)
    tab.finger_up()
    wait(500ms)
    expect tab.count(css("dialog, [aria-pressed=true]")) == 0
    expect tab.is_visible("Country 11 · Fair") and not tab.is_visible("Ready")
  }
}

fn rect_of(tab: BrowserTab, selector: Str) -> Rect {
  box = tab.bounding_box(css(selector))
  Rect { x: box.x, y: box.y, width: box.width, height: box.height }
}

// The box that this part of the picture has in the window. Its corners are in cells, and x is
// counted from the focus.
fn box_between(tab: BrowserTab, world: World, low: Vec2, high: Vec2) -> BoundingBox {
  canvas = rect_of(tab, "canvas")
  stage = stage_of(rect_of(tab, ".stage"), canvas)
  view = View.of(world, F32(canvas.width), F32(canvas.height), stage: stage)
  corner = (vec2(F32(world.focus) + low.x, high.y) - view.corner) / view.pixel
  size = (high - low) / view.pixel
  BoundingBox {
    x: canvas.x + F64(corner.x),
    y: canvas.height - F64(corner.y),
    width: F64(size.x),
    height: F64(size.y),
  }
}

fn clouds_in(tab: BrowserTab, world: World) -> BoundingBox {
  box_between(tab, world, vec2(-200, 48.4), vec2(200, 56.9))
}

test "on a phone held sideways, the glider is in sight for as long as the message at dusk is up" {
  set_time_limit(20m)
  tab = open_window("/?country=6", 844, 340, :finger)
  var twin = World(6), helper = some(Helper()), seconds_up = 0
  wait(200ms)
  tab.click("Watch")
  tab.click("Try again")
  wait(240s)
  for second in 240..254 {
    wait(1s)
    while twin.ticks < second * 60 { _ = play_tick(edit twin, edit helper) }
    if tab.count(css(".toast")) == 0 { continue }
    seconds_up += 1
    at = vec2(F32(twin.flight.x() - twin.focus), F32(twin.flight.height()))
    glider = box_between(tab, twin, at - vec2(3, 3), at + vec2(3, 3))
    expect tab.has_text(css(".toast"), "Dusk, and still aloft!")
    expect not tab.bounding_box(css(".toast")).overlaps(glider)
  }

  expect seconds_up == 12
}

test "on an upright phone, a landing's message leaves the clouds in sight, and its button works" {
  set_time_limit(10m)
  tab = open_window("/?country=11", 390, 664, :finger)
  expect becomes_true(2m, () => tab.is_visible("Down in the wheat at 10:40, after 709 m."))
  wait(500ms)
  expect not tab.bounding_box(css(".toast")).overlaps(clouds_in(tab, World(11)))
  tab.tap(css(".toast button", text: "Try again"))
  expect tab.texts(css(".figures dd")) == ["7:50", "160 m", "0 m"]
}

const at_rest = "At rest at last in a plowed field at 20:00, after 2.80 km."

// Left alone, this country's glider wins and then lands at once, so two messages are up.
fn open_at_rest(width: Int, height: Int, pointer: Pointer) -> BrowserTab {
  tab = open_window("/?country=69", width, height, pointer)
  wait(240s)
  expect becomes_true(5s, () => tab.is_visible("Landed"))
  tab
}

fn messages_in(tab: BrowserTab) -> List<Text> { tab.texts(css(".toast > span")) }

test "no message shows while the help or the choice is open, and its time runs on meanwhile" {
  set_time_limit(20m)
  tab = open_at_rest(1000, 740, :finger)
  for (width, height) in [(1000, 740), (375, 553)] {
    tab.resize(width, height)
    for key in ["w", "?"] {
      tab.press(key)
      expect tab.is_visible(css("dialog")) and messages_in(tab).is_empty()
      wait(1s)
      tab.press("escape")
      expect messages_in(tab).first() == at_rest
      expect tab.is_visible(css(".toast button", text: "Try again"))
    }
  }

  tab.press("w")
  wait(9s)
  tab.press("escape")
  expect messages_in(tab).is_empty() and tab.is_visible(css(".advice"))
}

// Wherever a glider's paper can be, by two corners. One flies at any height near the focus, and a
// new one comes in from the right at its balloon's height.
const glider_places: List<(Vec2, Vec2)> = [
  (vec2(-13, -3), vec2(13, 51)), (vec2(-13, 29), vec2(200, 35)),
]

test "however it's played, a glider keeps to the places that the messages leave clear" {
  set_time_limit(15m)
  var world = World(3, weather: each(Weather.all)), dice = random.new(3)
  while world.ticks < day.ticks_per_day {
    is_tapping = world.ticks % 30 == 0
    world.touch(if is_tapping { [:nudge(world.focus - 15.0 + dice.float() * 70.0)] } else { [] })
    world.step()
    (x, y) = (F32(world.flight.x() - world.focus), F32(world.flight.height()))
    expect glider_places.any(
      ((low, high)) => low.x + 3 <= x <= high.x - 3 and low.y + 3 <= y <= high.y - 3
    )
  }

  expect world.fallen is not none
}

test "in any window the newer message shows, and none covers the play or the panel" {
  set_time_limit(20m)
  (tab, world) = (open_at_rest(568, 320, each(Pointer.all)), World(69))

  // Once a key has been used, a message makes room to name one.
  tab.press("p")
  tab.set_frame_rate(60)
  wait(200ms)
  for width in [320, 360, 390, 454, 567, 568, 667, 768, 844, 1024, 1280, 1920] {
    for height in [320, 340, 454, 553, 664, 757, 768, 1080] {
      if width < 568 and height < 454 { continue }
      tab.resize(width, height)
      wait(40ms)
      expect messages_in(tab).first() == at_rest
      if width >= 1024 and height >= 664 { expect messages_in(tab).size == 2 }
      expect_all_seen(tab, ".toast, .day, .advice, .panel")
      expect not tab.overflows_horizontally(css(".toasts"))

      fields_and_pools = box_between(tab, world, vec2(-200, -11), vec2(200, 9))
      gliders = glider_places.map(((low, high)) => box_between(tab, world, low, high))
      play = gliders + [fields_and_pools, clouds_in(tab, world)]
      for message in tab.bounding_boxes(css(".toast")) {
        expect not play.any(part => part.overlaps(message))
      }
    }
  }
}
