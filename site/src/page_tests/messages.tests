// The messages about a landing and about dusk: when they come and go, and what they mustn't cover.
import page { Rect }
import random
import shading { Vec2, vec2 }
import test_tabs { BoundingBox, BrowserTab, becomes_true, css, wait }
import ../draw/view { View }
import ../layout { stage_of }
import ../sim/day
import ../sim/weather { Weather }
import ../sim/world { World }
import ../testing/boxes { expect_all_seen }
import ../testing/visit { Pointer, Visit, Window, landing_in_11, lands_with }

with test_tabs

test "a landing is announced, with a way to try again, and the best flight is kept" {
  set_time_limit(10m)
  visit = Visit()
  expect becomes_true(2m, () => visit.tab.is_visible("Landed"))
  expect visit.tab.has_text(css(".toast"), "Down in ") and visit.figures()[1] == "0 m"
  flown = visit.figures()[2]
  visit.tab.click(css(".toast button", text: "Try again"))
  expect visit.figures() == ["7:50", "160 m", "0 m"]
  visit.tab.reload()
  expect becomes_true(1s, () => visit.tab.is_visible("Flown (best {flown})"))
}

test "closing a landing's message brings the advice back, and begins no new morning" {
  set_time_limit(10m)
  visit = Visit(after: 0s)
  expect lands_with(visit.tab, landing_in_11) and not visit.tab.is_visible(css(".advice"))
  visit.tab.click(css(".toast button", text: "×"))
  wait(200ms)
  expect visit.tab.count(css(".toast")) == 0 and visit.tab.is_visible(css(".advice"))
  expect visit.figures() == ["10:40", "0 m", "709 m"]
  expect becomes_true(6s, () => visit.tab.is_visible("Ready")) and visit.figures()[0] == "11:00"
}

test "a new morning clears the message about a landing" {
  set_time_limit(10m)
  visit = Visit()
  expect becomes_true(2m, () => visit.tab.is_visible("Landed"))
  expect visit.tab.is_visible(landing_in_11)
  visit.tab.click("New morning")
  expect visit.tab.count(css(".toast")) == 0
}

test "a new morning clears the message at dusk" {
  set_time_limit(60m)
  tab = Visit(after: 0s).tab
  tab.click("Watch")
  wait(242s)
  expect tab.has_text(css(".toast"), "Dusk, and still aloft!")
  expect tab.texts(css(".toast button")) == ["×"]
  tab.press("n")
  expect tab.count(css(".toast")) == 0
}

const at_rest = "At rest at last in a plowed field at 20:00, after 2.80 km."

// Left alone, country 69's glider wins and then lands at once, so two messages are up.
fn wait_for_both_messages(tab: BrowserTab) {
  wait(240s)
  expect becomes_true(5s, () => tab.is_visible("Landed"))
}

fn messages_in(tab: BrowserTab) -> List<Text> { tab.texts(css(".toast > span")) }

test "no message shows while the help or the choice is open, and its time runs on meanwhile" {
  set_time_limit(80m)
  tab = Visit(country: 69, window: Window { pointer: :finger }, after: 0s).tab
  wait_for_both_messages(tab)
  for (width, height) in [(1000, 740), (375, 553)] {
    tab.resize(width, height)
    for key in ["w", "?"] {
      tab.press(key)
      expect tab.is_visible(css("dialog")) and messages_in(tab).is_empty()
      wait(1s)
      tab.press("escape")
      expect messages_in(tab).first() == at_rest
      expect tab.is_visible(css(".toast button", text: "Try again"))
    }
  }

  tab.press("w")
  wait(9s)
  tab.press("escape")
  expect messages_in(tab).is_empty() and tab.is_visible(css(".advice"))
}

fn rect_of(tab: BrowserTab, selector: Str) -> Rect {
  box = tab.bounding_box(css(selector))
  Rect { x: box.x, y: box.y, width: box.width, height: box.height }
}

// The box that this part of the picture has in the window. Its corners are in cells, and x is
// counted from the focus.
fn box_between(tab: BrowserTab, world: World, low: Vec2, high: Vec2) -> BoundingBox {
  canvas = rect_of(tab, "canvas")
  stage = stage_of(rect_of(tab, ".stage"), canvas)
  view = View.of(world, F32(canvas.width), F32(canvas.height), stage: stage)
  corner = (vec2(F32(world.focus) + low.x, high.y) - view.corner) / view.pixel
  size = (high - low) / view.pixel
  BoundingBox {
    x: canvas.x + F64(corner.x),
    y: canvas.height - F64(corner.y),
    width: F64(size.x),
    height: F64(size.y),
  }
}

fn clouds_in(tab: BrowserTab, world: World) -> BoundingBox {
  box_between(tab, world, vec2(-200, 48.4), vec2(200, 56.9))
}

test "on a phone held sideways, the glider is in sight for as long as the message at dusk is up" {
  set_time_limit(80m)
  window = Window { width: 844, height: 340, pointer: :finger }
  var visit = Visit(country: 6, window: window, after: 0s), seconds_up = 0
  tab = visit.tab
  wait(200ms)
  visit.turn_watch_on()
  tab.click("Try again")
  visit.pass(240s)
  for _ in 0..14 {
    visit.pass(1s)
    if tab.count(css(".toast")) == 0 { continue }
    seconds_up += 1
    twin = visit.twin
    at = vec2(F32(twin.flight.x() - twin.focus), F32(twin.flight.height()))
    glider = box_between(tab, twin, at - vec2(3, 3), at + vec2(3, 3))
    expect tab.has_text(css(".toast"), "Dusk, and still aloft!")
    expect not tab.bounding_box(css(".toast")).overlaps(glider)
  }

  expect seconds_up == 12
}

test "on an upright phone, a landing's message leaves the clouds in sight, and its button works" {
  set_time_limit(10m)
  visit = Visit(window: Window { width: 390, height: 664, pointer: :finger }, after: 0s)
  tab = visit.tab
  expect becomes_true(2m, () => tab.is_visible(landing_in_11))
  wait(500ms)
  expect not tab.bounding_box(css(".toast")).overlaps(clouds_in(tab, visit.twin))
  tab.tap(css(".toast button", text: "Try again"))
  expect visit.figures() == ["7:50", "160 m", "0 m"]
}

// Wherever a glider's paper can be, by two corners. One flies at any height near the focus, and a
// new one comes in from the right at its balloon's height.
const glider_places: List<(Vec2, Vec2)> = [
  (vec2(-13, -3), vec2(13, 51)), (vec2(-13, 29), vec2(200, 35)),
]

test "however it's played, a glider keeps to the places that the messages leave clear" {
  set_time_limit(60m)
  var world = World(3, weather: each(Weather.all)), dice = random.new(3)
  while world.ticks < day.ticks_per_day {
    is_tapping = world.ticks % 30 == 0
    world.touch(if is_tapping { [:nudge(world.focus - 15.0 + dice.float() * 70.0)] } else { [] })
    world.step()
    (x, y) = (F32(world.flight.x() - world.focus), F32(world.flight.height()))
    expect glider_places.any(
      ((low, high)) => low.x + 3 <= x <= high.x - 3 and low.y + 3 <= y <= high.y - 3
    )
  }

  expect world.fallen is not none
}

test "in any window the newer message shows, and none covers the play or the panel" {
  set_time_limit(80m)
  window = Window { width: 568, height: 320, pointer: each(Pointer.all) }
  visit = Visit(country: 69, window: window, after: 0s)
  (tab, world) = (visit.tab, visit.twin)
  wait_for_both_messages(tab)

  // Once a key has been used, a message makes room to name one.
  tab.press("p")
  tab.set_frame_rate(60)
  wait(200ms)
  for width in [320, 360, 390, 454, 567, 568, 667, 768, 844, 1024, 1280, 1920] {
    for height in [320, 340, 454, 553, 664, 757, 768, 1080] {
      if width < 568 and height < 454 { continue }
      tab.resize(width, height)
      wait(40ms)
      expect messages_in(tab).first() == at_rest
      if width >= 1024 and height >= 664 { expect messages_in(tab).size == 2 }
      expect_all_seen(tab, ".toast, .day, .advice, .panel")
      expect not tab.overflows_horizontally(css(".toasts"))

      fields_and_pools = box_between(tab, world, vec2(-200, -11), vec2(200, 9))
      gliders = glider_places.map(((low, high)) => box_between(tab, world, low, high))
      play = gliders + [fields_and_pools, clouds_in(tab, world)]
      for message in tab.bounding_boxes(css(".toast")) {
        expect not play.any(part => part.overlaps(message))
      }
    }
  }
}
