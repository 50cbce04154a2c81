import json
import test_tabs { BrowserTab, TestColor, becomes_true, css, open_blank_tab, open_tab, wait }
import ./draw/birds { Flock }
import ./layout { expect_all_seen, is_within }
import ./records { Records }
import ./sim/weather { Weather }
import ./sim/world { World }
import ./testing/playing { play_tick, run_for }

with test_tabs

// A tab, and a world that's kept in step with the one in it, to say where things should be.
data Visit { tab: BrowserTab, twin: World, flock: Flock }

// The window is 100 cells wide, at ten pixels to a cell.
fn open_country(country: Int, frames_a_second: Int = 10) -> BrowserTab {
  open_at("/?country={country}", frames_a_second: frames_a_second)
}

fn open_at(address: Str, frames_a_second: Int = 10) -> BrowserTab {
  tab = open_blank_tab()
  tab.add_gpu()
  tab.resize(1000, 740)
  tab.set_frame_rate(frames_a_second)
  tab.visit(address)
  tab
}

// Country 11 begins with every cover.
fn Visit.new(country: Int = 11) -> Visit {
  twin = World(country)
  var visit = Visit { tab: open_country(country), twin, flock: Flock(twin) }
  wait(100ms)
  visit.pass(1)
  visit
}

// Only the last moment is drawn, since the tab's GPU is slow.
fn Visit.pass(edit self, seconds: Int) {
  @tab.set_gpu_drawing(false)
  wait(1s * seconds - 100ms)
  @tab.set_gpu_drawing(true)
  wait(100ms)
  for _ in 0..seconds * 60 {
    @twin.step()
    @flock.step(@twin, 1.0 / 60.0)
  }
}

fn Visit.figures(self) -> List<Text> { @tab.texts(css(".figures dd")) }

test "a landing is announced, with a way to try again, and the best flight is kept" {
  set_time_limit(10m)
  visit = Visit()
  visit.tab.set_gpu_drawing(false)
  expect becomes_true(2m, () => visit.tab.is_visible("Landed"))
  expect visit.tab.has_text(css(".toast"), "Down in ") and visit.figures()[1] == "0 m"
  flown = visit.figures()[2]
  visit.tab.click(css(".toast button", text: "Try again"))
  expect visit.figures() == ["7:50", "160 m", "0 m"]
  visit.tab.reload()
  expect becomes_true(1s, () => visit.tab.is_visible("Flown (best {flown})"))
}

test "a new morning clears the message about a landing" {
  set_time_limit(10m)
  visit = Visit()
  visit.tab.set_gpu_drawing(false)
  expect becomes_true(2m, () => visit.tab.is_visible("Landed"))
  expect visit.tab.is_visible("Down in the wheat at 10:40, after 709 m.")
  visit.tab.click("New morning")
  expect visit.tab.count(css(".toast")) == 0
}

test "a new morning clears the message at dusk" {
  set_time_limit(15m)
  tab = open_country(11)
  tab.set_gpu_drawing(false)
  tab.click("Watch")
  wait(242s)
  expect tab.has_text(css(".toast"), "Dusk, and still aloft!")
  expect tab.texts(css(".toast button")) == ["×"]
  tab.press("n")
  expect tab.count(css(".toast")) == 0
}

test "a shorter flight doesn't take the place of the best" {
  set_time_limit(10m)
  visit = Visit()
  visit.tab.set_gpu_drawing(false)
  visit.tab.store(:local, "best_meters", "5000")
  expect becomes_true(2m, () => visit.tab.is_visible("Landed"))
  expect visit.tab.texts(css(".flown dt")) == ["Flown (best 5.00 km)"]
}

test "a flight that's left for a new morning still sets a record" {
  set_time_limit(10m)
  var visit = Visit()
  visit.pass(4)
  expect visit.figures()[2] == "67 m"
  visit.tab.click("New morning")
  expect visit.tab.texts(css(".flown dt")) == ["Flown (best 67 m)"]
}

// A figure such as "67 m", of a flight that's shorter than a kilometer.
fn meters_in(figure: Str) -> Int {
  figure.strip_suffix(" m")?.to_int() else panic("that isn't in meters")
}

fn Visit.saved_meters(self) -> Int {
  text = @tab.stored(:local, "records") else return 0
  (json.try_decode<Records>(text) else panic("the records can't be read")).fair.meters
}

// A page can be closed at any moment, without being told. This flight makes circles, in which the
// distance falls back.
test "at every frame, the browser has already kept the farthest distance that the panel has shown" {
  set_time_limit(10m)
  visit = Visit()
  visit.tab.set_gpu_drawing(false)
  var farthest = 0, has_fallen_back = false
  for _ in 0..160 {
    wait(100ms)
    shown = meters_in(visit.figures()[2])
    if shown < farthest { has_fallen_back = true }
    farthest = max(farthest, shown)
    expect visit.saved_meters() == farthest
  }

  expect has_fallen_back
}

test "with Watch on, the helper keeps the glider up where it would have landed" {
  set_time_limit(10m)
  var visit = Visit()
  visit.tab.click("Watch")
  visit.tab.set_gpu_drawing(false)
  while visit.twin.flight.landed_at is none {
    run_for(edit visit.twin, 1)
    wait(1s)
  }

  wait(2s)
  expect visit.figures()[1] != "0 m" and visit.tab.count(css(".toast")) == 0

  // A flight that had help sets no record, even if the helper has left by the time that it lands.
  visit.tab.click("Watch")
  expect becomes_true(4m, () => visit.tab.is_visible("Landed"))
  expect visit.tab.texts(css(".flown dt")) == ["Flown"]
}

test "a flight that only had help before its throw sets no record" {
  set_time_limit(10m)

  // In this country the helper has something to do at once.
  tab = open_country(3)
  tab.set_gpu_drawing(false)
  tab.click("Watch")
  wait(600ms)
  expect tab.is_visible("Ready")
  tab.click("Watch")
  wait(3s)
  expect tab.is_visible("Gliding") and tab.texts(css(".flown dt")) == ["Flown"]
}

const landing_in_11 = "Down in the wheat at 10:40, after 709 m."

fn lands_with(tab: BrowserTab, words: Str) -> Bool {
  becomes_true(2m, () => tab.is_visible("Landed")) and tab.is_visible(words)
}

// The helper plays on the page and in its twin, from half a second after they open.
fn Visit.watched(country: Int, weather: Weather) -> Visit {
  twin = World(country, weather: weather)
  tab = open_at("/?country={country}&weather={weather.name}")
  var visit = Visit { tab, twin, flock: Flock(twin) }
  tab.set_gpu_drawing(false)
  wait(500ms)
  for _ in 0..30 { visit.twin.step() }
  tab.click("Watch")
  visit
}

// What the choice says of fair, cloudy and hazy days, with a star after any that has one.
fn records_in(tab: BrowserTab) -> List<Text> {
  tab.click("Weather")
  shown = Weather.all.map(
    weather => tab.texts(css(".weather-{weather.name} :is(.record, .star)")).join(" ")
  )
  tab.click("Close")
  shown
}

const not_flown = "Not flown yet"

test "a flight's time and distance are shown for its own weather, and for no other" {
  set_time_limit(10m)
  tab = open_country(11)
  tab.set_gpu_drawing(false)
  expect lands_with(tab, landing_in_11)
  fair = "Longest 55 s · Farthest 709 m"
  expect records_in(tab) == [fair, not_flown, not_flown]

  tab.press("w")
  tab.click("Hazy")
  expect tab.texts(css(".flown dt")) == ["Flown"]
  wait(4100ms)
  expect tab.texts(css(".flown dt")) == ["Flown (best 51 m)"]
  expect records_in(tab) == [fair, not_flown, "Longest 3 s · Farthest 51 m"]
}

test "an unaided win earns a star, which outlasts a reload and a shorter flight" {
  set_time_limit(20m)
  tab = open_country(69)
  tab.set_gpu_drawing(false)
  wait(243s)
  expect tab.has_text(css("body"), "Dusk, and still aloft!") and tab.is_visible("Landed")
  won: List<Text> = ["Longest 4 min 0 s · Farthest 2.80 km ★", not_flown, not_flown]
  expect records_in(tab) == won

  tab.reload()
  tab.set_gpu_drawing(false)
  wait(5s)
  tab.press("r")
  expect records_in(tab) == won
}

test "the helper's win earns nothing, and the next try counts once Watch is off" {
  set_time_limit(20m)
  tab = Visit.watched(102, :fair).tab
  wait(242s)
  expect tab.has_text(css("body"), "Dusk, and still aloft!")
  expect records_in(tab) == [not_flown, not_flown, not_flown]

  tab.click("Watch")
  wait(500ms)
  tab.press("r")
  expect becomes_true(2m, () => tab.is_visible("Landed"))
  expect records_in(tab) == ["Longest 48 s · Farthest 646 m", not_flown, not_flown]
}

test "a distance from before there were weathers is fair's alone" {
  set_time_limit(10m)
  tab = open_at("/?country=11&weather=hazy")
  tab.store(:local, "best_meters", "900")
  tab.reload()
  tab.set_gpu_drawing(false)
  wait(500ms)
  expect tab.texts(css(".flown dt")) == ["Flown"]
  expect records_in(tab) == ["Farthest 900 m", not_flown, not_flown]

  tab.press("w")
  tab.click("Fair")
  wait(3100ms)
  expect tab.texts(css(".flown dt")) == ["Flown (best 900 m)"]
  expect records_in(tab)[0] == "Longest 2 s · Farthest 900 m"
}

test "two tabs that fly at once each keep their own weather's records" {
  set_time_limit(10m)
  (fair, hazy) = (open_country(11), open_at("/?country=11&weather=hazy"))
  for tab in [fair, hazy] { tab.set_gpu_drawing(false) }
  wait(4100ms)
  expect records_in(fair)
    == ["Longest 3 s · Farthest 50 m", not_flown, "Longest 3 s · Farthest 51 m"]
}

test "on a phone, the day's name, the advice, a message, the buttons and the choice all fit" {
  set_time_limit(10m)
  tab = open_blank_tab()
  tab.add_gpu()
  tab.resize(390, 740)
  tab.set_frame_rate(10)
  tab.visit("/?country=11")
  tab.store(:local, "best_meters", "900")
  tab.set_gpu_drawing(false)
  expect lands_with(tab, landing_in_11) and tab.is_visible("Flown (best 900 m)")
  wait(500ms)
  parts = ".day, .advice, .toast, .figures, .controls button, .choice"
  expect tab.bounding_boxes(css(parts)).size == 9 and not tab.is_visible(css(".advice"))
  expect_all_seen(tab, parts)

  // The advice has its place back once the message's time is up.
  tab.click("Weather")
  wait(10s)
  expect tab.bounding_boxes(css(parts)).size == 10 and tab.is_visible(css(".advice"))
  expect_all_seen(tab, parts)
  for box in tab.bounding_boxes(css(".choice header button, .weather, .weather small")) {
    expect is_within(box, tab.bounding_box(css(".choice")))
  }
}
