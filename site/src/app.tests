import json
import test_tabs { BrowserTab, TestColor, becomes_true, css, open_blank_tab, open_tab, wait }
import ./draw/birds { Flock }
import ./layout { expect_all_seen, is_within }
import ./records { Records }
import ./report { Report }
import ./rules/grid
import ./rules/heat
import ./sim/weather { Weather }
import ./sim/world { World }
import ./testing/playing { play_tick, run_for }

with test_tabs

// A tab, and a world that's kept in step with the one in it, to say where things should be.
data Visit { tab: BrowserTab, twin: World, flock: Flock }

// The window is 100 cells wide, at ten pixels to a cell.
fn open_country(country: Int, frames_a_second: Int = 10) -> BrowserTab {
  open_at("/?country={country}", frames_a_second: frames_a_second)
}

fn open_at(address: Str, frames_a_second: Int = 10) -> BrowserTab {
  tab = open_blank_tab()
  tab.add_gpu()
  tab.resize(1000, 740)
  tab.set_frame_rate(frames_a_second)
  tab.visit(address)
  tab
}

// Country 11 begins with every cover.
fn Visit.new(country: Int = 11) -> Visit {
  twin = World(country)
  var visit = Visit { tab: open_country(country), twin, flock: Flock(twin) }
  wait(100ms)
  visit.pass(1)
  visit
}

// Only the last moment is drawn, since the tab's GPU is slow.
fn Visit.pass(edit self, seconds: Int) {
  @tab.set_gpu_drawing(false)
  wait(1s * seconds - 100ms)
  @tab.set_gpu_drawing(true)
  wait(100ms)
  for _ in 0..seconds * 60 {
    @twin.step()
    @flock.step(@twin, 1.0 / 60.0)
  }
}

fn Visit.figures(self) -> List<Text> { @tab.texts(css(".figures dd")) }

fn Visit.heat_figures(self) -> List<Int> {
  @tab.texts(css(".heat dd")).filter_map(text => text.replace(",", "").to_int())
}

test "the panel gives the time, height and distance, and an account of heat that adds up" {
  set_time_limit(10m)
  var visit = Visit()
  visit.pass(4)
  expect visit.figures() == ["8:10", "140 m", "67 m"] and visit.tab.is_visible("Gliding")

  heat = visit.heat_figures()
  expect heat.size == 5 and heat[0] == heat[1..].sum() and heat.all(amount => amount > 0)
  expect (heat[3] - visit.twin.heat.account().air / 10_000).abs() < 10
}

test "the day runs at the same pace on any screen" {
  set_time_limit(10m)
  tab = open_country(11, frames_a_second: each(30, 60, 144))
  tab.set_gpu_drawing(false)
  wait(5100ms)
  expect tab.texts(css(".figures dd")) == ["8:10", "140 m", "67 m"]
}

test "each figure in the account of heat is what the world has in the place that it's named for" {
  set_time_limit(10m)
  var visit = Visit()
  visit.pass(4)
  expect visit.tab.texts(css(".heat dt")) == ["Sun's heat", "Soil", "Pools", "Air", "Sky"]
  shown = visit.heat_figures()

  // The figures lag by a few ticks, so this finds the moment that they were taken at.
  var then = World(11)
  while then.heat.from_sun / 10_000 < shown[0] and then.ticks < visit.twin.ticks + 12 {
    then.step()
  }

  expect (then.ticks - visit.twin.ticks).abs() < 24

  var soil = 0, pools = 0, air = 0
  for plot in 0..grid.plot_count {
    soil += then.heat.held(heat.soil(plot))
    pools += then.heat.held(heat.pool(plot))
  }

  for cell in 0..grid.cell_count { air += then.heat.held(heat.air(cell)) }
  for k, held in [then.heat.from_sun, soil, pools, air, then.heat.to_sky] {
    expect (shown[k] * 10_000 - held).abs() < 10_000
  }
}

// Whether the panel shows what this country would at some moment so far, if nobody had touched it.
fn Visit.reads_as_untouched(self) -> Bool {
  shown = @heat_figures()
  var then = World(11)
  while then.heat.account().in_degrees().sun < shown[0] or then.ticks % 12 != 0 { then.step() }
  due = Report.of(then)
  shown == [due.heat.sun, due.heat.soil, due.heat.pools, due.heat.air, due.heat.sky]
    and @figures() == [due.clock, "{due.meters_up} m", "{due.meters_flown} m"]
}

// The aim begins on the first plume's field, where a tap does nothing while that's rising.
fn Visit.aim_past_first_plume(self) {
  for _ in 0..6 { @tab.press("right") }
}

test "a tap that was made while paused doesn't land in the next morning's country" {
  set_time_limit(10m)
  var visit = Visit()
  visit.aim_past_first_plume()
  visit.tab.click("Pause")
  visit.tab.press("down")
  visit.tab.click("New morning")
  visit.pass(1)

  // The advice moves on at the first nudge.
  expect visit.tab.has_text(css(".advice"), "Tap a golden pool")
}

test "a landing is announced, with a way to try again, and the best flight is kept" {
  set_time_limit(10m)
  visit = Visit()
  visit.tab.set_gpu_drawing(false)
  expect becomes_true(2m, () => visit.tab.is_visible("Landed"))
  expect visit.tab.has_text(css(".toast"), "Down in ") and visit.figures()[1] == "0 m"
  flown = visit.figures()[2]
  visit.tab.click(css(".toast button", text: "Try again"))
  expect visit.figures() == ["7:50", "160 m", "0 m"]
  visit.tab.reload()
  expect becomes_true(1s, () => visit.tab.is_visible("Flown (best {flown})"))
}

test "a new morning clears the message about a landing" {
  set_time_limit(10m)
  visit = Visit()
  visit.tab.set_gpu_drawing(false)
  expect becomes_true(2m, () => visit.tab.is_visible("Landed"))
  expect visit.tab.is_visible("Down in the wheat at 10:40, after 709 m.")
  visit.tab.click("New morning")
  expect visit.tab.count(css(".toast")) == 0
}

test "a new morning clears the message at dusk" {
  set_time_limit(15m)
  tab = open_country(11)
  tab.set_gpu_drawing(false)
  tab.click("Watch")
  wait(242s)
  expect tab.has_text(css(".toast"), "Dusk, and still aloft!")
  expect tab.texts(css(".toast button")) == ["×"]
  tab.press("n")
  expect tab.count(css(".toast")) == 0
}

// A test's random numbers are the same on every run, and this is its first country.
const first_drawn = 888_721

test "a new morning begins even when it draws the same country" {
  set_time_limit(10m)
  tab = open_country(first_drawn)
  tab.set_gpu_drawing(false)
  wait(100ms)
  at_morning = tab.texts(css(".panel dd"))
  wait(3s)
  expect tab.texts(css(".panel dd")) != at_morning

  // Another country would have another account of heat.
  tab.click("New morning")
  expect tab.texts(css(".panel dd")) == at_morning
}

test "a shorter flight doesn't take the place of the best" {
  set_time_limit(10m)
  visit = Visit()
  visit.tab.set_gpu_drawing(false)
  visit.tab.store(:local, "best_meters", "5000")
  expect becomes_true(2m, () => visit.tab.is_visible("Landed"))
  expect visit.tab.texts(css(".flown dt")) == ["Flown (best 5.00 km)"]
}

test "a flight that's left for a new morning still sets a record" {
  set_time_limit(10m)
  var visit = Visit()
  visit.pass(4)
  expect visit.figures()[2] == "67 m"
  visit.tab.click("New morning")
  expect visit.tab.texts(css(".flown dt")) == ["Flown (best 67 m)"]
}

// A figure such as "67 m", of a flight that's shorter than a kilometer.
fn meters_in(figure: Str) -> Int {
  figure.strip_suffix(" m")?.to_int() else panic("that isn't in meters")
}

fn Visit.saved_meters(self) -> Int {
  text = @tab.stored(:local, "records") else return 0
  (json.try_decode<Records>(text) else panic("the records can't be read")).fair.meters
}

// A page can be closed at any moment, without being told. This flight makes circles, in which the
// distance falls back.
test "at every frame, the browser has already kept the farthest distance that the panel has shown" {
  set_time_limit(10m)
  visit = Visit()
  visit.tab.set_gpu_drawing(false)
  var farthest = 0, has_fallen_back = false
  for _ in 0..160 {
    wait(100ms)
    shown = meters_in(visit.figures()[2])
    if shown < farthest { has_fallen_back = true }
    farthest = max(farthest, shown)
    expect visit.saved_meters() == farthest
  }

  expect has_fallen_back
}

test "with Watch on, the helper keeps the glider up where it would have landed" {
  set_time_limit(10m)
  var visit = Visit()
  visit.tab.click("Watch")
  visit.tab.set_gpu_drawing(false)
  while visit.twin.flight.landed_at is none {
    run_for(edit visit.twin, 1)
    wait(1s)
  }

  wait(2s)
  expect visit.figures()[1] != "0 m" and visit.tab.count(css(".toast")) == 0

  // A flight that had help sets no record, even if the helper has left by the time that it lands.
  visit.tab.click("Watch")
  expect becomes_true(4m, () => visit.tab.is_visible("Landed"))
  expect visit.tab.texts(css(".flown dt")) == ["Flown"]
}

test "a flight that only had help before its throw sets no record" {
  set_time_limit(10m)

  // In this country the helper has something to do at once.
  tab = open_country(3)
  tab.set_gpu_drawing(false)
  tab.click("Watch")
  wait(600ms)
  expect tab.is_visible("Ready")
  tab.click("Watch")
  wait(3s)
  expect tab.is_visible("Gliding") and tab.texts(css(".flown dt")) == ["Flown"]
}

test "a key that's held through a new morning does nothing in it" {
  set_time_limit(10m)
  visit = Visit()
  visit.tab.set_gpu_drawing(false)
  visit.aim_past_first_plume()
  visit.tab.key_down("down")
  visit.tab.click("New morning")
  visit.aim_past_first_plume()
  visit.tab.key_repeat("down")
  wait(1s)

  // The advice moves on at the first nudge.
  expect visit.tab.has_text(css(".advice"), "Tap a golden pool")
}

fn day_of(tab: BrowserTab) -> (List<Text>, Text) { (tab.texts(css(".day")), tab.address()) }

test "the page and its address name the day, and a missing or unknown weather is fair" {
  (query, label, name) = each(
    ("", "Fair", "fair"),
    ("&weather=snow", "Fair", "fair"),
    ("&weather=cloudy", "Cloudy", "cloudy"),
    ("&weather=hazy", "Hazy", "hazy"),
  )

  // This browser has no GPU.
  tab = open_tab("/?country=11{query}")
  expect day_of(tab) == (["Country 11 · {label}"], "/?country=11&weather={name}")
}

test "a country that's drawn by chance is named in the address too" {
  tab = open_tab("/?weather=hazy")
  [_, country, ..] = tab.texts(css(".day"))[0].words().list() else panic("there's no number")
  expect country.to_int() is not none
  expect day_of(tab) == (["Country {country} · Hazy"], "/?country={country}&weather=hazy")
}

// The panel's figures a moment after the throw, which differ for each country and weather.
fn early_figures(tab: BrowserTab) -> List<Text> {
  wait(1500ms)
  tab.texts(css(".panel dd"))
}

test "a new morning keeps the weather, and a reload or another try opens that same day" {
  set_time_limit(10m)
  tab = open_at("/?country=11&weather=hazy")
  tab.set_gpu_drawing(false)
  first_day = early_figures(tab)
  tab.click("New morning")
  named = (["Country {first_drawn} · Hazy"], "/?country={first_drawn}&weather=hazy")
  second_day = early_figures(tab)
  expect day_of(tab) == named and second_day != first_day

  tab.click("Pause")
  tab.click("Try again")
  expect early_figures(tab) == second_day and day_of(tab) == named
  tab.reload()
  tab.set_gpu_drawing(false)
  expect early_figures(tab) == second_day and day_of(tab) == named
}

test "the same presses give the same day, wherever the keys aimed on the last try" {
  set_time_limit(10m)
  tab = open_country(11)
  tab.set_gpu_drawing(false)
  var tries = List<List<Text>>()
  for _ in 0..2 {
    wait(500ms)
    for _ in 0..3 { tab.press("left") }
    tab.press("down")
    tries.push(early_figures(tab))
    tab.press("r")
  }

  wait(500ms)
  expect tries[0] == tries[1] and tries[0] != early_figures(tab)
}

test "the choice holds the flight still, closing it changes nothing, and choosing begins a morning" {
  set_time_limit(10m)
  visit = Visit()
  tab = visit.tab
  tab.set_gpu_drawing(false)
  tab.click("Weather")
  expect tab.texts(css(".weather strong")) == ["Fair", "Cloudy", "Hazy"]
  expect tab.has_text(css(".weather-hazy"), "fly low") and tab.is_focused("Fair")
  before = visit.figures()
  wait(20s)
  tab.press("down")
  tab.click("Close")
  expect visit.figures() == before and tab.count(css("dialog")) == 0
  wait(3s)
  expect visit.figures() == ["8:00", "145 m", "50 m"] and visit.reads_as_untouched()

  tab.press("p")
  tab.press("w")
  tab.click("Hazy")
  expect day_of(tab) == (["Country 11 · Hazy"], "/?country=11&weather=hazy")
  expect visit.figures() == ["7:50", "160 m", "0 m"] and tab.count(css("dialog")) == 0

  // The air is still above the lid, so 3 s of flight lose 15 m.
  wait(4100ms)
  expect visit.figures() == ["8:00", "145 m", "51 m"]

  tab.press("w")
  tab.click("Hazy")
  expect visit.figures() == ["7:50", "160 m", "0 m"]
}

test "no change of day adds to the browser's history" {
  set_time_limit(10m)
  tab = open_at("/?country=5&weather=cloudy")
  tab.set_gpu_drawing(false)
  tab.visit("/?country=11")
  tab.set_gpu_drawing(false)
  tab.press("w")
  tab.click("Hazy")
  tab.press("n")
  tab.press("r")
  tab.back()
  expect day_of(tab) == (["Country 5 · Cloudy"], "/?country=5&weather=cloudy")
}

const landing_in_11 = "Down in the wheat at 10:40, after 709 m."

fn lands_with(tab: BrowserTab, words: Str) -> Bool {
  becomes_true(2m, () => tab.is_visible("Landed")) and tab.is_visible(words)
}

test "a glider that's left alone lands with the same words, whatever was played before it" {
  set_time_limit(15m)
  tab = open_at("/?country=11&weather=snow")
  tab.set_gpu_drawing(false)
  expect lands_with(tab, landing_in_11)
  tab.click(css(".toast button", text: "Try again"))
  expect tab.count(css(".toast")) == 0 and lands_with(tab, landing_in_11)

  tab.click("Weather")
  tab.click("Hazy")
  expect tab.count(css(".toast")) == 0
  for second in 0..10 {
    tab.finger_down(css("canvas"), 100.0 + F64(second) * 80.0, 620.0)
    tab.finger_up()
    tab.finger_down(css("canvas"), 700.0, 60.0)
    wait(500ms)
    tab.finger_move(css("canvas"), 400.0, 60.0)
    wait(500ms)
    if second < 9 { tab.finger_up() }
  }

  tab.press("w")
  tab.click("Fair")
  tab.finger_move(css("canvas"), 560.0, 60.0)
  expect lands_with(tab, landing_in_11)
}

test "a finger on a cloud that only a cloudy day has does nothing in the next weather" {
  set_time_limit(10m)
  visit = Visit()
  visit.tab.set_gpu_drawing(false)
  visit.tab.press("w")
  visit.tab.click("Cloudy")

  // The window's left edge shows the last clouds of the ring.
  visit.tab.finger_down(css("canvas"), 20.0, 100.0)
  wait(500ms)
  visit.tab.press("w")
  visit.tab.click("Fair")
  wait(2s)
  expect visit.figures()[2] != "0 m" and visit.reads_as_untouched()
}

// The helper plays on the page and in its twin, from half a second after they open.
fn Visit.watched(country: Int, weather: Weather) -> Visit {
  twin = World(country, weather: weather)
  tab = open_at("/?country={country}&weather={weather.name}")
  var visit = Visit { tab, twin, flock: Flock(twin) }
  tab.set_gpu_drawing(false)
  wait(500ms)
  for _ in 0..30 { visit.twin.step() }
  tab.click("Watch")
  visit
}

// What the choice says of fair, cloudy and hazy days, with a star after any that has one.
fn records_in(tab: BrowserTab) -> List<Text> {
  tab.click("Weather")
  shown = Weather.all.map(
    weather => tab.texts(css(".weather-{weather.name} :is(.record, .star)")).join(" ")
  )
  tab.click("Close")
  shown
}

const not_flown = "Not flown yet"

test "a flight's time and distance are shown for its own weather, and for no other" {
  set_time_limit(10m)
  tab = open_country(11)
  tab.set_gpu_drawing(false)
  expect lands_with(tab, landing_in_11)
  fair = "Longest 55 s · Farthest 709 m"
  expect records_in(tab) == [fair, not_flown, not_flown]

  tab.press("w")
  tab.click("Hazy")
  expect tab.texts(css(".flown dt")) == ["Flown"]
  wait(4100ms)
  expect tab.texts(css(".flown dt")) == ["Flown (best 51 m)"]
  expect records_in(tab) == [fair, not_flown, "Longest 3 s · Farthest 51 m"]
}

test "an unaided win earns a star, which outlasts a reload and a shorter flight" {
  set_time_limit(20m)
  tab = open_country(69)
  tab.set_gpu_drawing(false)
  wait(243s)
  expect tab.has_text(css("body"), "Dusk, and still aloft!") and tab.is_visible("Landed")
  won: List<Text> = ["Longest 4 min 0 s · Farthest 2.80 km ★", not_flown, not_flown]
  expect records_in(tab) == won

  tab.reload()
  tab.set_gpu_drawing(false)
  wait(5s)
  tab.press("r")
  expect records_in(tab) == won
}

test "the helper's win earns nothing, and the next try counts once Watch is off" {
  set_time_limit(20m)
  tab = Visit.watched(102, :fair).tab
  wait(242s)
  expect tab.has_text(css("body"), "Dusk, and still aloft!")
  expect records_in(tab) == [not_flown, not_flown, not_flown]

  tab.click("Watch")
  wait(500ms)
  tab.press("r")
  expect becomes_true(2m, () => tab.is_visible("Landed"))
  expect records_in(tab) == ["Longest 48 s · Farthest 646 m", not_flown, not_flown]
}

test "a distance from before there were weathers is fair's alone" {
  set_time_limit(10m)
  tab = open_at("/?country=11&weather=hazy")
  tab.store(:local, "best_meters", "900")
  tab.reload()
  tab.set_gpu_drawing(false)
  wait(500ms)
  expect tab.texts(css(".flown dt")) == ["Flown"]
  expect records_in(tab) == ["Farthest 900 m", not_flown, not_flown]

  tab.press("w")
  tab.click("Fair")
  wait(3100ms)
  expect tab.texts(css(".flown dt")) == ["Flown (best 900 m)"]
  expect records_in(tab)[0] == "Longest 2 s · Farthest 900 m"
}

test "two tabs that fly at once each keep their own weather's records" {
  set_time_limit(10m)
  (fair, hazy) = (open_country(11), open_at("/?country=11&weather=hazy"))
  for tab in [fair, hazy] { tab.set_gpu_drawing(false) }
  wait(4100ms)
  expect records_in(fair)
    == ["Longest 3 s · Farthest 50 m", not_flown, "Longest 3 s · Farthest 51 m"]
}

test "on a phone, the day's name, the advice, a message, the buttons and the choice all fit" {
  set_time_limit(10m)
  tab = open_blank_tab()
  tab.add_gpu()
  tab.resize(390, 740)
  tab.set_frame_rate(10)
  tab.visit("/?country=11")
  tab.store(:local, "best_meters", "900")
  tab.set_gpu_drawing(false)
  expect lands_with(tab, landing_in_11) and tab.is_visible("Flown (best 900 m)")
  wait(500ms)
  parts = ".day, .advice, .toast, .figures, .controls button, .choice"
  expect tab.bounding_boxes(css(parts)).size == 9 and not tab.is_visible(css(".advice"))
  expect_all_seen(tab, parts)

  // The advice has its place back once the message's time is up.
  tab.click("Weather")
  wait(10s)
  expect tab.bounding_boxes(css(parts)).size == 10 and tab.is_visible(css(".advice"))
  expect_all_seen(tab, parts)
  for box in tab.bounding_boxes(css(".choice header button, .weather, .weather small")) {
    expect is_within(box, tab.bounding_box(css(".choice")))
  }
}

test "the help tells of the evening's mist and its full plumes" {
  tab = open_tab("/")
  tab.press("?")
  for words in ["from 17:00 until dusk", "warm mist", "a full plume", "no mist has little or no"] {
    expect tab.has_text(css("dialog"), words)
  }
}

test "the help tells of the weathers, trying again and the records" {
  tab = open_tab("/")
  tab.press("?")
  for words in ["Cloudy", "lid at 120 m", "Try again", "longest flight", "Choose the weather"] {
    expect tab.has_text(css("dialog"), words)
  }
}
