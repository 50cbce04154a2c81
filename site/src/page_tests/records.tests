// What a flight earns, how the page shows that, and how the browser keeps it.
import json
import test_tabs { BrowserTab, becomes_true, css, wait }
import ../records { Records }
import ../sim/weather { Weather }
import ../testing/playing { run_for }
import ../testing/visit { Visit, landing_in_11, lands_with }

with test_tabs

// What the choice says of fair, cloudy and hazy days, with a star after any that has one.
fn records_in(tab: BrowserTab) -> List<Text> {
  tab.click("Weather")
  shown = Weather.all.map(
    weather => tab.texts(css(".weather-{weather.name} :is(.record, .star)")).join(" ")
  )
  tab.click("Close")
  shown
}

const not_flown = "Not flown yet"

test "a flight's time and distance are shown for its own weather, and for no other" {
  set_time_limit(10m)
  tab = Visit(after: 0s).tab
  expect lands_with(tab, landing_in_11)
  fair = "Longest 55 s · Farthest 709 m"
  expect records_in(tab) == [fair, not_flown, not_flown]

  tab.press("w")
  tab.click("Hazy")
  expect tab.texts(css(".flown dt")) == ["Flown"]
  wait(4100ms)
  expect tab.texts(css(".flown dt")) == ["Flown (best 51 m)"]
  expect records_in(tab) == [fair, not_flown, "Longest 3 s · Farthest 51 m"]
}

test "an unaided win earns a star, which outlasts a reload and a shorter flight" {
  set_time_limit(80m)
  tab = Visit(country: 69, after: 0s).tab
  wait(243s)
  expect tab.has_text(css("body"), "Dusk, and still aloft!") and tab.is_visible("Landed")
  won: List<Text> = ["Longest 4 min 0 s · Farthest 2.80 km ★", not_flown, not_flown]
  expect records_in(tab) == won

  tab.reload()
  tab.set_gpu_drawing(false)
  wait(5s)
  tab.press("r")
  expect records_in(tab) == won
}

test "a shorter flight doesn't take the place of the best" {
  set_time_limit(10m)
  visit = Visit()
  visit.tab.store(:local, "best_meters", "5000")
  expect becomes_true(2m, () => visit.tab.is_visible("Landed"))
  expect visit.tab.texts(css(".flown dt")) == ["Flown (best 5.00 km)"]
}

test "a flight that's left for a new morning still sets a record" {
  set_time_limit(10m)
  var visit = Visit()
  visit.pass(4s)
  expect visit.figures()[2] == "67 m"
  visit.tab.click("New morning")
  expect visit.tab.texts(css(".flown dt")) == ["Flown (best 67 m)"]
}

// A figure such as "67 m", of a flight that's shorter than a kilometer.
fn meters_in(figure: Str) -> Int {
  figure.strip_suffix(" m")?.to_int() else panic("that isn't in meters")
}

fn Visit.saved_meters(self) -> Int {
  text = @tab.stored(:local, "records") else return 0
  (json.try_decode<Records>(text) else panic("the records can't be read")).fair.meters
}

// A page can be closed at any moment, without being told. This flight makes circles, in which the
// distance falls back.
test "at every frame, the browser has already kept the farthest distance that the panel has shown" {
  set_time_limit(10m)
  visit = Visit()
  var farthest = 0, has_fallen_back = false
  for _ in 0..160 {
    wait(100ms)
    shown = meters_in(visit.figures()[2])
    if shown < farthest { has_fallen_back = true }
    farthest = max(farthest, shown)
    expect visit.saved_meters() == farthest
  }

  expect has_fallen_back
}

test "a distance that's saved with no weather is fair's alone" {
  set_time_limit(10m)
  tab = Visit(weather: :hazy, after: 0s).tab
  tab.store(:local, "best_meters", "900")
  tab.reload()
  tab.set_gpu_drawing(false)
  wait(500ms)
  expect tab.texts(css(".flown dt")) == ["Flown"]
  expect records_in(tab) == ["Farthest 900 m", not_flown, not_flown]

  tab.press("w")
  tab.click("Fair")
  wait(3100ms)
  expect tab.texts(css(".flown dt")) == ["Flown (best 900 m)"]
  expect records_in(tab)[0] == "Longest 2 s · Farthest 900 m"
}

test "two tabs that fly at once each keep their own weather's records" {
  set_time_limit(10m)
  (fair, hazy) = (Visit(after: 0s).tab, Visit(weather: :hazy, after: 0s).tab)
  wait(4100ms)
  expect records_in(fair)
    == ["Longest 3 s · Farthest 50 m", not_flown, "Longest 3 s · Farthest 51 m"]
}

test "with Watch on, the helper keeps the glider up where it would have landed" {
  set_time_limit(10m)
  var visit = Visit()
  visit.tab.click("Watch")
  while visit.twin.flight.landed_at is none {
    run_for(edit visit.twin, 1)
    wait(1s)
  }

  wait(2s)
  expect visit.figures()[1] != "0 m" and visit.tab.count(css(".toast")) == 0

  // A flight that had help sets no record, even if the helper has left by the time that it lands.
  visit.tab.click("Watch")
  expect becomes_true(4m, () => visit.tab.is_visible("Landed"))
  expect visit.tab.texts(css(".flown dt")) == ["Flown"]
}

test "a flight that only had help before its throw sets no record" {
  set_time_limit(10m)

  // In this country the helper has something to do at once.
  tab = Visit(country: 3, after: 0s).tab
  tab.click("Watch")
  wait(600ms)
  expect tab.is_visible("Ready")
  tab.click("Watch")
  wait(3s)
  expect tab.is_visible("Gliding") and tab.texts(css(".flown dt")) == ["Flown"]
}

test "the helper's win earns nothing, and the next try counts once Watch is off" {
  set_time_limit(80m)
  tab = Visit(country: 102, after: 0s).tab
  wait(500ms)
  tab.click("Watch")
  wait(242s)
  expect tab.has_text(css("body"), "Dusk, and still aloft!")
  expect records_in(tab) == [not_flown, not_flown, not_flown]

  tab.click("Watch")
  wait(500ms)
  tab.press("r")
  expect becomes_true(2m, () => tab.is_visible("Landed"))
  expect records_in(tab) == ["Longest 48 s · Farthest 646 m", not_flown, not_flown]
}
