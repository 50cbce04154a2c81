// How a morning begins: by New morning, by Try again, or by a choice of weather.
import test_tabs { BrowserTab, css, wait }
import ../testing/visit { Visit, day_of, landing_in_11, lands_with }

with test_tabs

// A test's random numbers are the same on every run, and this is its first country.
const first_drawn = 888_721

// The panel's figures a moment after the throw, which differ for each country and weather.
fn early_figures(tab: BrowserTab) -> List<Text> {
  wait(1500ms)
  tab.texts(css(".panel dd"))
}

test "a new morning begins even when it draws the same country" {
  set_time_limit(10m)
  tab = Visit(country: first_drawn, after: 0s).tab
  wait(100ms)
  at_morning = tab.texts(css(".panel dd"))
  wait(3s)
  expect tab.texts(css(".panel dd")) != at_morning

  // Another country would have another account of heat.
  tab.click("New morning")
  expect tab.texts(css(".panel dd")) == at_morning
}

test "a new morning keeps the weather, and a reload or another try opens that same day" {
  set_time_limit(10m)
  tab = Visit(weather: :hazy, after: 0s).tab
  first_day = early_figures(tab)
  tab.click("New morning")
  named = (["Country {first_drawn} · Hazy"], "/?country={first_drawn}&weather=hazy")
  second_day = early_figures(tab)
  expect day_of(tab) == named and second_day != first_day

  tab.click("Pause")
  tab.click("Try again")
  expect early_figures(tab) == second_day and day_of(tab) == named
  tab.reload()
  tab.set_gpu_drawing(false)
  expect early_figures(tab) == second_day and day_of(tab) == named
}

test "the choice holds the flight still, closing it changes nothing, and choosing begins a morning" {
  set_time_limit(10m)
  visit = Visit()
  tab = visit.tab
  tab.click("Weather")
  expect tab.texts(css(".weather strong")) == ["Fair", "Cloudy", "Hazy"]
  expect tab.has_text(css(".weather-hazy"), "fly low") and tab.is_focused("Fair")
  before = visit.figures()
  wait(20s)
  tab.press("down")
  tab.click("Close")
  expect visit.figures() == before and tab.count(css("dialog")) == 0
  wait(3s)
  expect visit.figures() == ["8:00", "145 m", "50 m"] and visit.reads_as_untouched()

  tab.press("p")
  tab.press("w")
  tab.click("Hazy")
  expect day_of(tab) == (["Country 11 · Hazy"], "/?country=11&weather=hazy")
  expect visit.figures() == ["7:50", "160 m", "0 m"] and tab.count(css("dialog")) == 0

  // The air is still above the lid, so 3 s of flight lose 15 m.
  wait(4100ms)
  expect visit.figures() == ["8:00", "145 m", "51 m"]

  tab.press("w")
  tab.click("Hazy")
  expect visit.figures() == ["7:50", "160 m", "0 m"]
}

test "the same presses give the same day, wherever the keys aimed on the last try" {
  set_time_limit(10m)
  tab = Visit(after: 0s).tab
  var tries = List<List<Text>>()
  for _ in 0..2 {
    wait(500ms)
    for _ in 0..3 { tab.press("left") }
    tab.press("down")
    tries.push(early_figures(tab))
    tab.press("r")
  }

  wait(500ms)
  expect tries[0] == tries[1] and tries[0] != early_figures(tab)
}

test "a glider that's left alone lands with the same words, whatever was played before it" {
  set_time_limit(60m)
  tab = Visit(after: 0s, address: "/?country=11&weather=snow").tab
  expect lands_with(tab, landing_in_11)
  tab.click(css(".toast button", text: "Try again"))
  expect tab.count(css(".toast")) == 0 and lands_with(tab, landing_in_11)

  tab.click("Weather")
  tab.click("Hazy")
  expect tab.count(css(".toast")) == 0
  for second in 0..10 {
    tab.finger_down(css("canvas"), 100.0 + F64(second) * 80.0, 620.0)
    tab.finger_up()
    tab.finger_down(css("canvas"), 700.0, 60.0)
    wait(500ms)
    tab.finger_move(css("canvas"), 400.0, 60.0)
    wait(500ms)
    if second < 9 { tab.finger_up() }
  }

  tab.press("w")
  tab.click("Fair")
  tab.finger_move(css("canvas"), 560.0, 60.0)
  expect lands_with(tab, landing_in_11)
}

test "a tap that was made while paused doesn't land in the next morning's country" {
  set_time_limit(10m)
  var visit = Visit()
  visit.aim_past_first_plume()
  visit.tab.click("Pause")
  visit.tab.press("down")
  visit.tab.click("New morning")
  visit.pass(1s)

  // The advice moves on at the first nudge.
  expect visit.advises("Tap a golden pool")
}

test "a key that's held through a new morning does nothing in it" {
  set_time_limit(10m)
  visit = Visit()
  visit.aim_past_first_plume()
  visit.tab.key_down("down")
  visit.tab.click("New morning")
  visit.aim_past_first_plume()
  visit.tab.key_repeat("down")
  wait(1s)

  // The advice moves on at the first nudge.
  expect visit.advises("Tap a golden pool")
}

test "a finger on a cloud that only a cloudy day has does nothing in the next weather" {
  set_time_limit(10m)
  visit = Visit()
  visit.tab.press("w")
  visit.tab.click("Cloudy")

  // The window's left edge shows the last clouds of the ring.
  visit.tab.finger_down(css("canvas"), 20.0, 100.0)
  wait(500ms)
  visit.tab.press("w")
  visit.tab.click("Fair")
  wait(2s)
  expect visit.figures()[2] != "0 m" and visit.reads_as_untouched()
}
