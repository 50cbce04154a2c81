// How the page and its address name the day. A plain `open_tab` has no GPU, so nothing flies in it.
import test_tabs { css, open_tab }
import ../testing/visit { Visit, day_of, lands_with }

with test_tabs

test "the page and its address name the day, and a missing or unknown weather is fair" {
  (query, label, name) = each(
    ("", "Fair", "fair"),
    ("&weather=snow", "Fair", "fair"),
    ("&weather=cloudy", "Cloudy", "cloudy"),
    ("&weather=hazy", "Hazy", "hazy"),
  )

  tab = open_tab("/?country=11{query}")
  expect day_of(tab) == (["Country 11 · {label}"], "/?country=11&weather={name}")
}

test "a country that's drawn by chance is named in the address too" {
  tab = open_tab("/?weather=hazy")
  [_, country, ..] = tab.texts(css(".day"))[0].words().list() else panic("there's no number")
  expect country.to_int() is not none
  expect day_of(tab) == (["Country {country} · Hazy"], "/?country={country}&weather=hazy")
}

test "a country that isn't a number is drawn by chance, and a weather in capitals is unknown" {
  tab = open_tab("/?country=abc&weather=Hazy")
  [_, country, ..] = tab.texts(css(".day"))[0].words().list() else panic("there's no number")
  expect country.to_int() is not none
  expect day_of(tab) == (["Country {country} · Fair"], "/?country={country}&weather=fair")
}

test "a country's number can be negative" {
  set_time_limit(10m)
  tab = Visit(country: -5, weather: :cloudy, after: 0s).tab
  expect day_of(tab) == (["Country -5 · Cloudy"], "/?country=-5&weather=cloudy")
  expect lands_with(tab, "Down in a plowed field at 10:50, after 800 m.")
}

test "no change of day adds to the browser's history" {
  set_time_limit(10m)
  tab = Visit(country: 5, weather: :cloudy, after: 0s).tab
  tab.visit("/?country=11")
  tab.set_gpu_drawing(false)
  tab.press("w")
  tab.click("Hazy")
  tab.press("n")
  tab.press("r")
  tab.back()
  expect day_of(tab) == (["Country 5 · Cloudy"], "/?country=5&weather=cloudy")
}
