// What the help says. It opens even in a tab that has no GPU.
import test_tabs { css, open_tab }

with test_tabs

test "the help tells of the evening's mist and its full plumes" {
  tab = open_tab("/")
  tab.press("?")
  for words in ["from 17:00 until dusk", "warm mist", "a full plume", "no mist has little or no"] {
    expect tab.has_text(css("dialog"), words)
  }
}

test "the help tells of the weathers, trying again and the records" {
  tab = open_tab("/")
  tab.press("?")
  for words in ["Cloudy", "lid at 120 m", "Try again", "longest flight", "Choose the weather"] {
    expect tab.has_text(css("dialog"), words)
  }
}
