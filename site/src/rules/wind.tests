test "one corner's stream is an eddy, with air rising on its left and sinking on its right" {
  var wind = Wind.calm()
  wind.set_stream(10, 5, 2.0)
  expect (wind.up(9, 5), wind.up(10, 5)) == (2000, -2000)
  expect (wind.across(10, 5), wind.across(10, 4)) == (2000, -2000)
  expect wind.up(11, 5) == 0
}

test "an eddy reaches across the join between the last column and the first" {
  var wind = Wind.calm()
  wind.set_stream(0, 5, 2.0)
  expect (wind.up(columns - 1, 5), wind.up(0, 5)) == (2000, -2000)
}

test "an eddy just under a lid turns, and one that's set on it or above it doesn't" {
  var wind = Wind.calm(lid: 24)
  for level in 23..=25 { wind.set_stream(10, level, 2.0) }
  expect [23, 24, 25].map(level => wind.up(9, level)) == [2000, 0, 0]
  expect [22, 23, 24, 25].map(row => wind.across(10, row)) == [-2000, 2000, 0, 0]
}
