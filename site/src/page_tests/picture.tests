// What the canvas shows: the country, the air, the glider, the weathers and the evening's mist.
import test_tabs { TestColor, css }
import ../draw/fields
import ../draw/fireflies
import ../draw/sky
import ../draw/view { View }
import ../rules/grid
import ../sim/land { Cover }
import ../testing/visit { Visit, brightness, is_golden, is_white }

with test_tabs

fn is_brick_red(color: TestColor) -> Bool { color.r > 140 and color.r > color.g * 2 }

// Whether any of a lattice of pixels on the plot at x passes the test.
fn Visit.plot_has(self, x: F64, is_it: fn(TestColor) -> Bool) -> Bool {
  for k in 0..72 {
    if is_it(@color(x - 4.4 + F64(k % 9) * 1.1, -1.5 - F64(k / 9) * 0.8)) { return true }
  }

  false
}

// The middle of the cell that scores highest, of those in the window and clear of the ground.
fn Visit.best_cell(self, score: fn(grid.Column, grid.Row) -> F64) -> (F64, F64) {
  left = @twin.focus.to_int_clamped() - 20
  cells = List.filled_by(88 * 30, k => (left + k % 88, 8 + k / 88))
  (x, y) = cells.max_by(((x, y)) => score(grid.column_at(x), y)) else panic("no cells")
  (F64(x) + 0.5, F64(y) + 0.5)
}

fn Visit.warmest_cell(self) -> (F64, F64) {
  @best_cell((column, row) => @twin.air.warmth[grid.cell(column, row)])
}

test "the first screen has a blue sky, green hills, and each field where the world has it" {
  set_time_limit(10m)
  visit = Visit()
  (blue, hill) = (visit.color(70.0, 37.0), visit.color(70.0, 4.0))
  expect blue.b > blue.g > blue.r
  expect hill.g > hill.b and hill.g > hill.r

  plowed = visit.color(visit.middle_of(:plowed), -6.0)
  expect 130 > plowed.r > plowed.g > plowed.b
  wheat = visit.color(visit.middle_of(:wheat), -6.0)
  expect wheat.r > wheat.g > wheat.b + 30 and wheat.r > 130
  meadow = visit.color(visit.middle_of(:meadow), -7.0)
  expect meadow.g > meadow.r > meadow.b
  pond = visit.color(visit.middle_of(:pond) + 4.2, -4.0)
  expect pond.b > pond.g > pond.r
}

test "a village has red roofs, and a wood has none" {
  set_time_limit(10m)
  visit = Visit()
  expect visit.plot_has(visit.middle_of(:roofs), is_brick_red)
  expect not visit.plot_has(visit.middle_of(:wood), is_brick_red)
}

test "the glider is drawn where it flies, and its striped balloon stays behind" {
  set_time_limit(10m)
  var visit = Visit()
  visit.pass(4s)
  expect is_brick_red(visit.color(-3.0 - 2.0, 39.0)) and visit.color(-3.0, 39.0).g > 190
  (x, y) = (visit.twin.flight.x(), visit.twin.flight.height())
  expect is_white(visit.color(x - 1.2, y + 0.6))
  expect not is_white(visit.color(x - 1.2, y + 2.5)) and not is_white(visit.color(x + 4.0, y))
}

test "swifts wheel in the sky by day" {
  set_time_limit(10m)
  visit = Visit()

  // A swift is thin, so this looks along a line through each bird.
  expect visit.flock.birds.any(bird => any k in 0..8 {
    brightness(visit.color(F64(bird.at.x), F64(bird.at.y) - 0.6 + F64(k) * 0.15)) < 200
  })
}

test "at night the sky is dark, the moon is up and fireflies glow, and the same world wakes" {
  set_time_limit(60m)
  var visit = Visit()
  visit.pass(264s)
  expect visit.figures()[0] == "23:50"
  expect brightness(visit.pixel(900.0, 300.0)) < 200

  moon = sky.moon_at(View.of(visit.twin, 1000, 740))
  expect is_white(visit.color(F64(moon.x) - 1.8, F64(moon.y) - 0.6))

  view = View.of(visit.twin, 1000, 740)
  flies = fireflies.over(fields.in_view(visit.twin, view), view)
  expect flies.filter(fly => fly.brightness > 0.9 and view.shows(fly.at.x, -2)).any(fly => {
    (left, top) = (F64(fly.at.x - view.corner.x) * 10.0, 570.0 - F64(fly.at.y) * 10.0)
    glow = visit.pixel(left, top)
    glow.g > 200 and glow.g > glow.b + 40
  })

  // The second morning has a new glider, and the first day's heat is still counted.
  visit.pass(31s)
  expect visit.figures()[0] == "8:10" and visit.figures()[2] != "0 m"
  expect (visit.heat_figures()[0] - visit.twin.heat.from_sun / 10_000).abs() < 300
}

// Whether a thin dark line crosses this height within three cells of x. It has to be clear of the
// plume's edge and of the swifts, which have lines of their own.
fn Visit.has_dark_streak(self, x: F64, y: F64) -> Bool {
  reds = List.filled_by(30, k => @color(x - 3.0 + F64(k) * 0.2, y).r)
  any k in 1..reds.size - 1 {
    reds[k - 1] + reds[k + 1] - 2 * reds[k] > 14 and @is_open_air(x - 3.0 + F64(k) * 0.2, y)
  }
}

fn Visit.is_open_air(self, x: F64, y: F64) -> Bool {
  cell = grid.cell(grid.column_at(x.to_int_clamped()), y.to_int_clamped(0, grid.rows - 1))
  @twin.air.warmth[cell] < 0.002
    and @flock.birds.all(
      bird => (F64(bird.at.x) - x).abs() > 2.0 or (F64(bird.at.y) - y).abs() > 1.5
    )
}

test "pools and plumes are golden where the air is warm, and streaks show the wind around them" {
  set_time_limit(10m)
  var visit = Visit()
  visit.pass(3s)
  expect is_golden(visit.color(visit.middle_of(:roofs) + 0.5, 1.8))
  expect not is_golden(visit.color(visit.middle_of(:meadow), 3.5))

  (x, y) = visit.warmest_cell()
  expect is_golden(visit.color(x, y)) and not is_golden(visit.color(x, y + 14.0))

  (sink_x, sink_y) = visit.best_cell((column, row) => {
    is_clear = [-2.0, 0.0, 2.0].all(offset => visit.is_open_air(F64(column) + offset, F64(row)))
    if is_clear { F64(-visit.twin.air.wind.up(column, row)) } else { 0.0 }
  })

  expect [-2.0, -1.0, 0.0, 1.0, 2.0, 3.0].any(
    above => visit.has_dark_streak(sink_x, sink_y + above)
  )
}

// How high the gold reaches over the middle of a plot, in cells.
fn Visit.pool_height(self, plot: Int) -> F64 {
  heights = List.filled_by(40, k => F64(k) * 0.2)
  heights.last_where(y => is_golden(@color(land.middle_of(plot), y))) else 0.0
}

test "a pool's height shows how full it is" {
  set_time_limit(10m)

  // This country soon has these three pools side by side, with nothing in front of them.
  var visit = Visit(country: 79)
  visit.pass(11s)
  for (plot, ripeness) in [(7, 1.0), (5, 0.6), (6, 0.3)] {
    expect (visit.twin.ground.fields[plot].ripeness - ripeness).abs() < 0.04
  }

  expect visit.pool_height(7) > visit.pool_height(5) + 1.5
  expect visit.pool_height(5) > visit.pool_height(6) + 1.0 and visit.pool_height(6) > 1.0
}

// The air's cells go round every 960 m, and the plumes here are on their second and third laps.
test "plumes are drawn where the air is warm, far into the day" {
  set_time_limit(80m)
  var visit = Visit(country: 102, after: 500ms)
  visit.turn_watch_on()

  // Two minutes go by, and the next frame is drawn.
  visit.pass(120.1s)
  expect visit.figures() == ["13:50", "195 m", "1.10 km"] and visit.tab.is_visible("Climbing")

  // The glider's plume has spread and paled, with clear blue sky beyond it.
  (x, y) = (visit.twin.flight.x(), visit.twin.flight.height())
  for (across, up) in [(-5.0, -2.0), (0.0, 2.0), (5.0, 0.0)] {
    expect visit.color(x + across, y + up).r > 130
  }

  expect visit.color(x + 30.0, y).r < 90
  expect is_golden(visit.color(x + 13.0, 20.0)) and not is_golden(visit.color(x + 33.0, 20.0))

  for _ in 0..3 {
    visit.pass(37s)
    (warm_x, warm_y) = visit.warmest_cell()
    expect is_golden(visit.color(warm_x, warm_y))
  }

  expect visit.twin.focus > 2.0 * F64(grid.columns)
}

// How many cells of the window are warm in color at this height.
fn Visit.warm_width(self, y: F64) -> Int {
  List
    .filled_by(60, k => @color(@twin.focus - 24.0 + F64(k), y))
    .count(color => color.r > 170 and color.g > color.b + 12)
}

// The lid is at 24 cells. These places are clear of the setting sun.
fn Visit.shows_lid(self) -> Bool {
  [36.0, 43.0, 50.0].all(ahead => {
    x = @twin.focus + ahead
    (above, lid, below) = (@color(x, 26.5), @color(x, 23.8), @color(x, 20.5))
    lid.r > above.r + 40 and lid.r > below.r + 15 and below.r - below.b > above.r - above.b + 15
  })
}

test "on a hazy day the lid shows until dusk, plumes flatten under it, and none is drawn above it" {
  set_time_limit(80m)
  var visit = Visit(country: 103, weather: :hazy, after: 500ms)
  visit.turn_watch_on()
  visit.pass(11s)
  expect visit.shows_lid()
  expect visit.warm_width(22.5) > 14 and visit.warm_width(22.5) > 2 * visit.warm_width(9.0)
  expect visit.warm_width(24.6) == 0 and visit.warm_width(26.0) == 0

  for _ in 0..3 {
    visit.pass(76s)
    expect visit.shows_lid()
    (x, y) = visit.warmest_cell()
    expect y < 24.0 and visit.color(x, y).r > visit.color(x, y).b
    expect [-4.0, 0.0, 4.0].all(across => not is_golden(visit.color(x + across, 24.6)))
  }

  expect visit.figures()[0] == "19:50"
}

test "a cloudy day has a bank of clouds, and a sunbeam comes down through a gap that's opened" {
  set_time_limit(10m)
  var visit = Visit(country: 101, weather: :cloudy)
  for shadow in visit.twin.clouds.shadows[..5] { expect is_white(visit.color(shadow - 8.5, 51.5)) }

  // This cloud is in the middle of a bank. The morning's sunbeams lean to the left.
  x = visit.twin.clouds.shadows[3]
  (ground, air) = (visit.color(x, -3.0), visit.color(x - 7.0, 40.0))
  visit.point_at(x - 8.5, 52.0)
  visit.tab.pointer_down()
  visit.pass(100ms)
  visit.point_at(x + 10.0, 52.0)
  visit.tab.pointer_up()
  visit.pass(1s)
  expect brightness(visit.color(x, -3.0)) > brightness(ground) * 5 / 4
  expect visit.color(x - 7.0, 40.0).r > air.r + 25
}

// How many of a lattice of 60 pixels on the plot at x are pale and rosy.
fn Visit.misty_pixels(self, x: F64, is_phone: Bool = false) -> Int {
  List.filled_by(60, k => (x - 2.5 + F64(k % 6), -2.5 - F64(k / 6) * 0.6)).count(((across, y)) => {
    color = if is_phone { @color_on_phone(across, y) } else { @color(across, y) }
    color.r > 160 and color.r > color.g + 6 and color.r > color.b and color.b > color.g - 30
  })
}

// A phone's window is 390 pixels wide, and shows 72 cells.
fn Visit.color_on_phone(self, x: F64, y: F64) -> TestColor {
  from_middle = (x - @twin.focus - 17.28) * (1.0 - y * 0.022)
  @pixel(195.0 + from_middle * 390.0 / 72.0, 546.2 - y * 390.0 / 72.0)
}

test "mist lies on the woods and ponds from 17:00 until dusk, and shows on a phone too" {
  set_time_limit(80m)
  var visit = Visit(country: 69)
  visit.pass(171s)
  expect visit.figures()[0] == "16:30"
  for cover in [Cover.pond, Cover.wood] { expect visit.misty_pixels(visit.middle_of(cover)) == 0 }

  // At 17:00 the pond was 92 m ahead of the glider, and the meadow 212 m.
  visit.pass(13s)
  (pond, wood, meadow) = (402.0, 414.0, 426.0)
  expect visit.figures()[0] == "17:10" and visit.misty_pixels(meadow) == 0
  expect visit.misty_pixels(pond) >= 10 and visit.misty_pixels(wood) >= 10
  expect is_golden(visit.color(pond, 1.5)) and is_golden(visit.color(wood, 1.5))

  visit.tab.resize(390, 740)
  visit.pass(1s)
  expect [pond, wood].all(x => visit.misty_pixels(x, is_phone: true) >= 10)
  expect visit.misty_pixels(meadow, is_phone: true) == 0

  // The last two looks are a second before dusk, and five seconds after it.
  visit.tab.resize(1000, 740)
  visit.pass(54s)
  last_wood = visit.middle_of(:wood)
  expect visit.misty_pixels(last_wood) >= 10
  visit.pass(6s)
  expect visit.misty_pixels(last_wood) == 0
  expect visit.tab.is_visible("At rest at last in a plowed field at 20:00, after 2.80 km.")
}

test "on a cloudy evening the mist is drawn on a warm wood, and not on one that's nearly empty" {
  set_time_limit(80m)
  visit = Visit(country: 101, weather: :cloudy, after: 201.1s)
  (behind, ahead) = (visit.twin.flight.x() - 28.0 / 5.0, visit.twin.flight.x() + 91.0 / 5.0)
  expect visit.figures()[0] == "18:00" and visit.misty_pixels(behind) >= 10

  // Trees have little blue in them, so even a thin mist would show.
  expect not visit.plot_has(ahead, color => color.b > 90)
}
