// Shadows at these places, with all the others far away. Only this module's tests can make them.
pub fn shadows_at(places: [F64]) -> Clouds {
  Clouds { shadows: List.filled_by(scattered_count, id => places.get(id) else 500.0) }
}

test "a shadow shades the part of a plot that it lies on" {
  expect [0, 1, 2, 3].map(plot => shadows_at([20.0]).shade_on(plot))
    == [0.0, 11.0 / 12.0, 0.25, 0.0]
  expect shadows_at([-1.0]).shade_on(0) == 0.5
}

test "ground under two shadows is shaded once" {
  expect shadows_at([11.0, 11.0]).shade_on(1) == 0.5
  expect shadows_at([8.0, 28.0]).shade_on(1) == 0.5
  expect shadows_at([17.0, 19.0]).shade_on(1) == 1.0
}

test "a pull moves its own shadow, even while passing another" {
  var clouds = shadows_at([10.0, 50.0])
  clouds.pull(0, 20.0, 0.1)
  for _ in 0..20 { clouds.pull(0, 60.0, 0.1) }
  expect (clouds.shadows[0] - 60.0).abs() < 0.01 and clouds.shadows[1] == 50.0

  clouds.let_go()
  clouds.pull(1, 45.0, 1.0)
  expect clouds.shadows[1] == 45.0
}

test "clouds drift, unless they're held" {
  var clouds = shadows_at([10.0, 50.0])
  clouds.pull(0, 10.0, 0.1)
  clouds.drift(4.0)
  expect clouds.shadows[..2] == [10.0, 51.0]
}

// The distance round the ring, found by trying each lap.
fn apart(a: F64, b: F64) -> F64 {
  List.filled_by(9, lap => (a - b + F64(lap - 4) * land.length).abs()).min() else panic("no laps")
}

// Shadows anywhere in three laps of the country.
fn scattered(seed: Int) -> Clouds {
  var dice = random.new(seed)
  Clouds { shadows: List.filled_by(scattered_count, _ => (dice.float() * 3.0 - 1.0) * land.length) }
}

test "the nearest cloud is found, and a pull brings it nearer, on any lap" (seed: u16, at: u8) {
  before = scattered(seed)
  x = F64(at) * 7.5
  var clouds = copy before
  clouds.pull(clouds.nearest(x), x, 0.05)
  [id] = clouds.held.keys() else panic("just one cloud should be held")
  expect before.shadows.all(shadow => apart(shadow, x) >= apart(before.shadows[id], x))
  expect (apart(clouds.shadows[id], x) - apart(before.shadows[id], x) * 0.55).abs() < 0.001
}

test "a plot's shade is the share of its ground that some shadow covers" (seed: u16, at: u8) {
  clouds = scattered(seed)
  plot = land.plot_of(at)
  spots = List.filled_by(120, k => F64(plot * plot_width) + (F64(k) + 0.5) / 10.0)
  shaded = spots.count(spot => clouds.shadows.any(shadow => apart(shadow, spot) < reach))
  expect (clouds.shade_on(plot) - F64(shaded) / 120.0).abs() < 0.01
}

test "in any country, cloudy skies shade most of the ground but leave a gap for the first plume" (
  seed: u32,
) {
  var clouds = Clouds(seed, weather: :cloudy)
  clouds.drift(10.0)
  shades = List.filled_by(grid.plot_count, plot => clouds.shade_on(plot))
  expect 2.0 / 3.0 < shades.sum() / F64(grid.plot_count) < 0.9
  expect shades[land.first_dark_plot] < 0.05
}
