// The panel's figures, and its sum of heat.
import test_tabs { css, wait }
import ../rules/grid
import ../rules/heat
import ../sim/world { World }
import ../testing/visit { Visit, Window }

with test_tabs

test "the panel gives the time, height and distance, and an account of heat that adds up" {
  set_time_limit(10m)
  var visit = Visit()
  visit.pass(4s)
  expect visit.figures() == ["8:10", "140 m", "67 m"] and visit.tab.is_visible("Gliding")

  heat = visit.heat_figures()
  expect heat.size == 5 and heat[0] == heat[1..].sum() and heat.all(amount => amount > 0)
  expect (heat[3] - visit.twin.heat.account().air / 10_000).abs() < 10
}

test "the panel says how the air is treating the glider" {
  set_time_limit(10m)
  var visit = Visit()
  for (time, words) in [(10s, "Climbing"), (15s, "Sinking air"), (15s, "Gliding")] {
    visit.pass(time)
    expect visit.tab.texts(css(".height dt")) == [words]
  }
}

test "the bar over the clock fills from morning to dusk, and is empty again after midnight" {
  set_time_limit(80m)
  visit = Visit()
  expect visit.tab.attribute(css("progress"), "max") == "100"
  for (time, clock, percent) in [
    (0s, "8:00", "0"),
    (120s, "14:00", "50"),
    (120s, "20:00", "100"),
    (14s, "21:00", "100"),
    (16.2s, "2:40", "0"),
  ] {
    wait(time)
    expect visit.figures()[0] == clock and visit.tab.attribute(css("progress"), "value") == percent
  }
}

test "the day runs at the same pace on any screen" {
  set_time_limit(10m)
  visit = Visit(window: Window { frames_a_second: each(30, 60, 144) }, after: 0s)
  wait(5100ms)
  expect visit.figures() == ["8:10", "140 m", "67 m"]
}

test "each figure in the account of heat is what the world has in the place that it's named for" {
  set_time_limit(10m)
  var visit = Visit()
  visit.pass(4s)
  expect visit.tab.texts(css(".heat dt")) == ["Sun's heat", "Soil", "Pools", "Air", "Sky"]
  shown = visit.heat_figures()

  // The figures lag by a few ticks, so this finds the moment that they were taken at.
  var then = World(11)
  while then.heat.from_sun / 10_000 < shown[0] and then.ticks < visit.twin.ticks + 12 {
    then.step()
  }

  expect (then.ticks - visit.twin.ticks).abs() < 24

  var soil = 0, pools = 0, air = 0
  for plot in 0..grid.plot_count {
    soil += then.heat.held(heat.soil(plot))
    pools += then.heat.held(heat.pool(plot))
  }

  for cell in 0..grid.cell_count { air += then.heat.held(heat.air(cell)) }
  for k, held in [then.heat.from_sun, soil, pools, air, then.heat.to_sky] {
    expect (shown[k] * 10_000 - held).abs() < 10_000
  }
}
