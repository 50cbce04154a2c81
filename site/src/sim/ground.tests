import ./clouds { shadows_at }

// The first six plots have one cover each, in the order of the table, and the rest are plowed.
data Farm { ground: Ground, account: Heat = Heat() }

fn Farm.new() -> Farm {
  Farm { ground: Ground.of(List.filled_by(plot_count, plot => Cover.all.get(plot) else :plowed)) }
}

fn Farm.run(edit self, seconds: Int, sunshine: F64 = 1.0, shadows: [F64] = []) {
  sky = shadows_at(shadows)
  for _ in 0..seconds * 10 { @ground.step(edit @account, sky, sunshine, 0.0, 0.1) }
}

// Puts heat straight into a pool, under a shadow so that it stays until it's nudged.
fn Farm.fill_pool(edit self, plot: Plot, ripeness: F64) {
  amount = heat.of_degrees(ripe_pool * ripeness)
  @account.shine(plot, amount)
  @account.pass(soil(plot), pool(plot), amount)
  @ground.step(edit @account, shadows_at([land.middle_of(plot)]), 0.0, 0.0, 0.0)
}

fn Farm.field(self, cover: Cover) -> Field { @ground.fields[Int(cover)] }

fn Farm.air_over(self, column: Int) -> Int { @account.held(heat.air(grid.cell(column, 0))) }

test "roofs warm their air first, then dark fields, and ponds last" {
  var farm = Farm()
  farm.run(8)
  expect Cover.all.sorted_by(cover => -farm.field(cover).ripeness)
    == [:roofs, :plowed, :wheat, :meadow, :wood, :pond]
}

test "a pond goes on filling its pool after sunset, when a village's is fading" {
  var farm = Farm()
  farm.run(25)
  farm.run(10, sunshine: 0.0)
  (pond, roofs) = (farm.field(:pond).ripeness, farm.field(:roofs).ripeness)
  farm.run(10, sunshine: 0.0)
  expect farm.field(:pond).ripeness > pond and farm.field(:roofs).ripeness < roofs
}

test "a shaded field gathers nothing" {
  var farm = Farm()
  farm.run(10, shadows: [6.0])
  expect farm.field(:plowed).ripeness == 0.0 and farm.field(:roofs).ripeness > 0.2
}

test "a ripe pool breaks loose by itself, but not while it's shaded" {
  var open = Farm()
  while open.field(:plowed).ripeness < 0.95 { open.run(1) }
  var shaded = copy open
  open.run(4)
  shaded.run(4, shadows: [6.0])
  expect open.field(:plowed).release is not none
  expect shaded.field(:plowed).release is none and shaded.field(:plowed).ripeness > 1.0

  shaded.run(1)
  expect shaded.field(:plowed).release is not none
}

test "a nudged pool spends its warmth on the air where it was nudged" {
  var farm = Farm()
  farm.fill_pool(1, 1.0)
  gathered = farm.account.held(pool(1))
  farm.ground.nudge(land.length + 20.0)
  farm.run(12, sunshine: 0.0)
  expect farm.account.held(pool(1)) < gathered / 50
  expect farm.account.account().air > gathered * 8 / 10
  expect farm.air_over(19) > farm.air_over(16) > 0 and farm.air_over(20) > farm.air_over(23) > 0
  expect farm.air_over(14) == 0 and farm.air_over(25) == 0
}

test "a pool that's half full gives up only half of its warmth" {
  var farm = Farm()
  farm.fill_pool(1, 0.5)
  farm.ground.nudge(18.0)
  farm.run(12, sunshine: 0.0)
  expect (farm.account.account().air - heat.of_degrees(ripe_pool / 4.0)).abs() < heat.per_degree
}

test "a nudge does nothing to a pool that has hardly begun" {
  var farm = Farm()
  farm.run(2)
  farm.ground.nudge(6.0)
  expect farm.field(:plowed).release is none
}

test "a plume far from the glider doesn't turn up in the air beside it" {
  var farm = Farm()
  farm.fill_pool(16, 1.0)
  farm.ground.nudge(F64(grid.columns) + 6.0)
  farm.run(11, sunshine: 0.0)
  expect farm.account.account().air == 0 and farm.ground.fields[16].ripeness < 0.3
}

// The places are at a plot's two edges and its middle, on the second time round the country.
test "every plot's plume rises where it was nudged, and empties its own pool" {
  (plot, along) = (each(0..plot_count), each(0.0, 6.0, 11.9))
  x = land.length + F64(plot * plot_width) + along
  var farm = Farm()
  farm.fill_pool(plot, 1.0)
  farm.ground.nudge(x)
  for _ in 0..120 {
    farm.ground.step(edit farm.account, shadows_at([]), 0.0, x - 60.0, 0.1)
  }

  expect farm.account.held(pool(plot)) < farm.account.from_sun / 50

  // A foot keeps to within 3.5 cells of its plot's middle, before it wanders.
  foot_x = land.middle_of(plot) + (along - 6.0).clamp(-3.5, 3.5)
  var total = 0.0, moment = 0.0
  for column in plot * plot_width - 6..plot * plot_width + 18 {
    held = F64(farm.air_over(grid.column_at(column)))
    total += held
    moment += held * (F64(column) + 0.5 - foot_x)
  }

  expect total * 3.0 > F64(farm.account.from_sun) * 0.8 and (moment / total).abs() < 0.5
}

test "the plots that have air are the ones under its cells, so no two share a column" (start: i16) {
  air_start = F64(start) + 0.25
  first = land.number_at(air_start + 6.0)
  under = List.filled_by(open_columns / plot_width, k => land.plot_of(first + k))
  for plot in 0..plot_count { expect is_under_air(plot, air_start) == under.has(plot) }
}

test "a plume that's nudged again goes on as it was" {
  var farm = Farm()
  farm.fill_pool(1, 1.0)
  farm.ground.nudge(15.0)
  farm.run(2, sunshine: 0.0)
  before = farm.field(:roofs)
  farm.ground.nudge(21.0)
  expect before.release is not none and farm.field(:roofs) == before
}

test "a field takes in the sun by how dark it is, how high the sun is and how little is shaded" {
  var farm = Farm()

  // The shadow covers a quarter of the first plot, which is plowed, and all but a twelfth of the
  // last.
  farm.ground.step(edit farm.account, shadows_at([-4.0]), 0.5, 0.0, 0.1)
  taken_in = plot_totals(farm.account)
  for plot, by_hand in [7125, 8075, 5700, 3325, 5225, 4750, 9500] {
    expect (taken_in[plot] - by_hand).abs() <= 2
  }

  // The other shadows all lie on plots 41 and 42.
  for plot in 7..plot_count - 1 { expect plot is 41 | 42 or (taken_in[plot] - 9500).abs() <= 2 }
  expect (taken_in[plot_count - 1] - 9500 / 12).abs() <= 2
}

// What each plot has in its soil and its pool.
fn plot_totals(account: Heat) -> List<Int> {
  List.filled_by(plot_count, plot => account.held(soil(plot)) + account.held(pool(plot)))
}
