import ./clouds { shadows_at }

// The first six plots have one cover each, in the order of the table, and the rest are plowed.
data Farm { ground: Ground, account: Heat = Heat() }

fn Farm.new() -> Farm {
  Farm { ground: Ground.of(List.filled_by(plot_count, plot => Cover.all.get(plot) else :plowed)) }
}

fn Farm.run(edit self, seconds: Int, sunshine: F64 = 1.0, shadows: [F64] = []) {
  sky = shadows_at(shadows)
  for _ in 0..seconds * 10 { @ground.step(edit @account, sky, sunshine, 0.0, 0.1) }
}

// Puts heat straight into a pool, under a shadow so that it stays until it's nudged.
fn Farm.fill_pool(edit self, plot: Plot, ripeness: F64) {
  amount = heat.of_degrees(ripe_pool * ripeness)
  @account.shine(plot, amount)
  @account.pass(soil(plot), pool(plot), amount)
  @ground.step(edit @account, shadows_at([land.middle_of(plot)]), 0.0, 0.0, 0.0)
}

fn Farm.field(self, cover: Cover) -> Field { @ground.fields[Int(cover)] }

fn Farm.air_over(self, column: Int) -> Int { @account.held(heat.air(grid.cell(column, 0))) }

test "roofs warm their air first, then dark fields, and ponds last" {
  var farm = Farm()
  farm.run(8)
  expect Cover.all.sorted_by(cover => -farm.field(cover).ripeness)
    == [:roofs, :plowed, :wheat, :meadow, :wood, :pond]
}

test "a pond goes on filling its pool after sunset, when a village's is fading" {
  var farm = Farm()
  farm.run(25)
  farm.run(10, sunshine: 0.0)
  (pond, roofs) = (farm.field(:pond).ripeness, farm.field(:roofs).ripeness)
  farm.run(10, sunshine: 0.0)
  expect farm.field(:pond).ripeness > pond and farm.field(:roofs).ripeness < roofs
}

test "a shaded field gathers nothing" {
  var farm = Farm()
  farm.run(10, shadows: [6.0])
  expect farm.field(:plowed).ripeness == 0.0 and farm.field(:roofs).ripeness > 0.2
}

test "a ripe pool rises by itself, but not while it's shaded" {
  var open = Farm()
  while open.field(:plowed).ripeness < 0.95 { open.run(1) }
  var shaded = copy open
  open.run(4)
  shaded.run(4, shadows: [6.0])
  expect open.field(:plowed).is_rising()
  expect not shaded.field(:plowed).is_rising() and shaded.field(:plowed).ripeness > 1.0

  shaded.run(1)
  expect shaded.field(:plowed).is_rising()
}

test "a nudged pool spends its warmth on the air where it was nudged" {
  var farm = Farm()
  farm.fill_pool(1, 1.0)
  gathered = farm.account.held(pool(1))
  farm.ground.nudge(land.length + 20.0)
  farm.run(12, sunshine: 0.0)
  expect farm.account.held(pool(1)) < gathered / 50
  expect farm.account.account().air > gathered * 8 / 10
  expect farm.air_over(19) > farm.air_over(16) > 0 and farm.air_over(20) > farm.air_over(23) > 0
  expect farm.air_over(14) == 0 and farm.air_over(25) == 0
}

test "a pool that's half full gives up only half of its warmth" {
  var farm = Farm()
  farm.fill_pool(1, 0.5)
  farm.ground.nudge(18.0)
  farm.run(12, sunshine: 0.0)
  expect (farm.account.account().air - heat.of_degrees(ripe_pool / 4.0)).abs() < heat.per_degree
}

test "a nudge does nothing to a pool that has hardly begun" {
  var farm = Farm()
  farm.run(2)
  farm.ground.nudge(6.0)
  expect not farm.field(:plowed).is_rising()
}

test "a plume far from the glider doesn't turn up in the air beside it" {
  var farm = Farm()
  farm.fill_pool(16, 1.0)
  farm.ground.nudge(F64(grid.columns) + 6.0)
  farm.run(11, sunshine: 0.0)
  expect farm.account.account().air == 0 and farm.ground.fields[16].ripeness < 0.3
}

// The places are at a plot's two edges and its middle, on the second time round the country.
test "every plot's plume rises where it was nudged, and empties its own pool" {
  (plot, along) = (each(0..plot_count), each(0.0, 6.0, 11.9))
  x = land.length + F64(plot * plot_width) + along
  var farm = Farm()
  farm.fill_pool(plot, 1.0)
  farm.ground.nudge(x)
  for _ in 0..120 {
    farm.ground.step(edit farm.account, shadows_at([]), 0.0, x - 60.0, 0.1)
  }

  expect farm.account.held(pool(plot)) < farm.account.from_sun / 50

  // A foot keeps to within 3.5 cells of its plot's middle, before it wanders.
  foot_x = land.middle_of(plot) + (along - 6.0).clamp(-3.5, 3.5)
  var total = 0.0, moment = 0.0
  for column in plot * plot_width - 6..plot * plot_width + 18 {
    held = F64(farm.air_over(grid.column_at(column)))
    total += held
    moment += held * (F64(column) + 0.5 - foot_x)
  }

  expect total * 3.0 > F64(farm.account.from_sun) * 0.8 and (moment / total).abs() < 0.5
}

test "the plots that have air are the ones under its cells, so no two share a column" (start: i16) {
  air_start = F64(start) + 0.25
  first = land.number_at(air_start + 6.0)
  under = List.filled_by(open_columns / plot_width, k => land.plot_of(first + k))
  for plot in 0..plot_count { expect is_under_air(plot, air_start) == under.has(plot) }
}

test "a plume that's nudged again goes on as it was" {
  var farm = Farm()
  farm.fill_pool(1, 1.0)
  farm.ground.nudge(15.0)
  farm.run(2, sunshine: 0.0)
  before = farm.field(:roofs)
  farm.ground.nudge(21.0)
  expect before.is_rising() and farm.field(:roofs) == before
}

test "a field takes in the sun by how dark it is, how high the sun is and how little is shaded" {
  var farm = Farm()

  // The shadow covers a quarter of the first plot, which is plowed, and all but a twelfth of the
  // last.
  farm.ground.step(edit farm.account, shadows_at([-4.0]), 0.5, 0.0, 0.1)
  taken_in = plot_totals(farm.account)
  for plot, by_hand in [7125, 8075, 5700, 3325, 5225, 4750, 9500] {
    expect (taken_in[plot] - by_hand).abs() <= 2
  }

  // The other shadows all lie on plots 41 and 42.
  for plot in 7..plot_count - 1 { expect plot is 41 | 42 or (taken_in[plot] - 9500).abs() <= 2 }
  expect (taken_in[plot_count - 1] - 9500 / 12).abs() <= 2
}

// What each plot has in its soil and its pool.
fn plot_totals(account: Heat) -> List<Int> {
  List.filled_by(plot_count, plot => account.held(soil(plot)) + account.held(pool(plot)))
}

// Only this field has any heat, and no sun has ever reached the others.
fn Farm.holding(cover: Cover, in_soil: F64, in_pool: F64) -> Farm {
  var farm = Farm()
  farm.account.shine(Int(cover), heat.of_degrees(in_soil))
  farm.fill_pool(Int(cover), in_pool / ripe_pool)
  farm
}

// Steps this field alone until its plume is over, and returns the degrees that the air has had.
fn Farm.finish_plume(edit self, cover: Cover, sunshine: F64 = 0.0) -> F64 {
  edit field = @ground.fields[Int(cover)]
  var steps = 0
  while field.is_rising() {
    field.step(edit @account, Int(cover), 0.0, sunshine, true, 0.05)
    steps += 1
  }

  expect steps is 0 | 220 | 221
  F64(@account.account().air) / F64(heat.per_degree)
}

test "in the evening a wood or a pond gives a full plume from its soil, however thin its pool is" {
  (cover, in_pool) = (each(Cover.wood, Cover.pond), each(0.0, 30.0, 150.0, 299.0))
  var farm = Farm.holding(cover, 350.0 - in_pool, in_pool)
  farm.ground.nudge(land.middle_of(Int(cover)), is_evening: true)
  given = farm.finish_plume(cover)
  expect (given - 300.0).abs() < 0.5
  expect plot_totals(farm.account)[Int(cover)] <= heat.of_degrees(350.0 - given) + 1
}

test "an evening nudge is like any other on the other fields, and on a pool that's more than full" {
  (cover, in_pool) = (each(Cover.all), each(30.0, 150.0, 400.0))
  if cover is :wood | :pond and in_pool < 300.0 { return }
  var by_day = Farm.holding(cover, 500.0, in_pool), late = copy by_day
  by_day.ground.nudge(land.middle_of(Int(cover)))
  late.ground.nudge(land.middle_of(Int(cover)), is_evening: true)
  expect late.finish_plume(cover) == by_day.finish_plume(cover) and late.account == by_day.account
}

test "a wood or a pond that has less than a full plume gives all that it has, and no more" {
  (cover, in_soil) = (each(Cover.wood, Cover.pond), each(0.0, 40.0, 290.0))
  var farm = Farm.holding(cover, in_soil, 0.0)
  farm.ground.nudge(land.middle_of(Int(cover)), is_evening: true)
  expect in_soil - 0.5 < farm.finish_plume(cover) <= in_soil
  expect farm.account.from_sun == heat.of_degrees(in_soil)
}

// A fierce sun gives this wood 230 degrees in 11 seconds, but too slowly for the plume's first
// half.
test "a full plume that runs dry on the way makes it up, if the sun gives enough before its end" {
  var farm = Farm.holding(:wood, 75.0, 0.0)
  farm.ground.nudge(land.middle_of(Int(Cover.wood)), is_evening: true)
  expect (farm.finish_plume(:wood, sunshine: 2.0) - 300.0).abs() < 0.5
}

test "an evening plume falls short only if it has emptied its field, and never gives less for it" (
  in_soil: u8,
  in_pool: u8,
  sun: u8,
) {
  (cover, sunshine) = (each(Cover.wood, Cover.pond), F64(sun) / 100.0)
  var by_day = Farm.holding(cover, F64(in_soil) * 2.0, F64(in_pool) * 2.0), late = copy by_day
  by_day.ground.nudge(land.middle_of(Int(cover)))
  late.ground.nudge(land.middle_of(Int(cover)), is_evening: true)
  given = late.finish_plume(cover, sunshine: sunshine)
  expect by_day.finish_plume(cover, sunshine: sunshine) - 0.5 < given
  expect given < max(F64(in_pool) * 2.0, 300.0) + 0.5
  expect given > 299.5 or plot_totals(late.account)[Int(cover)] < heat.of_degrees(0.1)
}

// The same ground, with nothing rising from this plot in its next step. Only this module's tests
// can change a field.
pub fn without_plume(take ground: Ground, plot: Plot) -> Ground {
  ground.fields[plot] = Field { cover: ground.fields[plot].cover }
  ground
}
