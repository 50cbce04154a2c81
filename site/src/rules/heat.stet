// The account of all the heat in the world, in whole units. Other modules decide how much should
// move, but they can only move it by these three methods, so they can't create any or lose any.
import ./grid { Cell, Plot, cell_count, plot_count }

// This much heat warms one cell of air by one degree.
pub const per_degree = 10_000

// The heat that would warm one cell by this much.
pub fn of_degrees(degrees: F64) -> Size {
  (degrees * F64(per_degree)).to_int_clamped(0, 1_000_000_000)
}

const store_count = cell_count + 2 * plot_count

// A place that holds heat: a cell of air, a plot's soil, or the pool of warm air that lies on it.
pub type Store = Int where 0 <= it < store_count

pub fn air(cell: Cell) -> Store { cell }

pub fn soil(plot: Plot) -> Store { cell_count + plot }

pub fn pool(plot: Plot) -> Store { cell_count + plot_count + plot }

// No two places share a store, and each kind has a stretch of its own.
pub proof fn each_place_has_its_own_store(cell: Cell, plot: Plot) {
  claim air(cell) == air(0) + cell and soil(plot) == soil(0) + plot and pool(plot) == pool(0) + plot
  claim air(cell) < soil(0) and soil(plot) < pool(0)
}

// Every unit that the sun has given is either in a store or has gone to the sky.
pub type Heat { stores: List<Size>, pub readonly from_sun: Size, pub readonly to_sky: Size }
  where stores.size == store_count
  claim @from_sun == @stores.sum() + @to_sky
  claim every method { @follows(old self) }

pub fn Heat.new() -> Heat {
  claim result.from_sun == 0

  Heat { stores: List.filled(store_count, 0), from_sun: 0, to_sky: 0 }
}

pub fn Heat.held(self, store: Store) -> Size { @stores[store] }

pub spec fn Heat.in_air(self) -> Int { @stores[air(0)..air(0) + cell_count].sum() }

pub spec fn Heat.in_soil(self) -> Int { @stores[soil(0)..soil(0) + plot_count].sum() }

pub spec fn Heat.in_pools(self) -> Int { @stores[pool(0)..pool(0) + plot_count].sum() }

// Whether this could be the account `before`, carried forward. Heat only goes one way, so the total
// that has ever reached the soil, the pools, the air or the sky can't fall.
pub spec fn Heat.follows(self, before: Heat) -> Bool {
  @from_sun >= before.from_sun
    and @in_pools() + @in_air() + @to_sky >= before.in_pools() + before.in_air() + before.to_sky
    and @in_air() + @to_sky >= before.in_air() + before.to_sky
    and @to_sky >= before.to_sky
}

// Whether the sun has given nothing since `before`, and no soil or pool has changed.
pub spec fn Heat.has_same_ground(self, before: Heat) -> Bool {
  @from_sun == before.from_sun and every plot: Plot {
    @held(soil(plot)) == before.held(soil(plot)) and @held(pool(plot)) == before.held(pool(plot))
  }
}

// Whether nothing but the sun, the sky and this plot's own heat has had a part in what's changed
// since `before`. Only the air just over the plot can have changed, and only by warming.
pub spec fn Heat.differs_only_at(self, plot: Plot, before: Heat) -> Bool {
  (every other: Plot {
    other == plot
      or (@held(soil(other)) == before.held(soil(other))
        and @held(pool(other)) == before.held(pool(other)))
  })
    and every cell: Cell {
      @held(air(cell)) == before.held(air(cell))
        or (@held(air(cell)) > before.held(air(cell)) and grid.is_just_over(plot, cell))
    }
}

pub spec fn Heat.is_air_cold(self) -> Bool {
  every cell: Cell { @held(air(cell)) == 0 }
}

// Whether every cell of air from this row up has no heat.
pub spec fn Heat.is_cold_from(self, row: Int) -> Bool {
  every cell: Cell { cell < row * grid.columns or @held(air(cell)) == 0 }
}

pub spec fn Heat.has_same_air(self, before: Heat) -> Bool {
  every cell: Cell { @held(air(cell)) == before.held(air(cell)) }
}

// The only ways that heat may pass: from a plot's soil to its pool, from a pool to the air just
// over it, and from a cell of air to one that it touches.
pub spec fn leads_to(from: Store, to: Store) -> Bool {
  if from >= pool(0) {
    to < soil(0) and grid.is_just_over(from - pool(0), to)
  } else if from >= soil(0) {
    to == pool(from - soil(0))
  } else {
    to < soil(0) and grid.share_a_side(from, to)
  }
}

// Sunlight warms only the soil.
pub fn Heat.shine(edit self, plot: Plot, amount: Size) {
  claim @from_sun == old @from_sun + amount and @to_sky == old @to_sky
  claim @held(soil(plot)) == old @held(soil(plot)) + amount
  claim every other: Store {
    other == soil(plot) or @held(other) == (old self).held(other)
  }

  @stores[soil(plot)] += amount
  @from_sun += amount
}

// Moves the amount, or all that there is if that's less. What one store gains, the other spends.
pub fn Heat.pass(edit self, from: Store, to: Store, amount: Size) {
  proved require leads_to(from, to)
  spec spent = min(amount, old @held(from))
  claim @from_sun == old @from_sun and @to_sky == old @to_sky
  claim @held(from) == old @held(from) - spent
  claim @held(to) == old @held(to) + spent
  claim every other: Store {
    other == from or other == to or @held(other) == (old self).held(other)
  }

  moved = min(amount, @stores[from])
  @stores[from] -= moved
  @stores[to] += moved
}

// Gives the amount to the sky, or all that there is if that's less. It never comes back.
pub fn Heat.radiate(edit self, from: Store, amount: Size) {
  spec spent = min(amount, old @held(from))
  claim @from_sun == old @from_sun and @to_sky == old @to_sky + spent
  claim @held(from) == old @held(from) - spent
  claim every other: Store { other == from or @held(other) == (old self).held(other) }

  lost = min(amount, @stores[from])
  @stores[from] -= lost
  @to_sky += lost
}

// Where the sun's heat is now.
pub type Account {
  pub readonly sun: Size,
  pub readonly soil: Size,
  pub readonly pools: Size,
  pub readonly air: Size,
  pub readonly sky: Size,
}
  claim @soil + @pools + @air + @sky == @sun

pub fn Heat.account(self) -> Account {
  claim result.sun == @from_sun and result.sky == @to_sky
  claim result.soil == @in_soil() and result.pools == @in_pools() and result.air == @in_air()

  Account {
    sun: @from_sun,
    air: @stores[..soil(0)].sum(),
    soil: @stores[soil(0)..pool(0)].sum(),
    pools: @stores[pool(0)..].sum(),
    sky: @to_sky,
  }
}

// The same in units that a person can read. Rounding the running total, and not each part, keeps
// the sum exact.
pub fn Account.in_degrees(self) -> Account {
  claim is_rounded(result.sun, @sun) and is_rounded(result.sky, @sky)
  claim is_rounded(result.soil, @soil) and is_rounded(result.pools, @pools)
  claim is_rounded(result.air, @air)

  soil = @soil / per_degree
  on_ground = (@soil + @pools) / per_degree
  below_sky = (@soil + @pools + @air) / per_degree
  sun = @sun / per_degree
  Account { sun, soil, pools: on_ground - soil, air: below_sky - on_ground, sky: sun - below_sky }
}

// Whether `degrees` is less than one degree away from this much heat.
pub spec fn is_rounded(degrees: Int, heat: Int) -> Bool {
  (degrees * per_degree - heat).abs() < per_degree
}

// No store can hold heat that the sun didn't give.
pub proof fn nothing_is_warmer_than_the_sun_made_it(heat: Heat, store: Store) {
  claim 0 <= heat.held(store) <= heat.from_sun - heat.to_sky
}
