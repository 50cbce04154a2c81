// The way from sunlight to a plume. The sun warms a plot's soil, the soil warms a pool of air that
// clings to it, and the pool goes up as a plume when it's ripe or when it's nudged. A field is
// rising for as long as it has a plume.
import math { pi }
import ../rules/grid { Cell, Plot, open_columns, plot_count, plot_width }
import ../rules/heat { Heat, pool, soil }
import ./clouds { Clouds }
import ./land { Cover }

// Amounts of heat are given here as the degrees by which they'd warm one cell. The first is what
// full sun gives a black plot in a second.
const full_sun = 19.0
pub const ripe_pool = 300.0
const least_ripeness = 0.15

// The share of its heat that a pool loses to the sky each second.
const leak = 1.0 / 40.0

// A pool that's at least this shaded lies still, however ripe it is.
const shade_to_hold = 0.5

const plume_seconds = 11.0

// `offset` is where it rises, in cells from the middle of its plot, `heat` is all that it will
// give, and `progress` runs from 0.0 to 1.0. One that `draws_on_soil` goes on when its pool is dry.
// If the soil runs dry too, what's `owed` is made up as the sun gives more.
pub data Plume {
  offset: F64,
  heat: F64,
  progress: F64 = 0.0,
  draws_on_soil: Bool = false,
  owed: F64 = 0.0,
}

// `ripeness` is how full the pool is, and reaches 1.0 when it's ready to rise by itself.
pub data Field { cover: Cover, shade: F64 = 0.0, ripeness: F64 = 0.0, plume: Plume? = none }

pub type Ground { pub readonly fields: List<Field> } where fields.size == plot_count
  claim every method { @has_same_covers(old self) }

pub spec fn Ground.has_same_covers(self, before: Ground) -> Bool {
  every plot in 0..plot_count { @fields[plot].cover == before.fields[plot].cover }
}

pub fn Ground.of(covers: [Cover]) -> Ground {
  Ground { fields: List.filled_by(plot_count, plot => Field { cover: covers[plot] }) }
}

pub fn Field.is_held(self) -> Bool { @shade >= shade_to_hold }

pub fn Field.is_rising(self) -> Bool { @plume is not none }

// Whether its pool is enough for a nudge to send up, at any hour. In the evening a wood or a pond
// can be nudged without one.
pub fn Field.has_pool_to_send(self) -> Bool { not @is_rising() and @ripeness >= least_ripeness }

// Whether this is the field `before`, after a nudge. Its plume has begun, if it had enough of a
// pool and wasn't rising already. In the evening any pool of a wood's or a pond's is enough, and
// only then is the soil called on, for a full plume. Nothing else has changed.
pub spec fn Field.is_nudged(self, before: Field, is_evening: Bool) -> Bool {
  is_full = is_evening and (before.cover == :wood or before.cover == :pond)
  if before.plume is none and (is_full or before.ripeness >= least_ripeness) {
    @plume is some(plume)
      and plume.progress == 0.0
      and plume.draws_on_soil == is_full
      and identical(plume.heat, promised_heat(before.ripeness, is_full))
      and identical(self, Field { ..before, plume })
  } else {
    identical(self, before)
  }
}

// The degrees that a nudge asks of a pool that's this ripe.
spec fn promised_heat(ripeness: F64, is_full: Bool) -> F64 {
  from_pool = ripeness * 300.0 * min(ripeness, 1.0)
  if is_full { max(from_pool, 300.0) } else { from_pool }
}

pub fn Ground.nudge(edit self, x: F64, is_evening: Bool = false) {
  claim every plot in 0..plot_count {
    (was, now) = ((old @fields)[plot], @fields[plot])
    if plot == land.plot_at(x) { now.is_nudged(was, is_evening) } else { identical(now, was) }
  }

  edit field = @fields[land.plot_at(x)]
  offset = x - land.middle_of(land.number_at(x))
  draws_on_soil = is_evening and field.cover.saves_warmth()
  if field.has_pool_to_send() or (draws_on_soil and not field.is_rising()) {
    field.start_plume(offset, draws_on_soil: draws_on_soil)
  }
}

// Every plume begins here. A thin pool clings to the ground, so of one that's half full only half
// comes away, in a feeble puff. A plume that draws on the soil is never less than a full one.
fn Field.start_plume(edit self, offset: F64, draws_on_soil: Bool = false) {
  // A plume is never promised more heat than its pool holds, unless the soil is to make it up to
  // exactly a full one.
  claim if 0.0 <= @ripeness <= 1000.0 {
    @plume is some(plume)
      and (0.0 <= plume.heat <= @ripeness * ripe_pool + 0.001
        or (draws_on_soil and plume.heat == ripe_pool))
  }

  from_pool = @ripeness * ripe_pool * min(@ripeness, 1.0)
  promised = if draws_on_soil { max(from_pool, ripe_pool) } else { from_pool }
  @plume = Plume { offset: offset.clamp(-3.5, 3.5), heat: promised, draws_on_soil }
}

// The air's open columns cover the stretch of country that begins at `air_start`.
pub fn Ground.step(
  edit self,
  edit account: Heat,
  clouds: Clouds,
  sunshine: F64,
  air_start: F64,
  seconds: F64,
) {
  claim account.follows(old account)
  claim if sunshine == 0.0 { account.from_sun == old account.from_sun }

  // Air is only warmed just over a field that's rising, and the ground never cools it.
  claim every cell: Cell {
    account.held(heat.air(cell)) == (old account).held(heat.air(cell))
      or (account.held(heat.air(cell)) > (old account).held(heat.air(cell))
        and any plot in 0..plot_count {
          grid.is_just_over(plot, cell)
            and is_under_air(plot, air_start)
            and (old @fields)[plot].rises_under(clouds.shade_on(plot))
        })
  }

  claim @obeys_shade(old self, account, old account)

  // Every field has its own shade, and shows how full its own pool is.
  claim every plot in 0..plot_count {
    identical(@fields[plot].shade, clouds.shade_on(plot))
      and identical(@fields[plot].ripeness, degrees_in(account, pool(plot)) / ripe_pool)
  }

  for plot in 0..plot_count {
    invariant every later in plot..plot_count {
      identical(@fields[later], (old @fields)[later])
        and account.held(soil(later)) == (old account).held(soil(later))
        and account.held(pool(later)) == (old account).held(pool(later))
    }

    // A later plot's step leaves an earlier one as its own step did.
    invariant every done in 0..plot {
      @fields[done].shade != 1.0 or has_not_warmed(done, account, old account)
    }

    has_air = is_under_air(plot, air_start)
    @fields[plot].step(edit account, plot, clouds.shade_on(plot), sunshine, has_air, seconds)
  }
}

// Whether, since `before`, every pool that's unripe or shaded has lain still, and no field that's
// in full shade has gained any heat.
pub spec fn Ground.obeys_shade(self, before: Ground, account: Heat, earlier: Heat) -> Bool {
  every plot in 0..plot_count {
    field = @fields[plot]
    (field.plume is none or before.fields[plot].rises_under(field.shade))
      and (field.shade != 1.0 or has_not_warmed(plot, account, earlier))
  }
}

spec fn has_not_warmed(plot: Plot, account: Heat, earlier: Heat) -> Bool {
  account.held(soil(plot)) <= earlier.held(soil(plot))
    and account.held(soil(plot)) + account.held(pool(plot))
      <= earlier.held(soil(plot)) + earlier.held(pool(plot))
}

// Whether it's rising already, or would begin by itself with this much shade on it.
pub spec fn Field.rises_under(self, shade: F64) -> Bool {
  @plume is not none or (@ripeness >= 1.0 and not (shade >= shade_to_hold))
}

fn Field.step(
  edit self,
  edit account: Heat,
  plot: Plot,
  shade: F64,
  sunshine: F64,
  has_air: Bool,
  seconds: F64,
) {
  claim account.follows(old account) and account.differs_only_at(plot, old account)
  claim identical(@shade, shade)
    and identical(@ripeness, degrees_in(account, pool(plot)) / ripe_pool)

  // Without sunlight, a field gains nothing.
  claim if sunshine == 0.0 or shade == 1.0 {
    account.from_sun == old account.from_sun and has_not_warmed(plot, account, old account)
  }

  // A plot that has no cells over it warms none.
  claim if not has_air { account.has_same_air(old account) }

  // A pool that's unripe or shaded lies still until it's nudged.
  claim (old self).rises_under(shade) or (@plume is none and account.has_same_air(old account))

  // And one that's ripe and in the open does rise.
  claim if old @plume is none and (old self).rises_under(shade) and 0.0 <= seconds <= 1.0 {
    @plume is not none
  }

  // A plume goes on as it began, and one that begins by itself leaves the soil alone.
  claim if @plume is some(now) {
    if old @plume is some(was) {
      identical(now.heat, was.heat) and now.draws_on_soil == was.draws_on_soil
    } else {
      not now.draws_on_soil
    }
  }

  @shade = shade
  @gather(edit account, plot, sunshine, seconds)
  if @ripeness >= 1.0 and not @is_rising() and not @is_held() { @start_plume(0.0) }
  @top_up_pool(edit account, plot, seconds)
  @feed_plume(edit account, plot, has_air, seconds)
  @ripeness = degrees_in(account, pool(plot)) / ripe_pool
}

fn is_under_air(plot: Plot, air_start: F64) -> Bool {
  half = F64(open_columns) / 2.0
  land.gap(air_start + half, land.middle_of(plot)).abs() < half
}

fn degrees_in(account: Heat, store: heat.Store) -> F64 {
  F64(account.held(store)) / F64(heat.per_degree)
}

// The degrees that a plot's soil and pool hold between them.
pub fn degrees_on(account: Heat, plot: Plot) -> F64 {
  degrees_in(account, soil(plot)) + degrees_in(account, pool(plot))
}

fn Field.gather(self, edit account: Heat, plot: Plot, sunshine: F64, seconds: F64) {
  claim account.follows(old account) and account.differs_only_at(plot, old account)
  claim account.has_same_air(old account)
  claim if sunshine == 0.0 or @shade == 1.0 { account.from_sun == old account.from_sun }

  taken_in = full_sun * sunshine * (1.0 - @shade) * @cover.darkness * seconds
  account.shine(plot, heat.of_degrees(taken_in))
  given_up = degrees_in(account, soil(plot)) * seconds / @cover.lag
  account.pass(soil(plot), pool(plot), heat.of_degrees(given_up))
  account.radiate(pool(plot), heat.of_degrees(degrees_in(account, pool(plot)) * leak * seconds))
}

// The soil gives its pool whatever that lacks for this step of a plume that draws on it.
fn Field.top_up_pool(self, edit account: Heat, plot: Plot, seconds: F64) {
  claim account.follows(old account) and account.differs_only_at(plot, old account)
  claim account.has_same_air(old account)

  // No heat is made for a full plume. What its pool gains, its own soil loses.
  claim account.from_sun == old account.from_sun and account.to_sky == old account.to_sky
  claim account.held(soil(plot)) + account.held(pool(plot))
    == old account.held(soil(plot)) + old account.held(pool(plot))

  // It only goes short when the soil has nothing left, and no other plume takes anything.
  claim if @plume is some(plume) and plume.draws_on_soil {
    needed = max(heat.of_degrees(plume.due_in(seconds)), old account.held(pool(plot)))
    account.held(pool(plot))
      == min(needed, old account.held(soil(plot)) + old account.held(pool(plot)))
  } else {
    identical(account, old account)
  }

  if @plume is some(plume) and plume.draws_on_soil {
    lack = heat.of_degrees(plume.due_in(seconds)) - account.held(pool(plot))
    if lack > 0 { account.pass(soil(plot), pool(plot), lack) }
  }
}

// A plume's foot wanders from side to side, which makes it curl. One that's too far from the
// glider to have any cells over it gives its heat straight to the sky.
fn Field.feed_plume(edit self, edit account: Heat, plot: Plot, has_air: Bool, seconds: F64) {
  // Whatever a plume gives to the air or the sky, its own pool spends.
  claim account.in_air() + account.to_sky - (old account.in_air() + old account.to_sky)
    == old account.held(pool(plot)) - account.held(pool(plot))
  claim account.held(soil(plot)) == old account.held(soil(plot))
  claim account.follows(old account) and account.differs_only_at(plot, old account)
  claim if old @plume is none {
    identical(account, old account) and identical(self, old self)
  }

  claim if not has_air { account.has_same_air(old account) }
  claim identical(self, Field { ..old self, plume: @plume })

  // No plume is over in its first step.
  claim if old @plume is some(begun) and begun.progress == 0.0 and 0.0 <= seconds <= 1.0 {
    @plume is not none
  }

  plume = @plume else return
  (progress, due) = (plume.progress_after(seconds), plume.due_in(seconds))
  spent = min(due, degrees_in(account, pool(plot)))
  if has_air {
    wander = (progress * 15.0).sin() * (if plot % 2 == 0 { 2.2 } else { -2.2 })
    pour(edit account, plot, land.middle_of(plot) + plume.offset + wander, spent)
  } else {
    account.radiate(pool(plot), heat.of_degrees(spent))
  }

  owed = if plume.draws_on_soil { due - spent } else { 0.0 }
  @plume = if progress < 1.0 { Plume { ..plume, progress, owed } } else { none }
}

fn Plume.progress_after(self, seconds: F64) -> F64 { min(@progress + seconds / plume_seconds, 1.0) }

// The degrees that it should give in its next step.
fn Plume.due_in(self, seconds: F64) -> F64 {
  @heat * (share_spent(@progress_after(seconds)) - share_spent(@progress)) + @owed
}

// A plume is fed strongly at first, and then trails off.
fn share_spent(progress: F64) -> F64 { (progress * pi / 2.0).sin() }

// How a plume's heat is shared among the columns at its foot.
const foot: [F64; _] = [0.06, 0.16, 0.28, 0.28, 0.16, 0.06]
const foot_rows = 3

// A foot's middle is always on its own plot, since an offset and a wander add up to less than half
// of one. Those are floats, so the clamp says it where a proof can see it.
fn pour(edit account: Heat, plot: Plot, x: F64, degrees: F64) {
  claim account.in_air() - old account.in_air()
    == old account.held(pool(plot)) - account.held(pool(plot))
  claim account.to_sky == old account.to_sky
  claim account.held(soil(plot)) == old account.held(soil(plot))
  claim account.follows(old account) and account.differs_only_at(plot, old account)

  first = x.round().to_int_clamped(plot * plot_width, (plot + 1) * plot_width) - foot.size / 2
  for k, share in foot {
    for row in 0..foot_rows {
      cell = grid.cell(grid.column_at(first + k), row)
      account.pass(pool(plot), heat.air(cell), heat.of_degrees(degrees * share / F64(foot_rows)))
    }
  }
}
