// The way from sunlight to a plume. The sun warms a plot's soil, the soil warms a pool of air that
// clings to it, and the pool breaks loose when it's ripe or when it's nudged.
import math { pi }
import ../rules/grid { Cell, Plot, open_columns, plot_count, plot_width }
import ../rules/heat { Heat, pool, soil }
import ./clouds { Clouds }
import ./land { Cover }

// Amounts of heat are given here as the degrees by which they'd warm one cell. The first is what
// full sun gives a black plot in a second.
const full_sun = 19.0
pub const ripe_pool = 300.0
const least_ripeness = 0.15

// The share of its heat that a pool loses to the sky each second.
const leak = 1.0 / 40.0

// A pool that's at least this shaded lies still, however ripe it is.
const shade_to_hold = 0.5

const release_seconds = 11.0

// A pool that's breaking loose. `offset` is where, in cells from the middle of its plot, `heat` is
// all that it will give, and `progress` runs from 0.0 to 1.0. One that `draws_on_soil` goes on
// when its pool is dry. If the soil runs dry too, what's `owed` is made up as the sun gives more.
pub data Release {
  offset: F64,
  heat: F64,
  progress: F64 = 0.0,
  draws_on_soil: Bool = false,
  owed: F64 = 0.0,
}

// `ripeness` is how full the pool is, and reaches 1.0 when it's ready to break loose by itself.
pub data Field { cover: Cover, shade: F64 = 0.0, ripeness: F64 = 0.0, release: Release? = none }

pub type Ground { pub readonly fields: List<Field> } where fields.size == plot_count
  claim every method { @has_same_covers(old self) }

pub spec fn Ground.has_same_covers(self, before: Ground) -> Bool {
  every plot in 0..plot_count { @fields[plot].cover == before.fields[plot].cover }
}

pub fn Ground.of(covers: [Cover]) -> Ground {
  Ground { fields: List.filled_by(plot_count, plot => Field { cover: covers[plot] }) }
}

pub fn Field.is_held(self) -> Bool { @shade >= shade_to_hold }

pub fn Field.can_be_nudged(self) -> Bool { @release is none and @ripeness >= least_ripeness }

// Whether this is the field `before`, after a nudge. Its pool has begun to break loose, if there's
// enough of it and it hadn't already. In the evening any pool of a wood's or a pond's is enough,
// and only then is the soil called on, for a full plume. Nothing else has changed.
pub spec fn Field.is_nudged(self, before: Field, is_evening: Bool) -> Bool {
  is_full = is_evening and (before.cover == :wood or before.cover == :pond)
  if before.release is none and (is_full or before.ripeness >= least_ripeness) {
    @release is some(release)
      and release.progress == 0.0
      and release.draws_on_soil == is_full
      and identical(release.heat, promised_heat(before.ripeness, is_full))
      and identical(self, Field { ..before, release })
  } else {
    identical(self, before)
  }
}

// The degrees that a nudge asks of a pool that's this ripe.
spec fn promised_heat(ripeness: F64, is_full: Bool) -> F64 {
  from_pool = ripeness * 300.0 * min(ripeness, 1.0)
  if is_full { max(from_pool, 300.0) } else { from_pool }
}

pub fn Ground.nudge(edit self, x: F64, is_evening: Bool = false) {
  claim every plot in 0..plot_count {
    (was, now) = ((old @fields)[plot], @fields[plot])
    if plot == land.plot_at(x) { now.is_nudged(was, is_evening) } else { identical(now, was) }
  }

  edit field = @fields[land.plot_at(x)]
  offset = x - land.middle_of(land.number_at(x))
  if is_evening and field.cover.saves_warmth() and field.release is none {
    field.break_loose(offset)
    field.call_on_soil()
  } else if field.can_be_nudged() {
    field.break_loose(offset)
  }
}

// A thin pool clings to the ground. Of one that's half full only half comes away, in a feeble puff.
fn Field.break_loose(edit self, offset: F64) {
  // A plume is never promised more heat than its pool holds.
  claim if 0.0 <= @ripeness <= 1000.0 {
    @release is some(release) and 0.0 <= release.heat <= @ripeness * ripe_pool + 0.001
  }

  loose = @ripeness * ripe_pool * min(@ripeness, 1.0)
  @release = Release { offset: offset.clamp(-3.5, 3.5), heat: loose }
}

// Makes its plume a full one, if it isn't more than that already.
fn Field.call_on_soil(edit self) {
  if edit @release is some(release) {
    release.heat = max(release.heat, ripe_pool)
    release.draws_on_soil = true
  }
}

// The air's open columns cover the stretch of country that begins at `air_start`.
pub fn Ground.step(
  edit self,
  edit account: Heat,
  clouds: Clouds,
  sunshine: F64,
  air_start: F64,
  seconds: F64,
) {
  claim account.follows(old account)
  claim if sunshine == 0.0 { account.from_sun == old account.from_sun }

  // Air is only warmed just over a pool that's breaking loose, and the ground never cools it.
  claim every cell: Cell {
    account.held(heat.air(cell)) == (old account).held(heat.air(cell))
      or (account.held(heat.air(cell)) > (old account).held(heat.air(cell))
        and any plot in 0..plot_count {
          grid.is_just_over(plot, cell)
            and is_under_air(plot, air_start)
            and (old @fields)[plot].is_loose_under(clouds.shade_on(plot))
        })
  }

  claim @obeys_shade(old self, account, old account)

  // Every field has its own shade, and shows how full its own pool is.
  claim every plot in 0..plot_count {
    identical(@fields[plot].shade, clouds.shade_on(plot))
      and identical(@fields[plot].ripeness, degrees_in(account, pool(plot)) / ripe_pool)
  }

  for plot in 0..plot_count {
    invariant every later in plot..plot_count {
      identical(@fields[later], (old @fields)[later])
        and account.held(soil(later)) == (old account).held(soil(later))
        and account.held(pool(later)) == (old account).held(pool(later))
    }

    // A later plot's step leaves an earlier one as its own step did.
    invariant every done in 0..plot {
      @fields[done].shade != 1.0 or has_not_warmed(done, account, old account)
    }

    has_air = is_under_air(plot, air_start)
    @fields[plot].step(edit account, plot, clouds.shade_on(plot), sunshine, has_air, seconds)
  }
}

// Whether, since `before`, every pool that's unripe or shaded has lain still, and no field that's
// in full shade has gained any heat.
pub spec fn Ground.obeys_shade(self, before: Ground, account: Heat, earlier: Heat) -> Bool {
  every plot in 0..plot_count {
    field = @fields[plot]
    (field.release is none or before.fields[plot].is_loose_under(field.shade))
      and (field.shade != 1.0 or has_not_warmed(plot, account, earlier))
  }
}

spec fn has_not_warmed(plot: Plot, account: Heat, earlier: Heat) -> Bool {
  account.held(soil(plot)) <= earlier.held(soil(plot))
    and account.held(soil(plot)) + account.held(pool(plot))
      <= earlier.held(soil(plot)) + earlier.held(pool(plot))
}

// Whether its pool is on its way up already, or would go by itself with this much shade on it.
pub spec fn Field.is_loose_under(self, shade: F64) -> Bool {
  @release is not none or (@ripeness >= 1.0 and not (shade >= shade_to_hold))
}

fn Field.step(
  edit self,
  edit account: Heat,
  plot: Plot,
  shade: F64,
  sunshine: F64,
  has_air: Bool,
  seconds: F64,
) {
  claim account.follows(old account) and account.differs_only_at(plot, old account)
  claim identical(@shade, shade)
    and identical(@ripeness, degrees_in(account, pool(plot)) / ripe_pool)

  // Without sunlight, a field gains nothing.
  claim if sunshine == 0.0 or shade == 1.0 {
    account.from_sun == old account.from_sun and has_not_warmed(plot, account, old account)
  }

  // A plot that has no cells over it warms none.
  claim if not has_air { account.has_same_air(old account) }

  // A pool that's unripe or shaded lies still until it's nudged.
  claim (old self).is_loose_under(shade) or (@release is none and account.has_same_air(old account))

  // And one that's ripe and in the open does break loose.
  claim if old @release is none and (old self).is_loose_under(shade) and 0.0 <= seconds <= 1.0 {
    @release is not none
  }

  // A plume goes on as it began, and one that begins by itself leaves the soil alone.
  claim if @release is some(now) {
    if old @release is some(was) {
      identical(now.heat, was.heat) and now.draws_on_soil == was.draws_on_soil
    } else {
      not now.draws_on_soil
    }
  }

  @shade = shade
  @gather(edit account, plot, sunshine, seconds)
  if @ripeness >= 1.0 and @release is none and not @is_held() { @break_loose(0.0) }
  @top_up_pool(edit account, plot, seconds)
  @feed_plume(edit account, plot, has_air, seconds)
  @ripeness = degrees_in(account, pool(plot)) / ripe_pool
}

fn is_under_air(plot: Plot, air_start: F64) -> Bool {
  half = F64(open_columns) / 2.0
  land.gap(air_start + half, land.middle_of(plot)).abs() < half
}

fn degrees_in(account: Heat, store: heat.Store) -> F64 {
  F64(account.held(store)) / F64(heat.per_degree)
}

// The degrees that a plot's soil and pool hold between them.
pub fn degrees_on(account: Heat, plot: Plot) -> F64 {
  degrees_in(account, soil(plot)) + degrees_in(account, pool(plot))
}

fn Field.gather(self, edit account: Heat, plot: Plot, sunshine: F64, seconds: F64) {
  claim account.follows(old account) and account.differs_only_at(plot, old account)
  claim account.has_same_air(old account)
  claim if sunshine == 0.0 or @shade == 1.0 { account.from_sun == old account.from_sun }

  taken_in = full_sun * sunshine * (1.0 - @shade) * @cover.darkness * seconds
  account.shine(plot, heat.of_degrees(taken_in))
  given_up = degrees_in(account, soil(plot)) * seconds / @cover.lag
  account.pass(soil(plot), pool(plot), heat.of_degrees(given_up))
  account.radiate(pool(plot), heat.of_degrees(degrees_in(account, pool(plot)) * leak * seconds))
}

// The soil gives its pool whatever that lacks for this step of a plume that draws on it.
fn Field.top_up_pool(self, edit account: Heat, plot: Plot, seconds: F64) {
  claim account.follows(old account) and account.differs_only_at(plot, old account)
  claim account.has_same_air(old account)

  // No heat is made for a full plume. What its pool gains, its own soil loses.
  claim account.from_sun == old account.from_sun and account.to_sky == old account.to_sky
  claim account.held(soil(plot)) + account.held(pool(plot))
    == old account.held(soil(plot)) + old account.held(pool(plot))

  // It only goes short when the soil has nothing left, and no other plume takes anything.
  claim if @release is some(release) and release.draws_on_soil {
    needed = max(heat.of_degrees(release.due_in(seconds)), old account.held(pool(plot)))
    account.held(pool(plot))
      == min(needed, old account.held(soil(plot)) + old account.held(pool(plot)))
  } else {
    identical(account, old account)
  }

  if @release is some(release) and release.draws_on_soil {
    lack = heat.of_degrees(release.due_in(seconds)) - account.held(pool(plot))
    if lack > 0 { account.pass(soil(plot), pool(plot), lack) }
  }
}

// A plume's foot wanders from side to side, which makes it curl. One that's too far from the
// glider to have any cells over it gives its heat straight to the sky.
fn Field.feed_plume(edit self, edit account: Heat, plot: Plot, has_air: Bool, seconds: F64) {
  // Whatever a plume gives to the air or the sky, its own pool spends.
  claim account.in_air() + account.to_sky - (old account.in_air() + old account.to_sky)
    == old account.held(pool(plot)) - account.held(pool(plot))
  claim account.held(soil(plot)) == old account.held(soil(plot))
  claim account.follows(old account) and account.differs_only_at(plot, old account)
  claim if old @release is none {
    identical(account, old account) and identical(self, old self)
  }

  claim if not has_air { account.has_same_air(old account) }
  claim identical(self, Field { ..old self, release: @release })

  // No plume is over in its first step.
  claim if old @release is some(begun) and begun.progress == 0.0 and 0.0 <= seconds <= 1.0 {
    @release is not none
  }

  release = @release else return
  (progress, due) = (release.progress_after(seconds), release.due_in(seconds))
  spent = min(due, degrees_in(account, pool(plot)))
  if has_air {
    wander = (progress * 15.0).sin() * (if plot % 2 == 0 { 2.2 } else { -2.2 })
    pour(edit account, plot, land.middle_of(plot) + release.offset + wander, spent)
  } else {
    account.radiate(pool(plot), heat.of_degrees(spent))
  }

  owed = if release.draws_on_soil { due - spent } else { 0.0 }
  @release = if progress < 1.0 { Release { ..release, progress, owed } } else { none }
}

fn Release.progress_after(self, seconds: F64) -> F64 {
  min(@progress + seconds / release_seconds, 1.0)
}

// The degrees that it should give in its next step.
fn Release.due_in(self, seconds: F64) -> F64 {
  @heat * (share_spent(@progress_after(seconds)) - share_spent(@progress)) + @owed
}

// A plume is fed strongly at first, and then trails off.
fn share_spent(progress: F64) -> F64 { (progress * pi / 2.0).sin() }

// How a plume's heat is shared among the columns at its foot.
const foot: [F64; _] = [0.06, 0.16, 0.28, 0.28, 0.16, 0.06]
const foot_rows = 3

// A foot's middle is always on its own plot, since an offset and a wander add up to less than half
// of one. Those are floats, so the clamp says it where a proof can see it.
fn pour(edit account: Heat, plot: Plot, x: F64, degrees: F64) {
  claim account.in_air() - old account.in_air()
    == old account.held(pool(plot)) - account.held(pool(plot))
  claim account.to_sky == old account.to_sky
  claim account.held(soil(plot)) == old account.held(soil(plot))
  claim account.follows(old account) and account.differs_only_at(plot, old account)

  first = x.round().to_int_clamped(plot * plot_width, (plot + 1) * plot_width) - foot.size / 2
  for k, share in foot {
    for row in 0..foot_rows {
      cell = grid.cell(grid.column_at(first + k), row)
      account.pass(pool(plot), heat.air(cell), heat.of_degrees(degrees * share / F64(foot_rows)))
    }
  }
}
