// What stands on the fields: trees, houses, sheep and the like. They're only scenery, so they have
// no state, and each plot's seed says where they go.
import shading { Quad, Vec2, random, vec2 }
import ./fields { Patch, half_width }
import ./view { View }

pub type Kind = bush | tree | poplar | house | church | windmill | sheep | bale | boat | reeds

// A prop is drawn in a square from (-1, 0) to (1, 2), in units of `size`. `luck` runs from 0.0 to
// 1.0, and picks its color and proportions.
pub data Prop { kind: Kind, foot: Vec2, size: F32, luck: F32 }

pub fn Prop.quad(self) -> Quad { Quad.square(@foot + vec2(0, @size * 0.9), @size * 1.1) }

// Where a place in the picture is in the prop's own square.
pub fn Prop.spot_of(self, at: Vec2) -> Vec2 { (at - @foot) / @size }

// Sets props on one plot. Each one that's placed draws the plot's next random numbers.
data Planter { view: View, patch: Patch, props: List<Prop> = [] }

fn Planter.luck(self, which: Int) -> F32 { random(@patch.seed * 7 + @props.size * 5 + which) }

// `x` is from the middle of the plot, and the prop is put up to `scatter` away from there.
fn Planter.place(edit self, kind: Kind, x: F32, depth: F32, size: F32, scatter: F32 = 0.5) {
  (across, nearer) = (x + (@luck(0) * 2 - 1) * scatter, depth + (@luck(1) - 0.5) * scatter)
  @props.push(Prop {
    kind,
    foot: @view.on_ground(@patch.middle + across, nearer),
    size: size * (0.85 + @luck(2) * 0.3) * (1 + nearer * 0.03),
    luck: @luck(3),
  })
}

// From far to near.
pub fn on(patches: [Patch], view: View) -> List<Prop> {
  patches
    .flat_map(patch => {
      var planter = Planter { view, patch }
      planter.plant_hedges()
      planter.furnish()
      planter.props
    })
    .sorted_by(prop => -prop.foot.y)
}

fn Planter.plant_hedges(edit self) {
  for k in 0..12 { @place(:bush, F32(k) - half_width, 0.25, 0.75, scatter: 0.3) }
  for k in 1..14 {
    @place(:bush, half_width, F32(k) * 0.75, 0.62, scatter: 0.15)
  }

  if @luck(4) < 0.7 {
    @place(if @luck(4) < 0.35 { :poplar } else { :tree }, half_width, 0.6, 2)
  }
}

fn Planter.furnish(edit self) {
  match @patch.cover {
    :plowed => {}
    :roofs => @build_village()
    :wheat => {
      if @luck(4) < 0.5 { @place(:windmill, -3.6, 1.2, 3.2) }
      for k in 0..3 { @place(:bale, F32(k) * 3 - 3, 6, 0.8, scatter: 2) }
    }
    :meadow => for k in 0..6 {
      @place(:sheep, F32(k % 3) * 3 - 3, 3 + F32(k / 3) * 3.5, 0.75, scatter: 1.6)
    }
    :wood => for k in 0..16 {
      kind = if @luck(4) < 0.2 { Kind.poplar } else { Kind.tree }
      @place(
        kind,
        F32(k % 4) * 2.7 - 4 + F32(k / 4 % 2) * 0.6,
        2.6 + F32(k / 4) * 2.1,
        1.6,
        scatter: 0.8,
      )
    }
    :pond => {
      @place(:boat, (@view.time * 0.13 + @luck(4) * 9).sin() * 2.4, 4.4, 1.15)
      for k in 0..4 { @place(:reeds, F32(k) * 2.6 - 4, 7.3, 0.9, scatter: 0.8) }
    }
  }
}

fn Planter.build_village(edit self) {
  @place(:church, 3.4, 1.2, 2.9)
  for k in 0..5 {
    side: F32 = if k % 2 == 0 { -1 } else { 1 }
    @place(:house, side * 3.3, 2.2 + F32(k) * 1.55, 1.55, scatter: 0.7)
  }
}
