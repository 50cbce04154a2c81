import shading { Vec2 }
import ./hand { point_for, view_after }

// A world whose clock stands still, so that only a touch can move a cloud.
data Table { world: World, players: Players = Players(), view: View = view_after(0, 0) }

fn Table.tick(edit self) -> Touch? {
  touch = @players.next_touch(@world, @view)
  @world.touch(touch)
  touch
}

// The point in the sky whose shade falls at x.
fn Table.point_over(self, x: F64) -> Vec2 { point_for(@view, x + F64(@view.sun_lean()) * 50.0, 50) }

test "a tap on one cloud, just after a tap on another, leaves the first where it is" {
  var table = Table { world: World(11) }
  before = copy table.world.clouds.shadows
  for id in [0, 1] {
    table.players.hand.put_down(table.point_over(before[id]))
    table.players.hand.lift()
    for _ in 0..15 { _ = table.tick() }
  }

  expect (table.world.clouds.shadows[0] - before[0]).abs() < 0.01 and table.world.clouds.held == 1
}
