// Teaches the two touches, one after the other, in words and with rings, and then keeps quiet.
import ./controls
import ./draw/marks { Mark }
import ./draw/view { View }
import ./sim/helper
import ./sim/world { Touch, World }

table Lesson | words: Str {
  nudging    | "Tap a golden pool, a little ahead of the glider, and its warm air will rise."
  shading    | "Now drag a cloud. Shade holds a full pool until you want it, and sun fills an empty one."
  finished   | ""
}

fn Lesson.after(self, touch: Touch) -> Lesson {
  match (self, touch) {
    (:nudging, :nudge(_)) => :shading
    (:shading, :shade(_, _)) => :finished
    else => self
  }
}

expect Lesson.nudging.after(:shade(0, 0.0)) == :nudging
expect Lesson.nudging.after(:nudge(0.0)).after(:shade(0, 0.0)) == :finished

// It lasts through every new morning, until the page is reloaded.
var lesson = Lesson.nudging

// Pass only the player's own touches, since the helper's teach nothing.
pub fn move_on(touches: [Touch]) {
  for touch in touches { @lesson = @lesson.after(touch) }
}

// Until the lessons are over, rings close in on a pool when it's time to nudge it.
pub fn rings(world: World, view: View) -> List<Mark> {
  if @lesson == :finished or not world.flight.is_aloft(world.ticks) { return [] }
  x = helper.pool_to_nudge(world) else return []
  marks.beacon(F32(x), view.time)
}

pub view Advice() {
  if @lesson == :finished or controls.is_watching { return }
  <hgroup class="advice">
    if @lesson == :nudging { <h1>"Never Quite Landing"</h1> }
    <p role="status">{@lesson.words}</p>
  </hgroup>
}
