// Teaches the two touches, one after the other, and then keeps quiet.
import ./sim/world { Touch }

pub table Lesson | words: Str {
  nudging        | "Tap a golden pool, a little ahead of the glider, and its warm air will rise."
  shading        | "Now drag a cloud. Shade holds a full pool until you want it, and sun fills an empty one."
  finished       | ""
}

pub fn Lesson.after(self, touch: Touch) -> Lesson {
  match (self, touch) {
    (:nudging, :nudge(_)) => :shading
    (:shading, :shade(_, _)) => :finished
    else => self
  }
}

expect Lesson.nudging.after(:shade(0, 0.0)) == :nudging
expect Lesson.nudging.after(:nudge(0.0)).after(:shade(0, 0.0)) == :finished
