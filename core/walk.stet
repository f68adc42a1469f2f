// Making a plan's cases, one at a time.

part of plan

// Adds the settings that the odometer stands at, and returns whether they make a case. It stops
// choosing as soon as they can't, so the odometer skips all that would have followed.
pub fn Plan.walk(self, edit odometer: Odometer, edit settings: List<Setting>) -> Bool {
  proved require @can_extend(settings)
  claim @extended(old settings, settings)

  match @shape {
    :nothing => true
    :axis(_, _) | :pair(_, _) => {
      index = odometer.choose(@row_count())
      @add_row(index, edit settings)
      @find_row(settings, 0) == index
    }
    :cross(left, right) =>
      left.walk(edit odometer, edit settings) and right.walk(edit odometer, edit settings)
    :chain(left, right) => if odometer.choose(2) == 0 {
      left.walk(edit odometer, edit settings)
    } else {
      right.walk(edit odometer, edit settings) and not @gives_by(left, settings)
    }
    :except(inner, condition) =>
      inner.walk(edit odometer, edit settings) and not condition.holds(settings)
    :choice(condition, then, otherwise) => if condition.holds(settings) {
      then.walk(edit odometer, edit settings)
    } else {
      otherwise.walk(edit odometer, edit settings)
    }
  }
}
