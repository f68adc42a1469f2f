// Making a plan's cases, one at a time.

part of plan

// Adds the settings of the case that the odometer stands at.
pub fn Plan.walk(self, edit odometer: Odometer, edit settings: List<Setting>) {
  match @shape {
    :axis(_, _) | :pair(_, _) => @add_row(odometer.choose(@row_count()), edit settings)
    :cross(left, right) => {
      left.walk(edit odometer, edit settings)
      right.walk(edit odometer, edit settings)
    }
    :chain(left, right) => if odometer.choose(2) == 0 {
      left.walk(edit odometer, edit settings)
    } else {
      right.walk(edit odometer, edit settings)
    }
  }
}
