// Making a plan's cases, one at a time.

part of plan

// Adds the settings of the case that the odometer stands at.
pub fn Plan.walk(self, edit odometer: Odometer, edit settings: List<Setting>) {
  match @shape {
    :axis(name, values) => {
      settings.push(Setting { name, value: values.at(odometer.choose(values.size)) })
    }
    :cross(left, right) => {
      left.walk(edit odometer, edit settings)
      right.walk(edit odometer, edit settings)
    }
  }
}
