// Making a plan's cases, one at a time.

part of plan

// Adds the settings that the odometer stands at, and returns whether they make a case. It stops
// choosing as soon as they can't, so the odometer skips all that would have followed.
pub fn Plan.walk(self, edit odometer: Odometer, edit settings: List<Setting>) -> Bool {
  proved require @can_extend(settings)
  claim @extended(old settings, settings)
  claim if result { @allows(settings) }

  match @shape {
    :nothing => true
    :axis(_, _) | :pair(_, _) => {
      index = odometer.choose(@row_count())
      @add_row(index, edit settings)
      @find_row(settings, 0) == index
    }
    :cross(left, right) => {
      if not left.walk(edit odometer, edit settings) { return false }
      spec midway = settings
      is_case = right.walk(edit odometer, edit settings)
      proof other_settings_stay(right, midway, settings)
      proof case_stays(left, midway, settings)
      is_case
    }
    :chain(left, right) => if odometer.choose(2) == 0 {
      left.walk(edit odometer, edit settings)
    } else {
      right.walk(edit odometer, edit settings) and not @gives_by(left, settings)
    }
    :except(inner, condition) =>
      inner.walk(edit odometer, edit settings) and not condition.holds(settings)
    :choice(condition, then, otherwise) => {
      is_case = if condition.holds(settings) {
        then.walk(edit odometer, edit settings)
      } else {
        otherwise.walk(edit odometer, edit settings)
      }

      proof other_settings_stay(self, old settings, settings)
      proof only_mentions_matter(condition, old settings, settings)
      is_case
    }
  }
}
