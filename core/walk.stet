// Making a plan's cases, one at a time.

part of plan

// Adds the settings that the odometer stands at, and returns whether they make a case. It stops
// choosing as soon as they can't, so the odometer skips all that would have followed.
pub fn Plan.walk(self, edit odometer: Odometer, edit settings: List<Setting>) -> Bool {
  spec start = progress(old odometer, old settings)

  proved require @can_extend(settings)
  claim @is_walk(start, progress(odometer, settings), result)
  claim every route: Route {
    odometer.has_passed(route) == (old odometer).has_passed(route)
  }

  match @shape {
    :nothing => true
    :axis(_, _) | :pair(_, _) => {
      index = odometer.choose(@row_count())
      @add_row(index, edit settings)
      is_first = @find_row(settings, 0) == index
      proof row_walk(self, index, start, progress(odometer, settings), is_first)
      is_first
    }
    :cross(left, right) => {
      if not left.walk(edit odometer, edit settings) {
        proof stopped_walk(self, start, progress(odometer, settings))
        return false
      }

      spec midway = progress(odometer, settings)
      is_case = right.walk(edit odometer, edit settings)
      proof cross_walk(self, start, midway, progress(odometer, settings), is_case)
      is_case
    }
    :chain(left, right) => if odometer.choose(2) == 0 {
      spec midway = progress(odometer, settings)
      is_case = left.walk(edit odometer, edit settings)
      proof left_walk(self, start, midway, progress(odometer, settings), is_case)
      is_case
    } else {
      spec midway = progress(odometer, settings)
      is_case = right.walk(edit odometer, edit settings)
      proof right_walk(self, start, midway, progress(odometer, settings), is_case)
      is_case and not @gives_by(left, settings)
    }
    :except(inner, condition) => {
      is_case = inner.walk(edit odometer, edit settings)
      proof except_walk(self, start, progress(odometer, settings), is_case)
      is_case and not condition.holds(settings)
    }
    :conditional(condition, then, otherwise) => {
      is_case = if condition.holds(settings) {
        then.walk(edit odometer, edit settings)
      } else {
        otherwise.walk(edit odometer, edit settings)
      }

      proof conditional_walk(self, start, progress(odometer, settings), is_case)
      is_case
    }
  }
}
