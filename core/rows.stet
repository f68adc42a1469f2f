// A plan that has a length is like a table, whose rows can be looked up by their index. That's how
// the two sides of a pair are lined up.

part of plan

fn Plan.row_count(self) -> Count { @length else no_rows() }

fn no_rows() -> never { panic("only a plan with a length has rows") }

fn Plan.row(self, index: Int) -> List<Setting> {
  var settings = List<Setting>()
  @add_row(index, edit settings)
  settings
}

// Adds the settings of one row.
fn Plan.add_row(self, index: Int, edit settings: List<Setting>) {
  require 0 <= index < @row_count()
  proved require @can_extend(settings)
  claim @extended(old settings, settings)
  claim @is_row(index, settings)

  match @shape {
    :nothing => {}
    :axis(name, values) => settings.push(Setting { name, value: values.at(index) })
    :cross(left, right) => {
      left.add_row(index / right.row_count(), edit settings)
      spec midway = settings
      right.add_row(index % right.row_count(), edit settings)
      proof row_stays(left, index / right.row_count(), midway, settings)
    }
    :pair(left, right) => {
      left.add_row(index, edit settings)
      spec midway = settings
      right.add_row(index, edit settings)
      proof row_stays(left, index, midway, settings)
    }
    :chain(left, right) => if index < left.row_count() {
      left.add_row(index, edit settings)
    } else {
      right.add_row(index - left.row_count(), edit settings)
    }
    :except(_, _) | :conditional(_, _, _) => no_rows()
  }
}
