// Why the part of a case that one plan has made stays right while other plans add to it.

part of plan

proof fn other_settings_stay(plan: Plan, before: [Setting], after: [Setting]) {
  require plan.extended(before, after)

  claim every name: Text {
    plan.names.has(name) or value_of(before, name) == value_of(after, name)
  }
}

proof fn row_stays(plan: Plan, index: Int, a: [Setting], b: [Setting]) {
  require every name in plan.names { value_of(a, name) == value_of(b, name) }

  claim plan.is_row(index, a) == plan.is_row(index, b)

  match plan.shape {
    :axis(name, _) => {
      prove plan.names.has(name)
      prove value_of(a, name) == value_of(b, name)
    }
    :cross(left, right) => if right.length is some(width) {
      row_stays(left, index / width, a, b)
      row_stays(right, index % width, a, b)
    }
    :pair(left, right) => {
      row_stays(left, index, a, b)
      row_stays(right, index, a, b)
    }
    :chain(left, right) => if left.length is some(length) {
      row_stays(left, index, a, b)
      row_stays(right, index - length, a, b)
    }
    else => {}
  }
}

proof fn first_row_stays(plan: Plan, a: [Setting], b: [Setting]) {
  require agree_on(plan.names, a, b)

  claim plan.first_row(a) == plan.first_row(b)

  prove every index: Int { plan.is_row(index, a) == plan.is_row(index, b) } by {
    row_stays(plan, index, a, b)
  }
}

// A row has just one value for each of the plan's names.
proof fn rows_agree(plan: Plan, index: Int, a: [Setting], b: [Setting]) {
  claim if plan.is_row(index, a) and plan.is_row(index, b) { agree_on(plan.names, a, b) }

  match plan.shape {
    :cross(left, right) => if right.length is some(width) {
      rows_agree(left, index / width, a, b)
      rows_agree(right, index % width, a, b)
    }
    :pair(left, right) => {
      rows_agree(left, index, a, b)
      rows_agree(right, index, a, b)
    }
    :chain(left, right) => if left.length is some(length) {
      rows_agree(left, index, a, b)
      rows_agree(right, index - length, a, b)
    }
    else => {}
  }
}

proof fn case_stays(plan: Plan, a: [Setting], b: [Setting]) {
  require every name in plan.names { value_of(a, name) == value_of(b, name) }
  require every name in plan.tested { value_of(a, name) == value_of(b, name) }

  claim plan.allows(a) == plan.allows(b)
  claim plan.route(a) == plan.route(b)

  match plan.shape {
    :nothing => {}
    :axis(_, _) | :pair(_, _) => if plan.length is some(length) {
      prove every index in 0..length { plan.is_row(index, a) == plan.is_row(index, b) } by {
        row_stays(plan, index, a, b)
      }
    }
    :cross(left, right) | :chain(left, right) => {
      case_stays(left, a, b)
      case_stays(right, a, b)
    }
    :except(inner, condition) => {
      case_stays(inner, a, b)
      only_mentions_matter(condition, a, b)
    }
    :conditional(condition, then, otherwise) => {
      case_stays(then, a, b)
      case_stays(otherwise, a, b)
      only_mentions_matter(condition, a, b)
    }
  }
}

// If a plan has rows, each of its cases is one of them.
proof fn case_is_row(plan: Plan, case: [Setting]) {
  require plan.length is not none, plan.allows(case)

  claim plan.is_row(plan.first_row(case).index, case)

  match plan.shape {
    :cross(left, right) => if right.length is some(width) {
      case_is_row(left, case)
      case_is_row(right, case)
      prove plan.is_row(left.first_row(case).index * width + right.first_row(case).index, case)
    }
    :chain(left, right) => if left.allows(case) and plan.has_only(left, case) {
      case_is_row(left, case)
      prove plan.is_row(left.first_row(case).index, case)
    } else if left.length is some(length) {
      case_is_row(right, case)
      prove plan.is_row(length + right.first_row(case).index, case)
    }
    else => {}
  }
}
