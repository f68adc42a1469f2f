// The terms that a plan's claims are written in. None of this is compiled.

part of plan

spec fn Shape.may_set(self, name: Text) -> Bool {
  match self {
    :nothing => false
    :axis(own, _) => name == own
    :cross(left, right) | :pair(left, right) | :chain(left, right) | :conditional(_, left, right) =>
      left.names.has(name) or right.names.has(name)
    :except(inner, _) => inner.names.has(name)
  }
}

spec fn Shape.may_test(self, name: Text) -> Bool {
  match self {
    :nothing | :axis(_, _) => false
    :cross(left, right) | :pair(left, right) | :chain(left, right) =>
      left.tested.has(name) or right.tested.has(name)
    :except(inner, condition) => inner.tested.has(name) or condition.mentions(name)
    :conditional(condition, then, otherwise) =>
      condition.mentions(name) or then.tested.has(name) or otherwise.tested.has(name)
  }
}

// Nothing is set after a condition has tested it, so a condition's answer stays true of the whole
// case.
spec fn Shape.sets_before_testing(self) -> Bool {
  match self {
    :cross(left, right) | :pair(left, right) => are_apart(left.tested, right.names)
    :conditional(condition, _, _) => every name: Text {
      not (condition.mentions(name) and @may_set(name))
    }
    :nothing | :axis(_, _) | :chain(_, _) | :except(_, _) => true
  }
}

// Two plans that add to the same case have no setting in common.
spec fn Shape.keeps_names_apart(self) -> Bool {
  match self {
    :cross(left, right) | :pair(left, right) => are_apart(left.names, right.names)
    :nothing | :axis(_, _) | :chain(_, _) | :except(_, _) | :conditional(_, _, _) => true
  }
}

spec fn Shape.pairs_evenly(self) -> Bool {
  if self is :pair(left, right) {
    left.length is not none and left.length == right.length
  } else {
    true
  }
}

spec fn Shape.has_rows(self, count: Int) -> Bool {
  match self {
    :nothing => count == 1
    :axis(_, values) => count == values.size
    :cross(left, right) => left.length is some(a) and right.length is some(b) and count == a * b
    :pair(left, right) => left.length is some(a) and right.length is some(b) and count == a == b
    :chain(left, right) => left.length is some(a) and right.length is some(b) and count == a + b
    :except(_, _) | :conditional(_, _, _) => false
  }
}

pub spec fn are_apart(first: Set<Text>, second: Set<Text>) -> Bool {
  every name in second { not first.has(name) }
}

// What a plan means: whether it describes a case with just these settings.
pub spec fn Plan.describes(self, settings: [Setting]) -> Bool {
  @allows(settings) and every setting in settings { @names.has(setting.name) }
}

// The same, but there may be other plans' settings too.
pub spec fn Plan.allows(self, settings: [Setting]) -> Bool {
  match @shape {
    :nothing => true
    :axis(_, _) | :pair(_, _) => @length is some(length)
      and any index in 0..length { @is_row(index, settings) }
    :cross(left, right) => left.allows(settings) and right.allows(settings)
    :chain(left, right) => (left.allows(settings) and @has_only(left, settings))
      or (right.allows(settings) and @has_only(right, settings))
    :except(inner, condition) => inner.allows(settings) and not condition.is_met(settings)
    :conditional(condition, then, otherwise) => if condition.is_met(settings) {
      then.allows(settings) and @has_only(then, settings)
    } else {
      otherwise.allows(settings) and @has_only(otherwise, settings)
    }
  }
}

// The choices that lead to a case where it first comes. Cases are in the order of their routes.
pub spec fn Plan.route(self, settings: [Setting]) -> [Choice] {
  match @shape {
    :nothing => []
    :axis(_, _) | :pair(_, _) => [@first_row(settings)]
    :cross(left, right) => left.route(settings) + right.route(settings)
    :chain(left, right) => if left.allows(settings) and @has_only(left, settings) {
      [side(0)] + left.route(settings)
    } else {
      [side(1)] + right.route(settings)
    }
    :except(inner, _) => inner.route(settings)
    :conditional(condition, then, otherwise) => if condition.is_met(settings) {
      then.route(settings)
    } else {
      otherwise.route(settings)
    }
  }
}

// The choice of a chain's left or right side.
spec fn side(index: Int) -> Choice { Choice { index: index.clamp(0, 1), count: 2 } }

spec fn Plan.first_row(self, settings: [Setting]) -> Choice {
  claim result.count == (@length else 1)
  claim every index in 0..result.count {
    if @is_row(index, settings) { result.index <= index and @is_row(result.index, settings) }
  }

  claim result.index == 0 or @is_row(result.index, settings)

  count = @length else 1
  index = range_list(0, count).find_where(row => @is_row(row, settings)) else 0
  Choice { index, count }
}

// Whether the plan has these settings in this position. Both sides of a pair use the same one.
spec fn Plan.is_row(self, index: Int, settings: [Setting]) -> Bool {
  claim if result and @length is some(length) { 0 <= index < length }

  match @shape {
    :nothing => index == 0
    :axis(name, values) => 0 <= index < values.size
      and values.get(index) is some(value)
      and value_of(settings, name) == value
    :cross(left, right) => is_crossed_row(left, right, index, settings)
    :pair(left, right) => left.is_row(index, settings) and right.is_row(index, settings)
    :chain(left, right) => left.length is some(length)
      and if index < length {
        left.is_row(index, settings) and @has_only(left, settings)
      } else {
        right.is_row(index - length, settings) and @has_only(right, settings)
      }
    :except(_, _) | :conditional(_, _, _) => false
  }
}

spec fn is_crossed_row(left: Plan, right: Plan, index: Int, settings: [Setting]) -> Bool {
  right.length is some(width)
    and left.is_row(index / width, settings)
    and right.is_row(index % width, settings)
}

// Of the plan's names, the settings have only those of this branch.
spec fn Plan.has_only(self, branch: Plan, settings: [Setting]) -> Bool {
  every name in @names { branch.names.has(name) or value_of(settings, name) is none }
}

// The settings so far are sound, and leave the plan's names free.
pub spec fn Plan.can_extend(self, settings: [Setting]) -> Bool {
  are_distinct(settings) and every setting in settings { not @names.has(setting.name) }
}

// The earlier settings are untouched, and any new ones have different names of the plan's own.
pub spec fn Plan.extended(self, before: [Setting], after: [Setting]) -> Bool {
  before.is_prefix_of(after)
    and are_distinct(after)
    and every i in before.size..after.size { @names.has(after[i].name) }
}

// The plan has just those cases of the whole that meet none of the conditions, in the same order.
spec fn Plan.is_narrowed(self, whole: Plan, conditions: [Part]) -> Bool {
  (every name: Text { @names.has(name) == whole.names.has(name) })
    and (every name: Text {
      if @tested.has(name) { whole.tested.has(name) or any_mentions(conditions, name) }
    })
    and (every settings: [Setting] {
      @allows(settings) == (whole.allows(settings) and not any_is_met(conditions, settings))
    })
    and every settings: [Setting] {
      if @allows(settings) { @route(settings) == whole.route(settings) }
    }
}

// The plan has each case of `left` with each case of `right`, which changes fastest.
spec fn Plan.is_cross_of(self, left: Plan, right: Plan) -> Bool {
  every settings: [Setting] {
    @allows(settings) == (left.allows(settings) and right.allows(settings))
      and if @allows(settings) {
        @route(settings) == left.route(settings) + right.route(settings)
      }
  }
}

// How far a run has got.
pub spec data Progress { taken: List<Choice>, settings: List<Setting> }

pub spec fn progress(odometer: Odometer, settings: [Setting]) -> Progress {
  Progress { taken: odometer.taken(), settings }
}

// A case is made only by its own route, and a run that keeps to a case's route makes that case.
pub spec fn Plan.is_walk(self, start: Progress, end: Progress, is_case: Bool) -> Bool {
  @can_extend(start.settings)
    and @extended(start.settings, end.settings)
    and start.taken.is_prefix_of(end.taken)
    and (if is_case {
      @allows(end.settings) and end.taken == start.taken + @route(end.settings)
    })
    and every case: [Setting] { @accounts_for(case, start, end, is_case) }
}

// If the run could have made this case, it either did or turned off its route.
spec fn Plan.accounts_for(
  self,
  case: [Setting],
  start: Progress,
  end: Progress,
  is_case: Bool,
) -> Bool {
  not @could_reach(case, start.settings)
    or forks(start.taken + @route(case), end.taken)
    or (is_case and agree_on(@names, case, end.settings))
}

// The plan allows the case, whose earlier settings are these as far as its conditions can tell.
spec fn Plan.could_reach(self, case: [Setting], earlier: [Setting]) -> Bool {
  @allows(case) and every name in @tested {
    @names.has(name) or value_of(case, name) == value_of(earlier, name)
  }
}

// Every case and every row of the plan gives the setting this value.
pub spec fn Plan.always_has(self, name: Text, value: Value) -> Bool {
  (every case: [Setting] {
    if @allows(case) { value_of(case, name) == value }
  })
    and every case: [Setting] {
      every index: Int {
        if @is_row(index, case) { value_of(case, name) == value }
      }
    }
}

// The settings that have one of the plan's names.
pub spec fn Plan.own_settings(self, settings: [Setting]) -> [Setting] {
  claim every name: Text {
    value_of(result, name) == if @names.has(name) { value_of(settings, name) } else { none }
  }

  settings.filter(setting => @names.has(setting.name))
}
