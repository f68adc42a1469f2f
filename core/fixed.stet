// Finding the settings that are the same in every case, which labels leave out.

part of plan

// Returns the settings that the plan gives the same value in every case. Its conditions aren't
// considered, and may leave more such settings.
pub fn Plan.fixed_settings(self) -> Map<Text, Value> {
  claim every name, value in result { @names.has(name) and @always_has(name, value) }

  var fixed = Map<Text, Value>()
  match @shape {
    :nothing => {}
    :axis(name, values) => if values.only() is some(value) { fixed[name] = value }
    :cross(left, right) | :pair(left, right) => {
      fixed = left.fixed_settings()
      for name, value in right.fixed_settings() { fixed[name] = value }
    }
    :chain(left, right) | :conditional(_, left, right) => {
      others = right.fixed_settings()
      fixed = left.fixed_settings().filter((name, value) => others.get(name) == value)
    }
    :except(inner, _) => fixed = inner.fixed_settings()
  }

  fixed
}

// Returns the settings of the crossed lists that their own exclusions leave with one value. It
// doesn't look inside a branch, whose list might be slow to search and never be reached.
pub fn Plan.narrowed_settings(self) -> List<Setting> {
  claim every case: [Setting] {
    if @allows(case) {
      every setting in result { value_of(case, setting.name) == setting.value }
    }
  }

  match @shape {
    :cross(left, right) => left.narrowed_settings() + right.narrowed_settings()
    :except(inner, exclusion) if inner.shape is :axis(name, values) => [
      Setting { name, value: inner.only_value_left(values, exclusion) else return [] },
    ]
    else => []
  }
}

// Searches the plan's one list, with no limit, until it finds two values that aren't excluded.
fn Plan.only_value_left(self, values: Values, exclusion: Condition) -> Value? {
  claim every case: [Setting] {
    every row in 0..values.size {
      if result is not none and @is_kept_row(row, case, exclusion) { values.get(row) == result }
    }
  }

  var effort = Int.max_value()
  var row = @skip_excluded(0, exclusion, [], edit effort)
  first = try values.get(row)
  while values.get(row) == first {
    decreases values.size - row
    invariant every case: [Setting] {
      every passed in 0..row {
        if @is_kept_row(passed, case, exclusion) { values.get(passed) == first }
      }
    }

    row = @skip_excluded(row + 1, exclusion, [], edit effort)
  }

  if row == values.size { first } else { none }
}

// Returns the plan without its free lists: those that no condition tests, and whose settings either
// vary or are among the plan's `fixed_settings`. The cases can show nothing more about them, and
// they make no difference to the others, so they needn't be looked at.
pub fn Plan.without_free_lists(self) -> Plan {
  claim every case: [Setting] {
    if @describes(case) { result.describes(result.own_settings(case)) }
  }

  pared = @pared(@tested, @fixed_settings())
  prove every case: [Setting] {
    if @describes(case) { pared.describes(pared.own_settings(case)) }
  } by {
    case_stays(pared, case, pared.own_settings(case))
  }

  pared
}

fn Plan.pared(self, tested: Set<Text>, fixed: Map<Text, Value>) -> Plan {
  claim every name in result.names { @names.has(name) }
  claim every name in result.tested { @tested.has(name) }
  claim every name in tested { result.names.has(name) == @names.has(name) }
  claim every case: [Setting] {
    if @allows(case) { result.allows(case) }
  }

  match @shape {
    :nothing | :axis(_, _) | :pair(_, _) => {
      is_free =
        shared_name(tested, @names) is none and @fixed_settings().all((name, _) => fixed.has(name))
      if is_free { Plan.nothing() } else { self }
    }
    :cross(left, right) => crossed(left.pared(tested, fixed), right.pared(tested, fixed))
    // A setting that's free in one branch may not be in the other.
    :chain(left, right) | :conditional(_, left, right)
      if shared_name(left.names, right.names) is not none => self
    :chain(left, right) => Plan.chain(left.pared(tested, fixed), right.pared(tested, fixed))
    :except(inner, condition) => inner.pared(tested, fixed).filtered([Frozen.of(condition)])
    :conditional(condition, then, otherwise) =>
      branched(condition, then.pared(tested, fixed), otherwise.pared(tested, fixed))
  }
}
