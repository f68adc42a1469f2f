// The terms that a plan's claims are written in. None of this is compiled.

part of plan

spec fn Shape.may_set(self, name: Text) -> Bool {
  match self {
    :nothing => false
    :axis(own, _) => name == own
    :cross(left, right) | :pair(left, right) | :chain(left, right) | :choice(_, left, right) =>
      left.names.has(name) or right.names.has(name)
    :except(inner, _) => inner.names.has(name)
  }
}

// Two plans that add to the same case have no setting in common.
spec fn Shape.keeps_names_apart(self) -> Bool {
  match self {
    :cross(left, right) | :pair(left, right) => are_apart(left.names, right.names)
    :nothing | :axis(_, _) | :chain(_, _) | :except(_, _) | :choice(_, _, _) => true
  }
}

spec fn Shape.pairs_evenly(self) -> Bool {
  if self is :pair(left, right) {
    left.length is not none and left.length == right.length
  } else {
    true
  }
}

spec fn Shape.has_rows(self, count: Int) -> Bool {
  match self {
    :nothing => count == 1
    :axis(_, values) => count == values.size
    :cross(left, right) => left.length is some(a) and right.length is some(b) and count == a * b
    :pair(left, right) => left.length is some(a) and right.length is some(b) and count == a == b
    :chain(left, right) => left.length is some(a) and right.length is some(b) and count == a + b
    :except(_, _) | :choice(_, _, _) => false
  }
}

spec fn are_apart(first: Set<Text>, second: Set<Text>) -> Bool {
  every name in second { not first.has(name) }
}

// The settings so far are sound, and leave the plan's names free.
pub spec fn Plan.can_extend(self, settings: [Setting]) -> Bool {
  are_distinct(settings) and every setting in settings { not @names.has(setting.name) }
}

// The earlier settings are untouched, and any new ones have different names of the plan's own.
pub spec fn Plan.extended(self, before: [Setting], after: [Setting]) -> Bool {
  before.is_prefix_of(after)
    and are_distinct(after)
    and every i in before.size..after.size { @names.has(after[i].name) }
}
