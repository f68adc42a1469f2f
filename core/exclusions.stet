// Placing each exclusion just after the last setting that it tests. Then it rules out all that
// would have followed at once, so `mode=a,b * seed=1..1e9 except mode=a` tries no seed with mode a.

part of plan

// Both sides of a chain need their own list of exclusions. For one this short, it's cheaper to try
// each case.
const short_chain = 1000

// The plan's cases, in the same order, without those for which one of the conditions holds.
fn Plan.excluding(self, conditions: [Part]) -> Plan {
  claim result.is_narrowed(self, conditions)

  if conditions.is_empty() { return self }

  (own, settled) = split_by_names(conditions, @names)
  rest = if own.is_empty() { self } else { @excluding_within(own) }
  if settled.is_empty() { rest } else { crossed(Plan.nothing().filtered(settled), rest) }
}

// Hands the conditions on to the plan's parts, if it has any that can take them.
fn Plan.excluding_within(self, conditions: [Part]) -> Plan {
  claim result.is_narrowed(self, conditions)

  match @shape {
    :nothing | :axis(_, _) | :pair(_, _) => @filtered(conditions)
    :cross(left, right) => {
      (late, early) = split_by_names(conditions, right.names)
      crossed(left.excluding(early), right.excluding(late))
    }
    :chain(_, _) if @length is some(length) and length <= short_chain => @filtered(conditions)
    :chain(left, right) => Plan.chain(left.excluding(conditions), right.excluding(conditions))
    :except(inner, own) => inner.filtered(conditions + own.alternatives())
    :conditional(own, then, otherwise) =>
      branched(own, then.excluding(conditions), otherwise.excluding(conditions))
  }
}

// Returns the exclusions that the plan tests before it gives any setting, and the plan without
// them. They name only earlier settings, so a cross can hand them on to its left side.
fn Plan.split_settled(take self) -> (List<Part>, Plan) {
  spec whole = old self

  claim whole.is_narrowed(result.1, result.0)
  claim every name in result.1.tested { whole.tested.has(name) }
  claim every name: Text {
    if any_mentions(result.0, name) { whole.tested.has(name) and not whole.names.has(name) }
  }

  match @shape {
    :except(inner, condition) if inner.shape is :nothing =>
      (condition.alternatives(), Plan.nothing())
    :cross(left, right) => {
      (first, left_rest) = left.split_settled()
      if left_rest.shape is not :nothing { return (first, crossed(left_rest, right)) }
      (more, rest) = right.split_settled()
      (first + more, rest)
    }
    else => ([], self)
  }
}

// A chain or a conditional has no case if the branches that it could take are excluded before they
// give any setting. This puts that test in front, where a cross can hand it on to its left side.
pub fn Plan.lifting_exclusions(take self) -> Plan {
  claim result.is_narrowed(old self, [])

  conditions: List<Part> = match @shape {
    :chain(left, right) => both(left.opening_exclusions(), right.opening_exclusions())
    :conditional(own, then, otherwise) => both([Frozen.of(own)], then.opening_exclusions())
      + both([Frozen.of(Condition.negation(own))], otherwise.opening_exclusions())
    else => []
  }

  if conditions.is_empty() { self } else { @excluding(conditions) }
}

// Returns the exclusions that the plan tests before it gives any setting.
fn Plan.opening_exclusions(self) -> List<Part> {
  claim every settings: [Setting] { not (any_is_met(result, settings) and @allows(settings)) }
  claim every name: Text {
    if any_mentions(result, name) { @tested.has(name) }
  }

  match @shape {
    :except(inner, condition) if inner.shape is :nothing => condition.alternatives()
    :cross(left, right) => left.opening_exclusions() + right.opening_exclusions()
    else => []
  }
}

// Returns a condition that's met if one of the first is, and one of the second. If it never could
// be, the list is empty.
fn both(take first: List<Part>, take second: List<Part>) -> List<Part> {
  claim every settings: [Setting] {
    any_is_met(result, settings)
      == (any_is_met(old first, settings) and any_is_met(old second, settings))
  }

  claim every name: Text {
    if any_mentions(result, name) {
      any_mentions(old first, name) or any_mentions(old second, name)
    }
  }

  if first.is_empty() or second.is_empty() { return [] }
  [Frozen.of(Condition.all([Frozen.of(Condition.any(first)), Frozen.of(Condition.any(second))]))]
}

// Tests the conditions on each of the plan's cases, once it's complete.
fn Plan.filtered(take self, conditions: [Part]) -> Plan {
  claim result.is_narrowed(old self, conditions)

  condition = Condition.any(copy conditions)
  names = @names
  tested = @tested.union(condition.names())
  Plan { shape: :except(self, condition), names, tested, length: none }
}

// Returns the conditions that look at one of the names, and then the others.
fn split_by_names(conditions: [Part], names: Set<Text>) -> (List<Part>, List<Part>) {
  others = conditions.filter(condition => not condition.looks_at(names))
  (conditions.filter(condition => condition.looks_at(names)), others)
}
