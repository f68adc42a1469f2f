// Testing a whole group of cases at once, by what's known of them.

part of condition

// Returns the answer that the condition has in every case of the group, or none if the facts don't
// settle it.
pub fn Condition.verdict(self, facts: [Fact]) -> Bool? {
  claim every case: [Setting] {
    if fits(case, facts) and result is some(answer) { @is_met(case) == answer }
  }

  match self {
    :one_of(name, pattern) => pattern_verdict(pattern, try recall(facts, name), true)
    :none_of(name, pattern) => pattern_verdict(pattern, try recall(facts, name), false)
    :compare(name, relation, :constant(other)) =>
      relation.verdict(try recall(facts, name), :exactly(other))
    :compare(name, relation, :setting(other_name)) =>
      relation.verdict(try recall(facts, name), try recall(facts, other_name))
    :negation(inner) => not try inner.verdict(facts)
    :all(parts) => not try any_answers(parts, facts, false)
    :any(parts) => any_answers(parts, facts, true)
  }
}

// Returns the condition without the tests and values that make no difference in this group.
pub fn Condition.within(self, facts: [Fact]) -> Condition {
  claim terminates

  match self {
    :one_of(name, pattern) if recall(facts, name) is some(:among(ranks)) =>
      :one_of(name, Frozen.of(pattern.within(ranks)))
    :none_of(name, pattern) if recall(facts, name) is some(:among(ranks)) =>
      :none_of(name, Frozen.of(pattern.within(ranks)))
    :one_of(_, _) | :none_of(_, _) | :compare(_, _, _) => self
    // allow(deep-input): the parser limits a condition's nesting.
    :negation(inner) => :negation(inner.within(facts))
    :all(parts) => :all(parts_within(parts, facts, false))
    :any(parts) => :any(parts_within(parts, facts, true))
  }
}

// Returns the parts that might give this answer. Those that no fact bears on are shared.
fn parts_within(parts: [Part], facts: [Fact], answer: Bool) -> List<Part> {
  known = Set.of(facts.map(fact => fact.name))
  parts.filter_map(part => {
    if not part.looks_at(known) { return part }
    if part.verdict(facts) == not answer { none } else { Frozen.of(part.within(facts)) }
  })
}

// Whether one of the parts gives this answer.
fn any_answers(parts: [Part], facts: [Fact], answer: Bool) -> Bool? {
  claim every case: [Setting] {
    if fits(case, facts) and result is some(found) {
      found == any part in parts { part.is_met(case) == answer }
    }
  }

  var is_settled = true
  for part in parts {
    verdict = part.verdict(facts)
    if verdict == answer { return true }
    if verdict is none { is_settled = false }
  }

  if is_settled { false } else { none }
}

fn pattern_verdict(pattern: Pattern, known: Known, should_match: Bool) -> Bool? {
  claim if known is :missing { result == false }
  claim every value: Value {
    if known.covers(value) and result is some(answer) {
      answer == (pattern.matches(value) == should_match)
    }
  }

  match known {
    :missing => false
    :exactly(value) => pattern.matches(value) == should_match
    :among(ranks) => (try pattern.verdict(ranks)) == should_match
  }
}

fn Relation.verdict(self, left: Known, right: Known) -> Bool? {
  claim every a: Value? {
    every b: Value? {
      if left.covers(a) and right.covers(b) and result is some(answer) {
        answer == (a is some(x) and b is some(y) and @holds(x, y))
      }
    }
  }

  if left is :missing or right is :missing { return false }
  if left is :exactly(a) and right is :exactly(b) { return @holds(a, b) }

  (left_low, left_high) = try left.limits()
  (right_low, right_high) = try right.limits()
  if left_high < right_low { return self is (:unequal | :at_most | :less) }
  if left_low > right_high { return self is (:unequal | :at_least | :greater) }
  none
}
