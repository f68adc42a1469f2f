// A test of a case's settings, such as `mode=a,b and size>4`.

part verdicts

import ./fact { Fact, Known, fits, recall }
import ./pattern { Pattern, separates }
import ./setting { Setting, lookup, value_of }
import ./value { Value }
import ./values { Item, Values }

// A pattern may have thousands of values, so it's shared, and copying a test is cheap.
pub type Condition =
  | one_of(Text, Frozen<Pattern>)
  | none_of(Text, Frozen<Pattern>)
  | compare(Text, Relation, Operand)
  | negation(Condition)
  | all(List<Part>)
  | any(List<Part>)

// It's shared, since one exclusion may be tested in many places.
pub type Part = Frozen<Condition>

pub type Operand = constant(Value) | setting(Text)

// A symbol comes before any other that it starts with, so that they can be tried in order.
pub table Relation | symbol: Str {
  equal            | "="
  unequal          | "!="
  at_most          | "<="
  at_least         | ">="
  less             | "<"
  greater          | ">"
}

// A test of a setting that the case doesn't have is false, whatever its relation.
pub fn Condition.holds(self, settings: [Setting]) -> Bool {
  claim result == @is_met(settings)

  match self {
    :one_of(name, pattern) => lookup(settings, name) is some(value) and pattern.matches(value)
    :none_of(name, pattern) => lookup(settings, name) is some(value) and not pattern.matches(value)
    :compare(name, relation, :constant(other)) =>
      lookup(settings, name) is some(value) and relation.holds(value, other)
    :compare(name, relation, :setting(other_name)) => lookup(settings, name) is some(value)
      and lookup(settings, other_name) is some(other)
      and relation.holds(value, other)
    :negation(inner) => not inner.holds(settings)
    :all(parts) => parts.all(part => part.holds(settings))
    :any(parts) => parts.any(part => part.holds(settings))
  }
}

// Returns the names of the settings that the condition looks at.
pub fn Condition.names(self) -> Set<Text> {
  claim every name: Text { result.has(name) == @mentions(name) }

  var names = Set<Text>()
  match self {
    :one_of(name, _) | :none_of(name, _) | :compare(name, _, :constant(_)) => names.add(name)
    :compare(name, _, :setting(other_name)) => {
      names.add(name)
      names.add(other_name)
    }
    :negation(inner) => names = inner.names()
    :all(parts) | :any(parts) => for part in parts { names.add_all(part.names()) }
  }

  names
}

// Whether the condition looks at one of these settings.
pub fn Condition.looks_at(self, names: Set<Text>) -> Bool {
  claim result == any name in names { @mentions(name) }

  match self {
    :one_of(name, _) | :none_of(name, _) | :compare(name, _, :constant(_)) => names.has(name)
    :compare(name, _, :setting(other_name)) => names.has(name) or names.has(other_name)
    :negation(inner) => inner.looks_at(names)
    :all(parts) | :any(parts) => parts.any(part => part.looks_at(names))
  }
}

// Returns the ranks of the numbers that the condition tests a setting against. It can't tell two
// numbers of a range apart unless one of these is from one to the other. Returns none if it has a
// test that can, which is a `$` or a range with a step.
pub fn Condition.thresholds(self, name: Str) -> List<i128>? {
  claim every a: [Setting] {
    every b: [Setting] {
      if result is some(ranks) and are_alike(a, b, name, ranks) { @is_met(a) == @is_met(b) }
    }
  }

  match self {
    :one_of(own, pattern) | :none_of(own, pattern) if own == name => pattern.thresholds()
    :compare(own, _, :constant(:number(bound))) if own == name => [bound.rank]
    :compare(own, _, :setting(other)) if own == name or other == name => none
    :one_of(_, _) | :none_of(_, _) | :compare(_, _, _) => []
    :negation(inner) => inner.thresholds(name)
    :all(parts) | :any(parts) => {
      var ranks = List<i128>()
      for at, part in parts {
        invariant every a: [Setting] {
          every b: [Setting] {
            if are_alike(a, b, name, ranks) {
              every done in parts[..at] { done.is_met(a) == done.is_met(b) }
            }
          }
        }

        ranks.append(try part.thresholds(name))
      }

      ranks
    }
  }
}

// Splits the condition at each `or` that isn't inside an `and` or a `not`.
pub fn Condition.alternatives(self) -> List<Part> {
  claim every settings: [Setting] { any_is_met(result, settings) == @is_met(settings) }
  claim every name: Text { any_mentions(result, name) == @mentions(name) }

  match self {
    :any(parts) => parts.flat_map(part => part.alternatives())
    :all(parts) if parts.size == 1 => parts[0].alternatives()
    else => [Frozen.of(self)]
  }
}

// Returns the same condition, with `a=1 or b>1 or a=2` written as `b>1 or a=1,2`. That's quicker to
// test, since a list finds a value in one lookup, however many it has.
pub fn Condition.with_lists_joined(self) -> Condition {
  var parts = List<Part>(), singles_by_name = Map<Text, List<Item>>()
  for part in @alternatives() {
    if part is :one_of(name, pattern) and pattern.only_singles() is some(singles) {
      singles_by_name.get_or_insert(name, []).append(singles)
    } else {
      parts.push(part)
    }
  }

  for name, singles in singles_by_name {
    joined = Pattern { listed: Values.of(singles), intervals: [] }
    parts.push(Frozen.of(Condition.one_of(name, Frozen.of(joined))))
  }

  :any(parts)
}

// Only numbers have an order, so no other value is less or greater than anything.
fn Relation.holds(self, left: Value, right: Value) -> Bool {
  match self {
    :equal => left.matches(right)
    :unequal => not left.matches(right)
    :at_most => order(left, right) is some(sign) and sign <= 0
    :at_least => order(left, right) is some(sign) and sign >= 0
    :less => order(left, right) == -1
    :greater => order(left, right) == 1
  }
}

fn order(left: Value, right: Value) -> Int? {
  if left is :number(a) and right is :number(b) { a.compare(b) } else { none }
}

// What a condition means, for claims.
pub spec fn Condition.is_met(self, settings: [Setting]) -> Bool {
  match self {
    :one_of(name, pattern) => value_of(settings, name) is some(value) and pattern.matches(value)
    :none_of(name, pattern) =>
      value_of(settings, name) is some(value) and not pattern.matches(value)
    :compare(name, relation, :constant(other)) =>
      value_of(settings, name) is some(value) and relation.holds(value, other)
    :compare(name, relation, :setting(other_name)) => value_of(settings, name) is some(value)
      and value_of(settings, other_name) is some(other)
      and relation.holds(value, other)
    :negation(inner) => not inner.is_met(settings)
    :all(parts) => every part in parts { part.is_met(settings) }
    :any(parts) => any part in parts { part.is_met(settings) }
  }
}

pub spec fn Condition.mentions(self, name: Text) -> Bool {
  match self {
    :one_of(own, _) | :none_of(own, _) | :compare(own, _, :constant(_)) => name == own
    :compare(own, _, :setting(other)) => name == own or name == other
    :negation(inner) => inner.mentions(name)
    :all(parts) | :any(parts) => any part in parts { part.mentions(name) }
  }
}

// The two differ only in this setting, whose values none of the thresholds separates.
spec fn are_alike(a: [Setting], b: [Setting], name: Text, thresholds: [i128]) -> Bool {
  (every other: Text { other == name or value_of(a, other) == value_of(b, other) })
    and value_of(a, name) is some(x)
    and value_of(b, name) is some(y)
    and not separates(thresholds, x, y)
}

pub spec fn any_is_met(parts: [Part], settings: [Setting]) -> Bool {
  any part in parts { part.is_met(settings) }
}

pub spec fn any_mentions(parts: [Part], name: Text) -> Bool {
  any part in parts { part.mentions(name) }
}

// A condition isn't affected by the settings that it doesn't mention.
pub proof fn only_mentions_matter(condition: Condition, a: [Setting], b: [Setting]) {
  require every name: Text {
    if condition.mentions(name) { value_of(a, name) == value_of(b, name) }
  }

  claim condition.is_met(a) == condition.is_met(b)

  match condition {
    :negation(inner) => only_mentions_matter(inner, a, b)
    :all(parts) | :any(parts) => {
      prove every part in parts { part.is_met(a) == part.is_met(b) } by {
        only_mentions_matter(part, a, b)
      }
    }
    else => {}
  }
}
