// A sweep as a tree. The functions that build one refuse any that could give a bad case.

part repeats, rows, walk

import ./odometer { Odometer }
import ./range { Count }
import ./setting { Setting, lookup }
import ./value { Value }
import ./values { Values }

// `names` has every setting that a case might get from this plan, in the order they're written.
// `length` is how many rows it has for pairing, or none if an Int can't count them.
pub type Plan { shape: Shape, pub readonly names: Set<Text>, length: Count? }

type Shape = axis(Text, Values) | cross(Plan, Plan) | pair(Plan, Plan) | chain(Plan, Plan)

pub type PlanError = set_twice(Text) | unequal_lengths(Int, Int) | too_long_to_pair

pub PlanError is Shown {
  fn text(self) -> Text {
    match self {
      :set_twice(name) => "both sides set {name}, so a case could get two values for it"
      :unequal_lengths(left, right) =>
        "paired lists must be equally long, but the left has {left} and the right has {right}"
      :too_long_to_pair => "a side of this pair has too many cases to count"
    }
  }
}

// One case for each of the values.
pub fn Plan.axis(name: Str, take values: Values) -> Plan {
  var names = Set<Text>()
  names.add(name)
  length = values.size
  Plan { shape: :axis(name, values), names, length }
}

// Each case of `left` with each case of `right`.
pub fn Plan.cross(take left: Plan, take right: Plan) -> Plan fails PlanError {
  if shared_name(left.names, right.names) is some(name) { fail PlanError.set_twice(name) }

  names = left.names.union(right.names)
  length = product(left.length, right.length)
  Plan { shape: :cross(left, right), names, length }
}

// Each case of `left` with the case of `right` that's in the same position.
pub fn Plan.pair(take left: Plan, take right: Plan) -> Plan fails PlanError {
  if shared_name(left.names, right.names) is some(name) { fail PlanError.set_twice(name) }

  length = left.length else fail PlanError.too_long_to_pair
  right_length = right.length else fail PlanError.too_long_to_pair
  if length != right_length { fail PlanError.unequal_lengths(length, right_length) }

  names = left.names.union(right.names)
  Plan { shape: :pair(left, right), names, length }
}

// The cases of `left`, and then those of `right`.
pub fn Plan.chain(take left: Plan, take right: Plan) -> Plan {
  names = left.names.union(right.names)
  length = total(left.length, right.length)
  Plan { shape: :chain(left, right), names, length }
}

// Returns the settings that the plan gives the same value in every case.
pub fn Plan.fixed_settings(self) -> Map<Text, Value> {
  var fixed = Map<Text, Value>()
  match @shape {
    :axis(name, values) => if values.only() is some(value) { fixed[name] = value }
    :cross(left, right) | :pair(left, right) => {
      fixed = left.fixed_settings()
      for name, value in right.fixed_settings() { fixed[name] = value }
    }
    :chain(left, right) => {
      others = right.fixed_settings()
      fixed = left.fixed_settings().filter((name, value) => others.get(name) == value)
    }
  }

  fixed
}

fn total(first: Count?, second: Count?) -> Count? {
  Count.of(try (try first).checked_add(try second))
}

fn product(first: Count?, second: Count?) -> Count? {
  Count.of(try (try first).checked_mul(try second))
}

fn shared_name(first: Set<Text>, second: Set<Text>) -> Text? {
  for name in second {
    if first.has(name) { return name }
  }

  none
}
