// A sweep as a tree. The functions that build one refuse any that could give a bad case.

part blurred_plan, dead_ends, exclusions, factors, fixed, listing, repeats, rows, skips, stretches
part walk, plan_rules, plan_lemmas, walk_lemmas

import ./blur { blur_value }
import ./condition { Condition, Part, any_is_met, any_mentions, only_mentions_matter }
import ./count { Count }
import ./fact { Fact, fits }
import ./odometer { Block, Choice, Odometer, Route, forks, options_fork, stay_forked }
import ./setting { Setting, agree_on, are_distinct, are_same, lookup, value_of }
import ./value { Value }
import ./values { Item, Values }

pub type Plan {
  shape: Shape,
  pub readonly names: Set<Text>,  // The settings that it may give, in the order they're written.
  pub readonly tested: Set<Text>,  // The settings that its conditions look at.
  length: Count?,  // Its rows, unless it has a condition or more than an Int can count.
}
  claim every name: Text { @names.has(name) == @shape.may_set(name) }
  claim every name: Text { @tested.has(name) == @shape.may_test(name) }
  claim every name in @names { not name.has('=') }
  claim @shape.keeps_names_apart()
  claim @shape.sets_before_testing()
  claim @shape.pairs_evenly()
  claim if @length is some(length) { @shape.has_rows(length) }
  claim if @shape is (:axis(_, _) | :pair(_, _)) { @length is not none }

type Shape =
  | nothing
  | axis(Text, Frozen<Values>)  // The list is shared, since an outline copies its plan's parts.
  | cross(Plan, Plan)
  | pair(Plan, Plan)
  | chain(Plan, Plan)
  | except(Plan, Condition)
  | conditional(Condition, Plan, Plan)  // An `if`, and its `else`.

pub type PlanError =
  | set_twice(Text)
  | tested_too_early(Text)
  | unequal_lengths(Int, Int)
  | condition_in_pair
  | too_long_to_pair

pub PlanError is Shown {
  fn text(self) -> Text {
    match self {
      :set_twice(name) => "both sides set {name}, which could give it two values (for alternatives, use `+` or `else`)"
      :tested_too_early(name) => "{name} can't be set once a condition has tested it"
      :condition_in_pair =>
        "a condition inside a pair would shift its positions, so put it after the pair"
      :unequal_lengths(left, right) =>
        "paired lists must be equally long, but the left has {left} and the right has {right}"
      :too_long_to_pair => "a side of this pair has too many cases to count"
    }
  }
}

// One case, with no settings.
pub fn Plan.nothing() -> Plan {
  Plan { shape: :nothing, names: Set(), tested: Set(), length: 1 }
}

pub fn Plan.without_cases() -> Plan { Plan.nothing().filtered([Frozen.of(Condition.all([]))]) }

// One case for each of the values.
pub fn Plan.axis(name: Str, take values: Values) -> Plan {
  proved require not name.has('=')

  var names = Set<Text>()
  names.add(name)
  length = values.size
  Plan { shape: :axis(name, Frozen.of(values)), names, tested: Set(), length }
}

// Each case of `left` with each case of `right`.
pub fn Plan.cross(take left: Plan, take right: Plan) -> Plan fails PlanError {
  claim if succeeds { result.is_cross_of(old left, old right) }

  if shared_name(left.names, right.names) is some(name) { fail PlanError.set_twice(name) }
  if shared_name(left.tested, right.names) is some(name) { fail PlanError.tested_too_early(name) }

  (settled, rest) = right.split_settled()
  if settled.is_empty() { crossed(left, rest) } else { crossed(left.excluding(settled), rest) }
}

fn crossed(take left: Plan, take right: Plan) -> Plan {
  proved require are_apart(left.names, right.names) and are_apart(left.tested, right.names)

  names = left.names.union(right.names)
  tested = left.tested.union(right.tested)
  length = product(left.length, right.length)
  Plan { shape: :cross(left, right), names, tested, length }
}

// Each case of `left` with the case of `right` that's in the same position.
pub fn Plan.pair(take left: Plan, take right: Plan) -> Plan fails PlanError {
  claim succeeds
    == (old (are_apart(left.names, right.names)
      and not left.has_conditions()
      and not right.has_conditions()
      and left.length is not none
      and left.length == right.length))
  claim if succeeds {
    result.length == old left.length and result.length == old right.length
  }

  if shared_name(left.names, right.names) is some(name) { fail PlanError.set_twice(name) }
  if left.has_conditions() or right.has_conditions() { fail PlanError.condition_in_pair }

  length = left.length else fail PlanError.too_long_to_pair
  right_length = right.length else fail PlanError.too_long_to_pair
  if length != right_length { fail PlanError.unequal_lengths(length, right_length) }

  names = left.names.union(right.names)
  Plan { shape: :pair(left, right), names, tested: Set(), length }
}

// The cases of `left`, and then those of `right`.
pub fn Plan.chain(take left: Plan, take right: Plan) -> Plan {
  names = left.names.union(right.names)
  tested = left.tested.union(right.tested)
  length = total(left.length, right.length)
  Plan { shape: :chain(left, right), names, tested, length }
}

// The cases of `inner` for which the condition doesn't hold, in the same order.
pub fn Plan.except(inner: Plan, condition: Condition) -> Plan {
  claim every settings: [Setting] {
    result.allows(settings) == (inner.allows(settings) and not condition.is_met(settings))
  }

  claim every settings: [Setting] {
    if result.allows(settings) { result.route(settings) == inner.route(settings) }
  }

  inner.excluding(condition.alternatives())
}

// The cases of `then` if the condition holds for the settings so far, and else those of
// `otherwise`.
pub fn Plan.conditional(take condition: Condition, take then: Plan, take otherwise: Plan) -> Plan
    fails PlanError {
  if shared_name(condition.names(), then.names.union(otherwise.names)) is some(name) {
    fail PlanError.tested_too_early(name)
  }

  branched(condition, then, otherwise)
}

fn branched(take condition: Condition, take then: Plan, take otherwise: Plan) -> Plan {
  proved require every name: Text {
    not (condition.mentions(name) and (then.names.has(name) or otherwise.names.has(name)))
  }

  names = then.names.union(otherwise.names)
  tested = condition.names().union(then.tested).union(otherwise.tested)
  Plan { shape: :conditional(condition, then, otherwise), names, tested, length: none }
}

pub fn Plan.has_conditions(self) -> Bool { not @tested.is_empty() }

// Goes through the lists that the plan has for this setting, in the order they're written, and
// returns the first that passes the test.
pub fn Plan.first_list(self, name: Str, passes: fn(Values) -> Bool) -> read Values? {
  from self

  if not @names.has(name) { return none }
  match @shape {
    :nothing => none
    :axis(_, values) => if passes(values) { values } else { none }
    :cross(left, right) | :pair(left, right) | :chain(left, right) | :conditional(_, left, right) =>
      left.first_list(name, passes) else right.first_list(name, passes)
    :except(inner, _) => inner.first_list(name, passes)
  }
}

// Returns the items of all those lists.
pub fn Plan.items_of(self, name: Str) -> List<Item> {
  var items = List<Item>()
  _ = @first_list(name, list => {
    items.append(list.items())
    false
  })

  items
}

fn total(first: Count?, second: Count?) -> Count? {
  Count.of(try (try first).checked_add(try second))
}

fn product(first: Count?, second: Count?) -> Count? {
  Count.of(try (try first).checked_mul(try second))
}

fn shared_name(first: Set<Text>, second: Set<Text>) -> Text? {
  claim (result is none) == are_apart(first, second)

  for name in second {
    if first.has(name) { return name }
  }

  none
}
