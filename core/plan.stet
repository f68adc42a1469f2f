// A sweep as a tree. The functions that build one refuse any that could give a bad case.

part walk

import ./odometer { Odometer }
import ./setting { Setting }
import ./values { Values }

// `names` has every setting that a case might get from this plan, in the order they're written.
pub type Plan { shape: Shape, pub readonly names: Set<Text> }

type Shape = axis(Text, Values) | cross(Plan, Plan)

pub type PlanError = set_twice(Text)

pub PlanError is Shown {
  fn text(self) -> Text {
    match self {
      :set_twice(name) => "both sides set {name}, so a case could get two values for it"
    }
  }
}

// One case for each of the values.
pub fn Plan.axis(name: Str, take values: Values) -> Plan {
  var names = Set<Text>()
  names.add(name)
  Plan { shape: :axis(name, values), names }
}

// Each case of `left` with each case of `right`.
pub fn Plan.cross(take left: Plan, take right: Plan) -> Plan fails PlanError {
  if shared_name(left.names, right.names) is some(name) { fail PlanError.set_twice(name) }

  names = left.names.union(right.names)
  Plan { shape: :cross(left, right), names }
}

fn shared_name(first: Set<Text>, second: Set<Text>) -> Text? {
  for name in second {
    if first.has(name) { return name }
  }

  none
}
