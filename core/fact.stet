// What's known of a setting in a whole group of cases, without making any of them.

import ./rungs { Rungs }
import ./setting { Setting, value_of }
import ./value { Value }

// In every case of the group it's missing, or has this value, or is a number with one of these
// ranks.
pub type Known = missing | exactly(Value) | among(Rungs)

pub data Fact { name: Text, known: Known }

// Returns the latest that's known of a setting, or none if it could be anything.
pub fn recall(facts: [Fact], name: Str) -> read Known? {
  from facts

  claim every case: [Setting] {
    if fits(case, facts) and result is some(known) { known.covers(value_of(case, name)) }
  }

  (try facts.last_where(fact => fact.name == name)).known
}

// Returns the lowest and the highest rank that it can have, or none if it isn't a number.
pub fn Known.limits(self) -> (i128, i128)? {
  match self {
    :among(ranks) => (ranks.low, ranks.high)
    :exactly(:number(number)) => (number.rank, number.rank)
    else => none
  }
}

// The facts are true of the case.
pub spec fn fits(case: [Setting], facts: [Fact]) -> Bool {
  every fact in facts { fact.known.covers(value_of(case, fact.name)) }
}

pub spec fn Known.covers(self, value: Value?) -> Bool {
  match self {
    :missing => value is none
    :exactly(own) => value == own
    :among(ranks) => value is some(:number(number)) and ranks.covers(number)
  }
}
