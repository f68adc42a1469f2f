// A plan's factors are the parts that it's a cross of, however they're grouped.

part of plan

pub fn Plan.factors(self) -> List<Plan> {
  if @shape is :cross(left, right) { left.factors() + right.factors() } else { [self] }
}

// Crosses factors as a balanced tree, and leaves each one as it is.
pub fn Plan.of_factors(take factors: List<Plan>) -> Plan {
  spec given = old factors

  claim terminates
  claim every factor in given {
    every name in factor.names { result.names.has(name) }
  }

  claim every j, later in given {
    every i in 0..j { are_apart(given[i].names, later.names) }
  }

  if factors.size <= 1 { return factors.pop() else Plan.nothing() }

  right = Plan.of_factors(factors.split_off(factors.size / 2))
  left = Plan.of_factors(factors)
  if (shared_name(left.names, right.names) else shared_name(left.tested, right.names)) is not none {
    panic("the factors came from a cross")
  }

  crossed(left, right)
}
