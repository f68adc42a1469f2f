// A plan's factors are the parts that it's a cross of, however they're grouped.

part of plan

pub fn Plan.factors(self) -> List<Plan> {
  if @shape is :cross(left, right) { left.factors() + right.factors() } else { [self] }
}

// Crosses factors as a balanced tree, and leaves each one as it is.
pub fn Plan.of_factors(take factors: List<Plan>) -> Plan {
  if factors.size <= 1 { return factors.pop() else Plan.nothing() }

  right = Plan.of_factors(factors.split_off(factors.size / 2))
  left = Plan.of_factors(factors)
  if (shared_name(left.names, right.names) else shared_name(left.tested, right.names)) is not none {
    panic("the factors came from a cross")
  }

  crossed(left, right)
}

// Whether the plan has rows that are sure to differ, so that each is a case.
pub fn Plan.has_distinct_rows(self) -> Bool {
  match @shape {
    :nothing => true
    :axis(_, values) => not values.has_repeats()
    :cross(left, right) => left.has_distinct_rows() and right.has_distinct_rows()
    :pair(left, right) => left.has_distinct_rows() or right.has_distinct_rows()
    :chain(_, _) | :except(_, _) | :choice(_, _, _) => false
  }
}

// A list or a pair whose cases can be looked up by their position.
pub type Listing { rows: Plan, pub readonly size: Count }

// Returns none if the factor's cases have to be tried one by one.
pub fn Listing.of(factor: Plan) -> Listing? {
  if not factor.has_distinct_rows() { return none }
  Listing { rows: factor, size: factor.row_count() }
}

pub fn Listing.settings(self, position: Int) -> List<Setting> {
  var settings = List<Setting>()
  @rows.add_row(position, edit settings)
  settings
}
