// Dividing a list or a pair into stretches, whose rows are all alike to a plan's conditions.

part of plan

// Divides the plan's rows into stretches that the tester's conditions can't tell apart. Returns the
// row at which each starts, in order, and then the number of rows. Returns none if the rows have to
// be tried one by one.
pub fn Plan.stretch_bounds(self, tester: Plan) -> List<Int>? {
  if not @has_distinct_rows() { return none }

  var bounds = (try @cuts(tester)) + [0, @row_count()]
  bounds.sort()
  bounds.dedup()
  bounds
}

pub fn Plan.without_exclusions(self) -> read Plan {
  from self

  if @shape is :except(inner, _) { inner } else { self }
}

// Whether the plan has rows that are sure to differ, so that each is a case.
fn Plan.has_distinct_rows(self) -> Bool {
  match @shape {
    :nothing => true
    :axis(_, values) => not values.has_repeats()
    :cross(left, right) => left.has_distinct_rows() and right.has_distinct_rows()
    :pair(left, right) => left.has_distinct_rows() or right.has_distinct_rows()
    :chain(_, _) | :except(_, _) | :conditional(_, _, _) => false
  }
}

// Returns the rows that the tester's conditions may tell apart from the row before.
fn Plan.cuts(self, tester: Plan) -> List<Int>? {
  if shared_name(tester.tested, @names) is none { return [] }
  match @shape {
    :axis(name, values) => values.cuts(try tester.thresholds(name))
    :pair(left, right) => (try left.cuts(tester)) + (try right.cuts(tester))
    :nothing | :cross(_, _) | :chain(_, _) | :except(_, _) | :conditional(_, _, _) => none
  }
}

// Returns the thresholds that all the plan's conditions have for this setting.
fn Plan.thresholds(self, name: Str) -> List<i128>? {
  if not @tested.has(name) { return [] }
  match @shape {
    :nothing | :axis(_, _) | :pair(_, _) => []
    :cross(left, right) | :chain(left, right) =>
      (try left.thresholds(name)) + (try right.thresholds(name))
    :except(inner, condition) => (try inner.thresholds(name)) + (try condition.thresholds(name))
    :conditional(condition, then, otherwise) => (try condition.thresholds(name))
      + (try then.thresholds(name))
      + (try otherwise.thresholds(name))
  }
}
