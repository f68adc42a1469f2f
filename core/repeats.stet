// Finding out whether a case has come before. The plan itself is searched, so that the cases don't
// have to be remembered. Settings that a plan doesn't name matter only to its conditions.

part of plan

// Whether one of the plan's cases has just these settings.
pub fn Plan.gives(self, settings: [Setting]) -> Bool {
  claim result == @allows(settings)

  match @shape {
    :nothing => true
    :axis(_, _) | :pair(_, _) => @find_row(settings, 0) is not none
    :cross(left, right) => left.gives(settings) and right.gives(settings)
    :chain(left, right) => @gives_by(left, settings) or @gives_by(right, settings)
    :except(inner, condition) => inner.gives(settings) and not condition.holds(settings)
    :conditional(condition, then, otherwise) => if condition.holds(settings) {
      @gives_by(then, settings)
    } else {
      @gives_by(otherwise, settings)
    }
  }
}

// Whether the plan gives these settings by taking this one of its branches.
fn Plan.gives_by(self, branch: Plan, settings: [Setting]) -> Bool {
  claim result == (branch.allows(settings) and @has_only(branch, settings))

  branch.gives(settings) and @stays_within(branch, settings)
}

// Whether the settings have nothing that only the plan's other branch could have given them.
fn Plan.stays_within(self, branch: Plan, settings: [Setting]) -> Bool {
  claim result == @has_only(branch, settings)

  settings.all(setting => branch.names.has(setting.name) or not @names.has(setting.name))
}

// Returns the choices that lead to one of the plan's cases, where it first comes.
pub fn Plan.find_route(self, case: [Setting]) -> List<Choice> {
  claim result == @route(case)

  match @shape {
    :nothing => []
    :axis(_, _) | :pair(_, _) => [Choice { index: @row_of(case), count: @row_count() }]
    :cross(left, right) => left.find_route(case) + right.find_route(case)
    :chain(left, right) => if @gives_by(left, case) {
      [Choice { index: 0, count: 2 }] + left.find_route(case)
    } else {
      [Choice { index: 1, count: 2 }] + right.find_route(case)
    }
    :except(inner, _) => inner.find_route(case)
    :conditional(condition, then, otherwise) => if condition.holds(case) {
      then.find_route(case)
    } else {
      otherwise.find_route(case)
    }
  }
}

fn Plan.row_of(self, case: [Setting]) -> Int {
  require @length is not none

  claim result == @first_row(case).index

  @find_row(case, 0) else panic("the plan gives this case")
}

// Returns the first row from `start` on that has just these settings.
fn Plan.find_row(self, settings: [Setting], start: Int) -> Int? {
  require start >= 0
  proved require @length is not none

  claim terminates
  claim if result is some(row) { row >= start and @is_row(row, settings) }
  claim every row: Int {
    if row >= start and @is_row(row, settings) { result is some(first) and first <= row }
  }

  match @shape {
    :nothing => if start == 0 { 0 } else { none }
    :axis(name, values) => values.find(try lookup(settings, name), start)
    // allow(deep-input): the parser limits a plan's nesting, and balances its long series.
    :cross(left, right) => find_crossed_row(left, right, settings, start)
    :pair(left, right) => find_paired_row(left, right, settings, start)
    :chain(left, right) => {
      if left.find_row(settings, start) is some(row) and @stays_within(left, settings) {
        return row
      }

      row = try right.find_row(settings, max(start - left.row_count(), 0))
      if @stays_within(right, settings) { left.row_count() + row } else { none }
    }
    :except(_, _) | :conditional(_, _, _) => no_rows()
  }
}

// A cross has a block of rows for each of the left's rows, and `start` may be partway through one.
fn find_crossed_row(left: Plan, right: Plan, settings: [Setting], start: Int) -> Int? {
  require start >= 0
  proved require left.length is not none and right.length is not none

  claim if result is some(row) { row >= start and is_crossed_row(left, right, row, settings) }
  claim every row: Int {
    if row >= start and is_crossed_row(left, right, row, settings) {
      result is some(found) and found <= row
    }
  }

  width = right.row_count()
  block = start / width
  first = try right.find_row(settings, 0)
  next = if start % width <= first { first } else { right.find_row(settings, start % width) }
  found_block = try left.find_row(settings, if next is none { block + 1 } else { block })
  found_block * width + if found_block == block and next is some(row) { row } else { first }
}

// Each side skips ahead to the other's next match, until they meet.
fn find_paired_row(left: Plan, right: Plan, settings: [Setting], start: Int) -> Int? {
  proved require left.length is not none and right.length is not none

  claim if result is some(found) {
    found >= start and left.is_row(found, settings) and right.is_row(found, settings)
  }

  claim every index: Int {
    if index >= start and left.is_row(index, settings) and right.is_row(index, settings) {
      result is some(found) and found <= index
    }
  }

  var row = start
  loop {
    decreases Int.max_value() - row

    // No row that's been skipped matches on both sides.
    invariant every index in start..row {
      not (left.is_row(index, settings) and right.is_row(index, settings))
    }

    left_row = try left.find_row(settings, row)
    row = try right.find_row(settings, left_row)
    if row == left_row { return row }
  }
}
