// Finding out that a plan has no case, before it's reached. That can mean going through its lists,
// so each test of a stretch takes one from `effort`. Once that runs out, the plan may have a case.

part of plan

// Returns false only if the plan has no case that agrees with the facts.
fn Plan.may_give(self, facts: [Fact], edit effort: Int) -> Bool {
  claim every case: [Setting] {
    if @allows(case) and fits(case, facts) { result }
  }

  if not @has_conditions() { return true }
  match @shape {
    :nothing | :axis(_, _) | :pair(_, _) => true
    :cross(left, right) => left.may_give(facts, edit effort) and right.may_give(facts, edit effort)
    :chain(left, right) =>
      @may_give_by(left, facts, edit effort) or @may_give_by(right, facts, edit effort)
    :except(inner, condition) => {
      if inner.length is none { return true }
      prove every case: [Setting] {
        if inner.allows(case) {
          any row: Int { inner.is_row(row, case) }
        }
      } by {
        case_is_row(inner, case)
      }

      inner.may_pass(condition, facts, edit effort)
    }
    :conditional(condition, then, otherwise) => {
      verdict = condition.verdict(facts)
      (verdict != false and @may_give_by(then, facts, edit effort))
        or (verdict != true and @may_give_by(otherwise, facts, edit effort))
    }
  }
}

fn Plan.may_give_by(self, branch: Plan, facts: [Fact], edit effort: Int) -> Bool {
  claim every case: [Setting] {
    if branch.allows(case) and @has_only(branch, case) and fits(case, facts) { result }
  }

  // Otherwise each part of a long chain would get a fact for every other part's settings.
  relevant = (facts + @missing_from(branch)).filter(fact => branch.tested.has(fact.name))
  branch.may_give(relevant, edit effort)
}

// Returns false only if the exclusion leaves none of the plan's rows. Its parts go first, since a
// short list with nothing left may be in a great many rows.
fn Plan.may_pass(self, exclusion: Condition, facts: [Fact], edit effort: Int) -> Bool {
  claim every case: [Setting] {
    every row: Int {
      if @is_kept_row(row, case, exclusion) and fits(case, facts) { result }
    }
  }

  match @shape {
    :chain(left, right) => return left.may_pass(exclusion, facts + @missing_from(left), edit effort)
      or right.may_pass(exclusion, facts + @missing_from(right), edit effort)
    :cross(left, right) | :pair(left, right) => {
      if not left.may_pass(exclusion, facts, edit effort) { return false }
      if not right.may_pass(exclusion, facts, edit effort) { return false }
    }
    else => {}
  }

  @skip_excluded(0, exclusion, facts, edit effort) < @row_count()
}

// Returns the first row from `start` on that isn't known to be excluded, or else the number of
// rows.
fn Plan.skip_excluded(
  self,
  start: Int,
  exclusion: Condition,
  facts: [Fact],
  edit effort: Int,
) -> Int {
  claim result >= start
  claim every case: [Setting] {
    every row in start..result {
      not (@is_kept_row(row, case, exclusion) and fits(case, facts))
    }
  }

  // A list that has to be tested value by value mustn't use up the effort that later lists need.
  reserve = effort / 2
  var row = start, stride = 1
  while row < @row_count() and stride > 0 and effort > reserve {
    decreases effort

    effort -= 1
    size = min(stride, @row_count() - row)
    if exclusion.verdict(facts + @row_facts(row, row + size - 1)) == true {
      row += size
      stride = size.saturating_add(size)
    } else {
      stride = size / 2
    }
  }

  row
}

spec fn Plan.is_kept_row(self, row: Int, case: [Setting], exclusion: Condition) -> Bool {
  @is_row(row, case) and not exclusion.is_met(case)
}
