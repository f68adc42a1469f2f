// Why a walk of a plan's parts is a walk of the plan, for each shape that it can have.

part of plan

// A run of a whole plan keeps to a case's route just if it makes that case.
pub proof fn whole_walk(
  plan: Plan,
  case: [Setting],
  start: Progress,
  end: Progress,
  is_case: Bool,
) {
  require start.taken.is_empty(), start.settings.is_empty()
  require plan.is_walk(start, end, is_case), plan.describes(case)

  claim if is_case and are_same(end.settings, case) {
    plan.route(case) == end.taken
  } else {
    forks(plan.route(case), end.taken)
  }

  if are_same(end.settings, case) { case_stays(plan, end.settings, case) }
}

proof fn row_walk(plan: Plan, index: Int, start: Progress, end: Progress, is_first: Bool) {
  require plan.shape is (:axis(_, _) | :pair(_, _))
  require plan.can_extend(start.settings), plan.extended(start.settings, end.settings)
  require plan.is_row(index, end.settings)
  require plan.length is some(count) and end.taken == start.taken + [Choice { index, count }]
  require is_first == (plan.first_row(end.settings).index == index)

  claim plan.is_walk(start, end, is_first)

  prove every case: [Setting] { plan.accounts_for(case, start, end, is_first) } by {
    if plan.could_reach(case, start.settings) and plan.length is some(count) {
      if plan.first_row(case).index == index {
        rows_agree(plan, index, case, end.settings)
        first_row_stays(plan, case, end.settings)
      }
    }
  }
}

proof fn stopped_walk(plan: Plan, start: Progress, end: Progress) {
  require plan.can_extend(start.settings)
  require plan.shape is :cross(left, _) and left.is_walk(start, end, false)

  claim plan.is_walk(start, end, false)

  prove every case: [Setting] { plan.accounts_for(case, start, end, false) }
}

proof fn cross_walk(plan: Plan, start: Progress, midway: Progress, end: Progress, is_case: Bool) {
  require plan.can_extend(start.settings)
  require plan.shape is :cross(left, right)
    and left.is_walk(start, midway, true)
    and right.is_walk(midway, end, is_case)

  claim plan.is_walk(start, end, is_case)

  :cross(left, right) = plan.shape else return
  other_settings_stay(left, start.settings, midway.settings)
  other_settings_stay(right, midway.settings, end.settings)
  case_stays(left, midway.settings, end.settings)
  prove every case: [Setting] { plan.accounts_for(case, start, end, is_case) } by {
    if plan.could_reach(case, start.settings) {
      prove left.could_reach(case, start.settings)
      prove left.accounts_for(case, start, midway, true)
      if agree_on(left.names, case, midway.settings) {
        case_stays(left, case, midway.settings)
        prove start.taken + plan.route(case) == midway.taken + right.route(case)
        prove right.could_reach(case, midway.settings)
        prove right.accounts_for(case, midway, end, is_case)
      } else {
        stay_forked(
          start.taken + left.route(case),
          midway.taken,
          start.taken + plan.route(case),
          end.taken,
        )
      }
    }
  }
}

proof fn left_walk(plan: Plan, start: Progress, midway: Progress, end: Progress, is_case: Bool) {
  require plan.can_extend(start.settings)
  require midway.settings == start.settings, midway.taken == start.taken + [side(0)]
  require plan.shape is :chain(left, _) and left.is_walk(midway, end, is_case)

  claim plan.is_walk(start, end, is_case)

  :chain(left, _) = plan.shape else return
  branch_stays_within(plan, left, start.settings, end.settings)
  prove every case: [Setting] { plan.accounts_for(case, start, end, is_case) } by {
    if plan.could_reach(case, start.settings) {
      if left.allows(case) and plan.has_only(left, case) {
        prove start.taken + plan.route(case) == midway.taken + left.route(case)
        prove left.could_reach(case, midway.settings)
      } else {
        options_fork(start.taken, side(1), side(0))
      }
    }
  }
}

proof fn right_walk(plan: Plan, start: Progress, midway: Progress, end: Progress, is_case: Bool) {
  spec is_repeat = plan.shape is :chain(left, _)
    and left.allows(end.settings)
    and plan.has_only(left, end.settings)
  spec is_new = is_case and not is_repeat

  require plan.can_extend(start.settings)
  require midway.settings == start.settings, midway.taken == start.taken + [side(1)]
  require plan.shape is :chain(_, right) and right.is_walk(midway, end, is_case)

  claim plan.is_walk(start, end, is_new)

  :chain(left, right) = plan.shape else return
  branch_stays_within(plan, right, start.settings, end.settings)
  other_settings_stay(right, start.settings, end.settings)
  prove every case: [Setting] { plan.accounts_for(case, start, end, is_new) } by {
    if plan.could_reach(case, start.settings) {
      if left.allows(case) and plan.has_only(left, case) {
        options_fork(start.taken, side(0), side(1))
        stay_forked(
          start.taken + [side(0)],
          midway.taken,
          start.taken + plan.route(case),
          end.taken,
        )
      } else {
        prove start.taken + plan.route(case) == midway.taken + right.route(case)
        prove right.could_reach(case, midway.settings)
        prove right.accounts_for(case, midway, end, is_case)
        if agree_on(right.names, case, end.settings) {
          prove agree_on(plan.names, case, end.settings)
          case_stays(left, case, end.settings)
        }
      }
    }
  }
}

proof fn except_walk(plan: Plan, start: Progress, end: Progress, is_case: Bool) {
  spec is_kept =
    is_case and plan.shape is :except(_, condition) and not condition.is_met(end.settings)

  require plan.shape is :except(inner, _) and inner.is_walk(start, end, is_case)

  claim plan.is_walk(start, end, is_kept)

  :except(inner, condition) = plan.shape else return
  other_settings_stay(inner, start.settings, end.settings)
  prove every case: [Setting] { plan.accounts_for(case, start, end, is_kept) } by {
    if plan.could_reach(case, start.settings) {
      prove inner.could_reach(case, start.settings)
      if agree_on(inner.names, case, end.settings) {
        only_mentions_matter(condition, case, end.settings)
      }
    }
  }
}

proof fn conditional_walk(plan: Plan, start: Progress, end: Progress, is_case: Bool) {
  require plan.can_extend(start.settings)
  require plan.shape is :conditional(condition, then, otherwise)
    and (if condition.is_met(start.settings) { then } else { otherwise }).is_walk(
      start, end, is_case,
    )

  claim plan.is_walk(start, end, is_case)

  :conditional(condition, then, otherwise) = plan.shape else return
  branch = if condition.is_met(start.settings) { then } else { otherwise }
  branch_stays_within(plan, branch, start.settings, end.settings)
  other_settings_stay(branch, start.settings, end.settings)
  only_mentions_matter(condition, start.settings, end.settings)
  prove every case: [Setting] { plan.accounts_for(case, start, end, is_case) } by {
    if plan.could_reach(case, start.settings) {
      only_mentions_matter(condition, case, start.settings)
      prove branch.could_reach(case, start.settings)
      prove branch.accounts_for(case, start, end, is_case)
    }
  }
}

proof fn branch_stays_within(plan: Plan, branch: Plan, before: [Setting], after: [Setting]) {
  require plan.can_extend(before), branch.extended(before, after)

  claim plan.has_only(branch, after)
  claim every name in plan.names { value_of(before, name) is none }
}
