// The rules that are about all of a sweep's cases together. This is here to be proved, and the
// package doesn't use it.

import ./core/hand { dealt_to }
import ./core/labels { labels_differ }
import ./core/odometer { precedes }
import ./core/setting { Setting, are_distinct, are_same }
import ./sweep { Case, Sweep, parse }

// Takes cases until the iterator stops, as a caller's loop does.
pub fn all_cases(experiment: Sweep) -> List<Case> {
  spec plan = experiment.plan

  // They're just the cases that the sweep describes, numbered from 1.
  claim every i, case in result { plan.describes(case.settings) and case.number == i + 1 }
  claim every settings: [Setting] {
    if plan.describes(settings) {
      any case in result { are_same(case.settings, settings) }
    }
  }

  // Each comes once, in order, and has a label of its own.
  claim every j, later in result {
    every i in 0..j { comes_before(experiment, result[i], later) }
  }

  claim every j, later in result {
    every i in 0..j { result[i].label != later.label }
  }

  var cases = experiment.cases(), found = List<Case>()
  loop {
    invariant identical(cases.sweep, experiment) and cases.yielded == found.size

    // A new case's label is compared with these, by the settings that each stands for.
    invariant every i, case in found {
      plan.describes(case.settings)
        and case.number == i + 1
        and are_distinct(case.settings)
        and experiment.has_labeled(case)
    }

    invariant every settings: [Setting] {
      cases.has_ahead(settings)
        == (plan.describes(settings) and not found.any(case => are_same(case.settings, settings)))
    }

    invariant every settings: [Setting] {
      if cases.has_ahead(settings) {
        every case in found { precedes(plan.route(case.settings), plan.route(settings)) }
      }
    }

    case = cases.next() else return found
    prove every earlier in found { earlier.label != case.label } by {
      labels_differ(experiment.labeler, plan, case.label, earlier.settings, case.settings)
    }

    found.push(case)
  }
}

spec fn comes_before(experiment: Sweep, a: Case, b: Case) -> Bool {
  not are_same(a.settings, b.settings)
    and precedes(experiment.plan.route(a.settings), experiment.plan.route(b.settings))
}

// A sweep's cases, their order and their numbers come from its plan alone, as `all_cases` says.
pub proof fn folder_labels_change_no_case(text: Str, look_ahead: Size) {
  claim if parse(text, look_ahead, true) returns asked
      and parse(text, look_ahead, false) returns other {
    identical(asked.plan, other.plan)
  }
}

// However many workers there are, each number is due to one of them, and to no other.
pub proof fn shares_split_the_numbers(experiment: Sweep, workers: Int, number: Int) {
  require 1 <= workers <= Int.max_value(), 1 <= number <= Int.max_value()

  claim 1 <= dealt_to(number, workers) <= workers
  claim every worker in 1..=workers {
    if experiment.share(worker, workers) returns share {
      share.is_due(number) == (worker == dealt_to(number, workers))
    }
  }
}
