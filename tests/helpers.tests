import random { Rng }
import sweep { Case, Sweep }

// It has five cases.
pub const sample = "size=1,2,4 * (mode=a,b & depth=3,5) except size=4 and mode=b"

pub fn with_folders(text: Str) -> Sweep { sweep.parse(text, folder_labels: true) }

// All of a case's settings, as in "a=1 b=x".
pub fn settings_text(case: Case) -> Text {
  case.settings.map(setting => "{setting.name}={setting.value}").join(" ")
}

pub fn listed(text: Str) -> List<Text> { sweep.parse(text).cases().map(settings_text) }

// The column and the message of the error that the text is refused with.
pub fn refusal(text: Str) -> Text {
  _ = sweep.parse(text) catch error { return "{error.column}: {error.message}" }
  "accepted"
}

pub fn labels(text: Str) -> List<Text> { sweep.parse(text).cases().map(case => case.label) }

// A case's number and label, as in "3. a=1 b=x".
pub fn title(case: Case) -> Text { "{case.number}. {case.label}" }

// Returns a case's label, once that has led back to the same case.
pub fn fetched(experiment: Sweep, number: Int) -> Text {
  case = experiment.case(number)
  expect experiment.case_labeled(case.label) == case
  case.label
}

// A folder label, with a `#` in place of the 16 hex digits that come before its number.
pub fn masked(label: Str) -> Text {
  (before, last) = label.cut_last(',')
  if last is not some(ending) or ending.has('=') { return label }

  (start, digest) = before.cut_last(',')
  expect digest is some(digits) and digits.size == 16
  expect (digest else "").bytes.all(byte => byte is '0'..='9' | 'a'..='f')
  "{start},#,{ending}"
}

// In the edited sweep, the case's label has to fetch the same settings or fail as unknown.
pub fn check_not_taken(case: Case, edited: Sweep) {
  found = edited.case_labeled(case.label) catch :unknown_label(_) { return }
  expect (case.label, Set.of(found.settings)) == (case.label, Set.of(case.settings))
}

// Checks that the other ways to reach a sweep's cases agree with a walk. Of a long sweep it fetches
// a sample.
pub fn check_against_walk(text: Str, edit rng: Rng, folder_labels: Bool = false) {
  experiment = sweep.parse(text, folder_labels: folder_labels)
  separator: Str = if folder_labels { "," } else { " " }
  cases = experiment.cases().list()
  expect (text, experiment.count()) == (text, cases.size)

  beyond = cases.size + 1 + rng.below(3)
  expect experiment.case(beyond) fails :past_the_end(beyond, cases.size)
  numbers = Map.of(cases, case => (case.label, case.number))
  for case in cases {
    if rng.below(cases.size) >= 8 { continue }
    expect (text, experiment.case(case.number)) == (text, case)
    expect (text, experiment.case_labeled(case.label)) == (text, case)

    // A label that's pieced together from two others may or may not be a case's.
    parts = case.label.split_text(separator).list()
    others = cases[rng.below(cases.size)].label.split_text(separator).list()
    pieced = (parts.first_items(rng.below(4)) + others.last_items(rng.below(4))).join(separator)
    found = experiment.case_labeled(pieced).number catch :unknown_label(_) { 0 }
    expect (text, pieced, found) == (text, pieced, numbers.get(pieced) else 0)
  }

  start = 1 + rng.below(cases.size + 2)
  later = cases.filter(case => case.number >= start)
  expect (text, experiment.cases_from(start).list()) == (text, later)

  // The cases are dealt like cards.
  workers = 1 + rng.below(min(cases.size + 2, 12))
  var hands = List.filled(workers, List<Case>())
  for at, case in cases { hands[at % workers].push(case) }
  for at, hand in hands {
    expect (text, experiment.share(at + 1, workers).list()) == (text, hand)
    expect (text, experiment.share(at + 1, workers, start).list())
      == (text, hand.filter(case => case.number >= start))
  }
}
