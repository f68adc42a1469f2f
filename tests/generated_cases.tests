// Compares the cases and the ordinary labels of generated sweeps with the model's.

import sweep { Setting }
import /core/cursor { Cursor }
import /core/parser
import ./grower { Grower, lookalikes }
import ./helpers { check_against_walk }
import ./model { Pick }
import ./writer

// Returns whether the sweep was one that's allowed.
fn compare(seed: u64) -> Bool {
  var grower = Grower.new(seed, lookalikes)
  tree = grower.tree(1 + grower.rng.below(4), ["a", "b", "c", "d", "e"], [])
  text = writer.written(edit grower.rng, tree)
  experiment = sweep.parse(text) catch _ {
    expect (text, model.is_allowed(tree, [])) == (text, false)
    return false
  }

  expect (text, model.is_allowed(tree, [])) == (text, true)
  expected = model.cases(tree).map(row => row.map(describe_pick))
  cases = experiment.cases().list()
  expect (text, cases.map(case => case.settings.map(describe_setting))) == (text, expected)
  expect (text, cases.map(case => case.label)) == (text, model.labels(tree))

  expect (text, impatient_cases(text).map(case => case.map(describe_setting))) == (text, expected)

  check_against_walk(text, edit grower.rng)

  // Labels have to differ even when the look-ahead is left out or cut short.
  for look_ahead in [0, 1 + grower.rng.below(4)] {
    unaided = sweep.parse(text, look_ahead).cases().map(case => case.label)
    expect (text, Set.of(unaided).size) == (text, expected.size)

    // Nor do they need it to leave out a list that its own exclusions fix.
    for (name, word) in model.lone_picks(tree) {
      part = "{name}={model.notation(word)}"
      expect (text, unaided.any(label => " {label} ".contains(" {part} "))) == (text, false)
    }
  }

  true
}

// These sweeps are too small for an ordinary cursor to skip anything. This one tries at every miss.
fn impatient_cases(text: Str) -> List<List<Setting>> {
  plan = parser.parse(text)
  var cursor = Cursor.new(patience: 1), cases = List<List<Setting>>()
  while not cursor.is_done() { cases.push(cursor.step(plan) else continue) }
  cases
}

fn describe_pick(pick: Pick) -> Text {
  match pick.1 {
    :number(spelling, _) | :version(spelling) => "{pick.0} is the number {spelling}"
    :truth(truth) => "{pick.0} is {truth}"
    :text(text) => "{pick.0} is the text {text}"
  }
}

fn describe_setting(setting: Setting) -> Text {
  match setting.value {
    :number(number) => "{setting.name} is the number {number.spelling}"
    :bool(truth) => "{setting.name} is {truth}"
    :text(text) => "{setting.name} is the text {text}"
  }
}

test "any sweep has the model's cases and labels" (seed: u64) { _ = compare(seed) }

test "so do 3,000 fixed sweeps, of which most are allowed and some refused" {
  set_time_limit(120s)
  var allowed = 0
  for seed in 0..3000 {
    if compare(u64(seed)) { allowed += 1 }
  }

  expect 2000 < allowed < 2900
}
