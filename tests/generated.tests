// Compares the package with the model, on generated sweeps. They have few names and values, so that
// their cases often repeat.

import random { Rng }
import sweep
import ./helpers { labels, listed }
import ./model { Pick, Test, Tree }

// Makes a tree that sets some of the names. Its conditions may test the earlier picks.
fn grow(edit rng: Rng, depth: Int, names: [Text], earlier: [Pick]) -> Tree {
  if depth == 0 { return grow_list(edit rng, names) }

  // Now and then the two sides of a star or a pair get a name in common.
  middle = names.size / 2
  first_names = names[..if middle == 0 or rng.below(20) == 0 { middle + 1 } else { middle }]
  match rng.below(8) {
    0 | 1 if middle > 0 => {
      left = grow(edit rng, depth - 1, first_names, earlier)
      :star(left, grow(edit rng, depth - 1, names[middle..], earlier + model.picks(left)))
    }
    2 | 3 if middle > 0 => grow_zip(edit rng, depth - 1, first_names, names[middle..])
    4 => {
      inner = grow(edit rng, depth - 1, names, earlier)
      :drop(inner, grow_test(edit rng, earlier + model.picks(inner)))
    }
    5 | 6 if not earlier.is_empty() => {
      test = grow_test(edit rng, earlier)
      then = grow(edit rng, depth - 1, names, earlier)
      if rng.below(2) == 0 { return :when(test, then) }
      :either(test, then, grow(edit rng, depth - 1, names, earlier))
    }
    else => {
      left = grow(edit rng, rng.below(depth), names, earlier)
      :plus(left, grow(edit rng, depth - 1, names, earlier))
    }
  }
}

// Tries several times for a pair that's allowed, and otherwise settles for one that isn't.
fn grow_zip(edit rng: Rng, depth: Int, left_names: [Text], right_names: [Text]) -> Tree {
  var tries = 0
  loop {
    left = grow(edit rng, rng.below(depth + 1), left_names, [])
    zip = Tree.zip(left, grow(edit rng, rng.below(depth + 1), right_names, []))
    tries += 1
    if tries == 12 or model.is_allowed(zip) { return zip }
  }
}

fn grow_list(edit rng: Rng, names: [Text]) -> Tree {
  spans = List.filled_by(1 + rng.below(3), _ => {
    first = rng.below(2)
    (first, first + rng.below(4) / 3)
  })

  :list(names[rng.below(names.size)], spans)
}

fn grow_test(edit rng: Rng, earlier: [Pick]) -> Test {
  (name, value) = earlier[rng.below(earlier.size)]
  match rng.below(5) {
    0 | 1 => :equals(name, value)
    2 => :differs(name, value)
    3 => :below(name, earlier[rng.below(earlier.size)].0)
    else => :neither(:equals(name, value), grow_test(edit rng, earlier))
  }
}

// Returns whether the sweep was one that's allowed.
fn compare(edit rng: Rng) -> Bool {
  tree = grow(edit rng, 1 + rng.below(4), ["a", "b", "c", "d", "e"], [])
  text = model.written(tree)
  if not model.is_allowed(tree) {
    expect sweep.parse(text) fails sweep.ParseError { .. }
    return false
  }

  expected = model.cases(tree).map(row => row.map(((name, value)) => "{name}={value}").join(" "))
  expect (text, listed(text)) == (text, expected)
  expect (text, labels(text)) == (text, model.labels(tree))

  // Labels have to differ even when there's no look-ahead.
  unaided = sweep.parse(text, look_ahead: 0).cases().map(case => case.label)
  expect (text, Set.of(unaided).size) == (text, expected.size)
  true
}

test "any sweep has the model's cases and labels" (seed: u64) {
  var rng = random.new(seed)
  _ = compare(edit rng)
}

test "so do 3,000 fixed sweeps, of which most are allowed and some refused" {
  set_time_limit(120s)
  var rng = random.new(1), allowed = 0
  for _ in 0..3000 {
    if compare(edit rng) { allowed += 1 }
  }

  expect 2000 < allowed < 2900
}

test "cases with any text for values have different labels" (a: Text, b: Text, c: Text) {
  (x, y, z) = (quote(a), quote(b), quote(c))
  found = labels("p={x},{y},{z} * q={x},{y},{z} + p={x},{y},{z}")
  distinct = Set.of([a, b, c]).size
  expect found.size == distinct * distinct + distinct and Set.of(found).size == found.size
}

fn quote(text: Str) -> Text { "\"{text.replace(`\`, `\\`).replace(`"`, `\"`)}\"" }
