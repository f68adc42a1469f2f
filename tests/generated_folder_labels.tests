// Compares the folder labels of generated sweeps with the model's.

import sweep
import ./grower { Grower, folder_lookalikes }
import ./helpers { check_against_walk, masked, with_folders }
import ./model
import ./writer

// Returns whether the sweep had a folder label that ends in a number.
fn compare(seed: u64) -> Bool {
  var grower = Grower.new(seed, folder_lookalikes)
  var names: List<Text> = ["a/", "a_", "a:", "b@", "b_", "c", "d"]
  grower.rng.shuffle(edit names)
  tree = grower.tree(1 + grower.rng.below(4), names[..5], [])
  if not model.is_allowed(tree, []) { return false }

  text = writer.written(edit grower.rng, tree)
  cases = with_folders(text).cases().list()
  expect (text, cases.map(case => masked(case.label))) == (text, model.folder_labels(tree))
  expect cases.map(case => (case.number, case.settings))
    == sweep.parse(text).cases().map(case => (case.number, case.settings))

  check_against_walk(text, edit grower.rng, folder_labels: true)
  cases.any(case => case.label.contains(",case"))
}

test "any sweep has the model's folder labels" (seed: u64) { _ = compare(seed) }

test "so do 2,000 fixed sweeps, of which many need numbers in their labels" {
  set_time_limit(120s)
  expect List.filled_by(2000, seed => compare(u64(seed))).count(has_one => has_one) > 400
}
