// Edits generated sweeps, and checks that no folder label with a number passes to another case.

import ./grower { Grower, folder_lookalikes }
import ./helpers { check_not_taken, with_folders }
import ./model
import ./writer

// Returns how many labels were looked up in the edited sweep.
fn compare(seed: u64) -> Int {
  var grower = Grower.new(seed, folder_lookalikes)
  tree = grower.tree(1 + grower.rng.below(3), ["a/", "a_", "b_", "c"], [])
  edited = grower.edited(tree)
  if not (model.is_allowed(tree, []) and model.is_allowed(edited, [])) { return 0 }

  before = with_folders(writer.written(edit grower.rng, tree))
  after = with_folders(writer.written(edit grower.rng, edited))
  numbered = before.cases().filter(case => case.label.ends_with(",case{case.number}"))
  for case in numbered { check_not_taken(case, after) }
  numbered.size
}

test "no edit passes a numbered label to a case with other settings" (seed: u64) {
  _ = compare(seed)
}

test "nor do 2,000 fixed edits, of sweeps that have many such labels" {
  set_time_limit(120s)
  expect List.filled_by(2000, seed => compare(u64(seed))).sum() > 1000
}
