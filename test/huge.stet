// Counts, fetches and shares the cases of the largest sweeps, in a built program.

import sweep
import /tests/long_texts { numbers, series }

const last = Int.max_value()

data Mismatch { found: Int, expected: Int }

fn check(found: Int, expected: Int) {
  if found != expected { fail Mismatch { found, expected } }
}

// The last case has to be the same by its number, by its label and at the end of a share.
fn check_end(text: Str, count: Int) {
  for folder_labels in [false, true] {
    experiment = sweep.parse(text, folder_labels: folder_labels)
    check(experiment.count(), count)
    check(experiment.case_labeled(experiment.case(count).label).number, count)
    check(experiment.share(1, count - 1).last()?.number else 0, count)
  }
}

fn main() {
  check_end("n=1..{last}", last)
  check_end(
    "x=1..1e4 * a=1..1000 * y=1..1e4 * b=1..1000 * z=1..1e4 except a>=$b",
    4995 * 10.pow(14),
  )
  check_end(series("x#=0,1", numbers(0, 61), " * "), 1 << 62)

  for separator in [",", " or n="] {
    holes = series("#001..#010", numbers(0, 19_999), separator)
    check_end("n=1..{last} except n={holes}", last - 200_000)
  }

  // Half of these cases have the same folder label as an earlier one.
  alike = sweep.parse(`tag="a b",a_b * seed=1..5e5`, folder_labels: true)
  check(Set.of(alike.cases().map(case => case.label)).size, 1_000_000)

  check(sweep.parse("a=1..1e18 * b=1..1e18").share(1, 10.pow(13)).count(), 922_338)
}
