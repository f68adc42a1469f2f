// Times calls on long sweeps against the plain ones that they should keep pace with, in a built
// program. A call that repeats its work for each row or case is tens or hundreds of times slower.

import sweep
import /tests/long_texts { multiples, numbers, series }

const max_ratio = 6
const leeway = 30ms

table Call     | has_folders: Bool {
  walk         | false
  count        | false
  share        | false
  folder_walk  | true
  folder_share | true
}

// `place` says where the sweep is in the lists below, since its text is too long to print.
data Lag { place: Text, call: Call, taken: Duration, usual: Duration }

// The time includes reading the sweep.
fn timed(text: Str, call: Call) -> Duration {
  start = Clock.monotonic()
  experiment = sweep.parse(text, folder_labels: call.has_folders)
  cases = match call {
    :walk | :folder_walk => experiment.cases().count()
    :count => experiment.count()
    :share | :folder_share => experiment.share(2, 25).count()
  }

  if cases == 0 { panic("each of these sweeps has cases") }
  Clock.monotonic() - start
}

// A call gets three tries, since a busy machine can hold up any one of them.
fn check(place: Str, text: Str, call: Call, usual_call: Call) {
  for tries in 1..=3 {
    (usual, taken) = (timed(text, usual_call), timed(text, call))
    if taken <= usual * max_ratio + leeway { return }
    if tries == 3 { fail Lag { place, call, taken, usual } }
  }
}

// Counting, fetching and sharing all start by going through the lists and their exclusions.
fn check_counts() {
  (halves, thirds, quarters) = (multiples(2, 3000), multiples(3, 3000), multiples(4, 3000))
  all = series("#", numbers(1, 3000))
  pairs = [
    "id=1..3000 & n={all}",
    "n={all} & id=3000..1 by -1",
    "id=1..1500,1501..3002 & n=-1..0,{all}",
    "(m=a,b * k=1..1500) & id=1..3000 & n={all}",
  ]

  exclusions = [
    "n={series("#", halves)}",
    "not n={series("#", halves)}",
    "n={series("#..#", halves)}",
    series("n=#", quarters, " or "),
    series("n!=#", quarters, " and "),
    "n={series("#", halves)} and id={series("#", thirds)}",
    "{series("n=#", quarters, " or ")} or id={series("#", thirds)}",
    series("n=# and id>5", quarters, " or "),
  ]

  for i, pair in pairs {
    for j, exclusion in exclusions {
      check("pairs[{i}] except exclusions[{j}]", "{pair} except {exclusion}", :count, :walk)
    }
  }
}

// Each folder label is looked up as it's made, to see whether another case has it.
fn check_folder_labels() {
  (all, thirds) = (numbers(1, 3000), multiples(3, 3000))
  long_exclusions = [
    "n=1..6000 except n={series("#", multiples(3, 6000))}",
    "n=1..3000 except {series("n=#", thirds, " or ")}",
    "n={series("f/#", numbers(1, 6000))} except n={series("f/#", multiples(3, 6000))}",
    "n={series("f/#", all)} except {series("n=f/#", thirds, " or ")}",
    "n={series(`"#"`, all)} except {series(`n="#"`, thirds, " or ")}",
    "id=1..3000 & n/a={series("f/#", all)} except {series("n/a=f/#", thirds, " or ")}",
  ]

  parts = numbers(1, 200)
  chains = [
    series("(a=1..200 * b=1..3 except a!=#)", parts, " + "),
    series("(a=1..200 * b=x/y,z except a!=#)", parts, " + "),
    "m=1..200 * ({series("lr=1,2 if m=#", parts, " + ")})",
    "m=1..200 * ({series("(lr=1,2 except m!=#)", parts, " + ")})",
  ]

  for i, text in long_exclusions {
    check_folder_walks("long_exclusions[{i}]", text)

    // A share doesn't test each of its cases, so its labels mustn't either.
    check("long_exclusions[{i}]", "({text}) * k=1..200", :folder_share, :share)
  }

  for i, text in chains { check_folder_walks("chains[{i}]", text) }
}

fn check_folder_walks(place: Str, text: Str) {
  check(place, text, :folder_walk, :walk)

  // These labels need a search, but no condition tests the values that look alike.
  check("{place} with look-alikes", "tag=a/b,a_b * ({text})", :folder_walk, :walk)
}

fn main() {
  check_counts()
  check_folder_labels()
}
