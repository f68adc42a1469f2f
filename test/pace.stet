// Times calls on long sweeps against the plain ones that they should keep pace with, in a built
// program. A call that repeats its work for each row or case is tens or hundreds of times slower.

import sweep

const max_ratio = 6
const leeway = 30ms

table Call     | has_folders: Bool {
  walk         | false
  count        | false
  share        | false
  folder_walk  | true
  folder_share | true
}

data Lag { shape: Text, call: Call, taken: Duration, usual: Duration }

// The time includes reading the sweep.
fn timed(text: Str, call: Call) -> Duration {
  start = Clock.monotonic()
  experiment = sweep.parse(text, folder_labels: call.has_folders)
  cases = match call {
    :walk | :folder_walk => experiment.cases().count()
    :count => experiment.count()
    :share | :folder_share => experiment.share(2, 25).count()
  }

  if cases == 0 { panic("each of these sweeps has cases") }
  Clock.monotonic() - start
}

// A call gets three tries, since a busy machine can hold up any one of them.
fn check(shape: Str, call: Call, usual_call: Call) {
  text = expanded(shape)
  for tries in 1..=3 {
    (usual, taken) = (timed(text, usual_call), timed(text, call))
    if taken <= usual * max_ratio + leeway { return }
    if tries == 3 { fail Lag { shape, call, taken, usual } }
  }
}

// Writes out each `[PATTERN|STEP|LAST|SEPARATOR]`, with the step's multiples in place of `#`.
fn expanded(shape: Str) -> Text {
  shape.split('[')
    .map(piece => match piece.cut(']') {
      (series, some(after)) => written_out(series) + after
      (start, none) => "{start}"
    })
    .join("")
}

fn written_out(series: Str) -> Text {
  [pattern, every_nth, up_to, separator] = series.split('|').list() else panic("it has four parts")
  (step, last) = (whole(every_nth), whole(up_to))
  List.filled_by(last / step, i => pattern.replace("#", "{step * (i + 1)}")).join(separator)
}

fn whole(digits: Str) -> Int { digits.to_int() else panic("it's a number") }

// Counting, fetching and sharing all start by going through the lists and their exclusions.
fn check_counts() {
  pairs = [
    "id=1..3000 & n=[#|1|3000|,]",
    "n=[#|1|3000|,] & id=3000..1 by -1",
    "id=1..1500,1501..3002 & n=-1..0,[#|1|3000|,]",
    "(m=a,b * k=1..1500) & id=1..3000 & n=[#|1|3000|,]",
  ]

  exclusions = [
    "n=[#|2|3000|,]",
    "not n=[#|2|3000|,]",
    "n=[#..#|2|3000|,]",
    "[n=#|4|3000| or ]",
    "[n!=#|4|3000| and ]",
    "n=[#|2|3000|,] and id=[#|3|3000|,]",
    "[n=#|4|3000| or ] or id=[#|3|3000|,]",
    "[n=# and id>5|4|3000| or ]",
  ]

  for pair in pairs {
    for exclusion in exclusions { check("{pair} except {exclusion}", :count, :walk) }
  }
}

// Each folder label is looked up as it's made, to see whether another case has it.
fn check_folder_labels() {
  long_exclusions = [
    "n=1..6000 except n=[#|3|6000|,]",
    "n=1..3000 except [n=#|3|3000| or ]",
    "n=[f/#|1|6000|,] except n=[f/#|3|6000|,]",
    "n=[f/#|1|3000|,] except [n=f/#|3|3000| or ]",
    `n=["#"|1|3000|,] except [n="#"|3|3000| or ]`,
    "id=1..3000 & n/a=[f/#|1|3000|,] except [n/a=f/#|3|3000| or ]",
  ]

  chains = [
    "[(a=1..200 * b=1..3 except a!=#)|1|200| + ]",
    "[(a=1..200 * b=x/y,z except a!=#)|1|200| + ]",
    "m=1..200 * ([lr=1,2 if m=#|1|200| + ])",
    "m=1..200 * ([(lr=1,2 except m!=#)|1|200| + ])",
  ]

  for shape in long_exclusions[..] + chains {
    check(shape, :folder_walk, :walk)

    // These labels need a search, but no condition tests the values that look alike.
    check("tag=a/b,a_b * ({shape})", :folder_walk, :walk)
  }

  // A share doesn't test each of its cases, so its labels mustn't either.
  for shape in long_exclusions { check("({shape}) * k=1..200", :folder_share, :share) }
}

fn main() {
  check_counts()
  check_folder_labels()
}
