// Walks of large sweeps, most of which would take years if their cases were tried one by one.

import sweep
import ./helpers { listed, settings_text, title }
import ./long_texts { numbers, series }

// The settings of the first two cases.
fn start_of(text: Str) -> List<Text> {
  var cases = sweep.parse(text).cases()
  List.filled_by(2, _ => cases.next()).filter_map(case => settings_text(try case))
}

test "an exclusion skips all that comes after the settings that it tests" {
  text = each(
    "mode=a,b * seed=1..1e18 except mode=a",
    "mode=a,b * seed=1..1e18 except seed=9 or mode=a",
    "mode=a,b * seed=1..1e18 except seed=9 except (mode!=b or seed=8)",
    "(mode=a,b * seed=1..1e18 except seed=9) except mode=a",
    "mode=a * seed=1..1e18 + mode=b * seed=1..1e18 except mode=a",
    "other=1..1e18 + mode=b * seed=1..1e18 except not mode=b",
    "mode=a,b * (seed=1..1e18 except mode=a)",
    "mode=a,b * other=1..1e18 if mode=a else seed=1..1e18 except mode=a",
  )

  expect start_of(text) == ["mode=b seed=1", "mode=b seed=2"]
}

test "so does one in the middle of a sweep, or inside a branch" {
  expect start_of("a=1,2 * b=1,2 * c=1..1e18 * d=1 except a=$b")
    == ["a=1 b=2 c=1 d=1", "a=1 b=2 c=2 d=1"]

  expect start_of("a=1 * (b=1,2 * c=1..1e18) if a=1 except b=1") == ["a=1 b=2 c=1", "a=1 b=2 c=2"]
  expect start_of("(a=1,2 & b=x,y) * c=1..1e18 except b=x") == ["a=2 b=y c=1", "a=2 b=y c=2"]
}

test "so does one in parentheses that come later" {
  expect start_of("mode=a,b * seed=1..1e18 * (size=1,2 except mode=a or size=2)")
    == ["mode=b seed=1 size=1", "mode=b seed=2 size=1"]
}

test "a huge sweep ends at once when the rest of it is excluded" {
  expect start_of("mode=a,b * seed=1..1e18 except mode=a,b").is_empty()
  expect start_of("mode=a + mode=b * seed=1..1e18 except mode=b") == ["mode=a"]
}

test "a stretch of a range that a bound or a range excludes is passed at once" {
  expect sweep.parse("seed=1..1e18 except seed<1e18").cases().map(title) == ["1. default"]
  expect sweep.parse("seed=1..1e18 except seed=3..999999999999999999").cases().map(title)
    == ["1. seed=1", "2. seed=2", "3. seed=1000000000000000000"]

  expect listed("seed=1..1e18 except seed!=7..8") == ["seed=7", "seed=8"]
  expect listed("seed=1e18..1 by -1 except seed>2") == ["seed=2", "seed=1"]
  expect listed("p=0..1 by 1e-18 except p=1e-30..0.9999999999999999995") == ["p=0", "p=1"]
  expect listed("n=x,1..1e18,y,-1e18..0 except n<1e30 and n>-1e30") == ["n=x", "n=y"]
  expect listed("a=1..1e9 * b=1..1e9 except a<1e9 or b>1") == ["a=1000000000 b=1"]
  expect listed("a=1,2 * b=1..1e18 except b>$a") == ["a=1 b=1", "a=2 b=1", "a=2 b=2"]
  expect listed("a=1..1e18 & b=1e18..1 by -1 except b>1") == ["a=1000000000000000000 b=1"]
  expect listed("(n=1..1e18 except n>1) + (n=1..1e18 except n>2)") == ["n=1", "n=2"]
}

test "an exclusion skips the lists that come after its settings in a pair" {
  expect start_of("(mode=a,b * seed=1..1e9) & id=1..2e9 except mode=a")
    == ["mode=b seed=1 id=1000000001", "mode=b seed=2 id=1000000002"]

  expect start_of("id=1..4e9 & (a=1,2 * b=1,2 * seed=1..1e9) except a=$b").first()
    == "id=1000000001 a=1 b=2 seed=1"

  expect start_of("(seed=1..1e9 + mode=b) & id=0..1e9 except not mode=b")
    == ["mode=b id=1000000000"]
}

test "a huge sweep ends at once when one of its lists has nothing left" {
  text = each(
    "seed=1..1e9 * mode=a,b except mode=a,b",
    "seed=1..1e9 * mode=a,b except mode=a or mode=b",
    "seed=1..1e18 * n=1..1e18 except n<5 except n>=5",
    "seed=1..1e18 * n=1..999 except n=1..999 by 2 or n=2..999 by 2",
    "seed=1..1e9 * (mode=a + mode=b) except mode=a,b",
    "seed=1..1e9 * (a=1..1e9 + b=1..1e9) except not a=7 or not b=7",
    "seed=1..1e9 * (mode=a,b & depth=3,5) except mode=a or depth=5",
    "(seed=1..1e9 * mode=a,b) & id=1..2e9 except mode=a or mode=b",
    "seed=1..1e9 * x=1 if seed=1..1e9 by 2 * (mode=a except mode=a)",
  )

  expect listed(text).is_empty()
  expect listed("({text}) + last=1") == ["last=1"]
}

test "an exclusion inside a branch skips the lists before that branch" {
  text = "mode=a,b * seed=1..1e9 * ((size=1,2 except mode=a) + (k=1 except mode=a))"
  var cases = sweep.parse(text).cases()
  for i, label in ["seed=1 size=1", "seed=1 size=2", "seed=1 k=1"] {
    case = try cases.next()
    expect case.number == i + 1 and case.label == label and case.text("mode") == "b"
  }

  branches = each(
    "(k=1 except mode=a) if mode=a",
    "(k=1 except mode=a) if seed>0",
    "(k=1 except mode=a) if seed=1..1e9 by 2 else (k=2 except mode!=b)",
    "((k=1 except mode=a) + (k=2 except k=2))",
  )

  expect start_of("mode=a,b * seed=1..1e9 * {branches}")[0].starts_with("mode=b seed=1")
}

test "so does one whose branch depends on a later list" {
  branches = each(
    "opt=sgd * (k=1 except mode=a) if opt=sgd",
    "opt=sgd,adam * (k=1 except mode=a) if opt=sgd * (j=1 except mode=a) if opt=adam",
    "opt=sgd,adam * k=1 if opt=adam else (k=2 except mode=a) except opt=adam",
    "n=1..1e9 * ((k=1 except mode=a) + (k=2 except mode=a)) if n>0",
    "opt=sgd * ((k=1 except mode=a) if opt=sgd + (k=2 except mode=a))",
  )

  expect start_of("mode=a,b * seed=1..1e9 * {branches}")[0].starts_with("mode=b seed=1")
}

test "a dead end is seen ahead if the later lists can only lead to it" {
  text = "mode=a,b * seed=1..1e9 * opt=sgd * n=1..9 * (k=1 except mode=a) if opt=sgd and n>0"
  expect start_of(each(text, "{text} + last=1"))[0] == "mode=b seed=1 opt=sgd n=1 k=1"
  expect listed("seed=1..1e9 * opt=sgd * momentum=0,0.9 if opt=sgd except momentum=0,0.9")
    .is_empty()
}

test "hundreds of settings that have one value don't hold up the first case" {
  fixed = series("option#=on", numbers(0, 499), " * ")
  experiment = sweep.parse("{fixed} * mode=a,b * seed=1..1e18 except mode=a or seed=1")
  expect experiment.cases().first()?.label == "seed=2"
}

test "a sweep can have thousands of exclusions" {
  parts = series("a=# * b=#", numbers(0, 1999), " + ")
  exclusions = series(" except a=#", numbers(0, 1998), "")
  expect start_of("a=0..1999 * b=1..1e18{exclusions}") == ["a=1999 b=1", "a=1999 b=2"]
  expect start_of(parts + exclusions) == ["a=1999 b=1999"]
}

test "exclusions keep the order of a chain that's long enough to hand them on" {
  text = "a=1..600 * b=x,y + b=y,z * a=1..600 except a>2 except b=y and a=1"
  expect listed(text) == ["a=1 b=x", "a=2 b=x", "a=2 b=y", "b=z a=1", "b=z a=2"]
}
