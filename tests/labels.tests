import sweep
import ./helpers { labels }

test "a label has just the settings that vary" {
  expect labels("data=mnist * size=1,2 * (mode=a,b & depth=3,3) * seed=7..7")
    == ["size=1 mode=a", "size=1 mode=b", "size=2 mode=a", "size=2 mode=b"]

  expect labels("os=linux * cc=gcc + os=linux * cc=clang") == ["cc=gcc", "cc=clang"]
}

test "a setting that only some cases have varies" {
  expect labels("a=1 * b=2 + a=1 * c=3") == ["b=2", "c=3"]
}

test "a case with nothing that varies is called default" {
  expect labels("a=1 * b=2,2") == ["default"]
  expect labels("a=1 + a=1 * b=default") == ["default", "b=default"]
}

test "labels keep the settings in the order they were first written" {
  expect labels("a=1 * b=1 + b=2 * a=2") == ["a=1 b=1", "a=2 b=2"]
}

test "text can't make one label look like another" {
  expect labels(`a=1,"1",""`) == ["a=1", `a="1"`, `a=""`]
  expect labels(`a="x b=y" + a=x * b=y`) == [`a="x b=y"`, "a=x b=y"]
  expect labels(`a="\n","\\n"`) == [`a="\n"`, `a="\\n"`]
}

test "a setting that conditions leave with one value doesn't vary" {
  expect labels("a=1,2 * b=x,y except a=1") == ["b=x", "b=y"]
  expect labels("a=1,2 * b=x if a>0") == ["a=1", "a=2"]
  expect labels("a=1,2 * b=x,y if a=1 except a=1") == ["default"]
}

test "a sweep that's larger than the look-ahead is labeled by its lists" {
  text = "fixed=0 * a=1,2 * b=x,y except a=1 and b=x,y"
  expect sweep.parse(text, look_ahead: 4).cases().map(case => case.label) == ["b=x", "b=y"]
  expect sweep.parse(text, look_ahead: each(0, 3)).cases().map(case => case.label)
    == ["a=2 b=x", "a=2 b=y"]

  huge = sweep.parse("fixed=0 * a=1..1e18 * b=x,y except a=1")
  expect huge.cases().first()?.label == "a=2 b=x"
}

test "a crossed list that its own exclusions leave with one value is left out at any size" {
  last = each("9", "90000", "110000", "1e18")
  var cases = sweep.parse("mode=a,b * seed=1..{last} except mode=a or seed=3").cases()
  expect List.filled_by(3, _ => cases.next()?.label) == ["seed=1", "seed=2", "seed=4"]
}

test "so is one that's long itself, or whose exclusions are apart" {
  text = each(
    "n=1..1e18 * seed=1..1e18 except n>1 or seed=3",
    "seed=1..1e18 * n=1..1e18,7,1..9 except n!=7 or seed=3",
    "n=1..1e18 * seed=1..1e18 except n=2..1e18 by 1 or seed=3",
    "n=1..999 * seed=1..1e18 except n=2..999 by 2 or n=3..999 by 2 or seed=3",
    "(n=a,b,c except n=a) * seed=1..1e18 * (k=1 except n=c) except seed=3",
    "n=a,b * seed=1..1e18 * ((k=1 except n=a) + (k=1 except n=a)) except seed=3",
  )

  expect sweep.parse(text, look_ahead: 0).cases().first()?.label is some(label)
    and label.starts_with("seed=1")
    and not label.contains("n=")
}

test "the look-ahead isn't needed for that, however many lists are tested" {
  experiment = sweep.parse("a=1..400 * b=1..400 * m=x,y except m=x except a=1 and b=1")
  expect experiment.cases().first()?.label == "a=1 b=2" and experiment.cases().count() == 159_999
}

test "a list stays in the labels if it has two spellings left, or only some cases get it" {
  expect unaided_labels("n=1,1.0,2 except n=2") == ["n=1", "n=1.0"]
  expect unaided_labels("a=1,2 * n=x,y if a=1 except n=x") == ["a=1 n=y", "a=2"]
  expect unaided_labels("n=x,y + a=1 except n=x") == ["n=y", "a=1"]
}

fn unaided_labels(text: Str) -> List<Text> {
  sweep.parse(text, look_ahead: 0).cases().map(case => case.label)
}

test "a list that no condition tests doesn't count against the look-ahead" {
  text = each(
    "mode=a,b * seed=1..1e18 except mode=a",
    "seed=1..1e18 * mode=a,b except mode=a",
    "opt=sgd,adam * seed=1..1e18 * momentum=0.9 if opt=sgd except opt=adam",
    "opt=sgd * seed=1..1e18 if opt=sgd else steps=1..1e18",
    "mode=a,b * seed=1..1e18 + other=1 except mode=a or other=1",
  )

  expect sweep.parse(text, look_ahead: 5).cases().first()?.label == "seed=1"
}

test "a setting is fixed by one branch, though it's free in another that's never taken" {
  expect labels("a=1 * b=x,y * seed=5 if a=1 else seed=1..9") == ["b=x", "b=y"]
}
