import sweep
import ./helpers { labels, refusal }

test "the README's first program" {
  text = "data=mnist * size=1,2,4 * (mode=a,b & depth=3,5) except size=4 and mode=b"
  experiment = sweep.parse(text)
  lines = experiment.cases().map(case => {
    "{case.number}. {case.label} has {case.int("size") * case.int("depth")} cells"
  })

  expect lines == [
    "1. size=1 mode=a depth=3 has 3 cells",
    "2. size=1 mode=b depth=5 has 5 cells",
    "3. size=2 mode=a depth=3 has 6 cells",
    "4. size=2 mode=b depth=5 has 10 cells",
    "5. size=4 mode=a depth=3 has 12 cells",
  ]

  // The cases are the same on a second pass, and after a second parse.
  expect experiment.cases().list() == sweep.parse(text).cases().list()
}

test "the README's notation" {
  expect labels("p=0..1 by 0.25") == ["p=0", "p=0.25", "p=0.5", "p=0.75", "p=1"]
  expect labels("n=9..1 by -4") == ["n=9", "n=5", "n=1"]
  expect labels("n=0,10..12") == ["n=0", "n=10", "n=11", "n=12"]
  expect labels("opt=sgd,adam * momentum=0,0.9 if opt=sgd")
    == ["opt=sgd momentum=0", "opt=sgd momentum=0.9", "opt=adam"]

  expect labels("opt=sgd,adam * rate=0.1 if opt=sgd else rate=1e-3")
    == ["opt=sgd rate=0.1", "opt=adam rate=1e-3"]

  expect labels("size=1,2 + mode=a") == ["size=1", "size=2", "mode=a"]
  expect labels("a=1,2 * b=1,2 except a=2 and b=1") == ["a=1 b=1", "a=1 b=2", "a=2 b=2"]
  expect labels(`python="3.1","3.10" except python="3.1"`) == ["default"]
}

test "the README's conditions on numbers" {
  expect labels("go=1.2,1.20 except go=1.2") == ["default"]
  expect refusal("python=3.9,3.10 except python>=3.10").contains("3.10 is a version")
  expect labels("python=3.9,3.11,3.12 except python>3.11") == ["default"]
  expect labels("rate=1,1.5,2,3 except rate=1..2") == ["default"]
  expect labels("rate=1,1.5,2,3 except rate=1..2 by 1") == ["rate=1.5", "rate=3"]
  expect labels("rate=0,1,1.5,2,3 except rate>=1 and rate<=2") == ["rate=0", "rate=3"]
}
