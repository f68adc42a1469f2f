// Counting a sweep's cases, and fetching one.

import sweep { CaseError }
import ./helpers { sample, title }

const tagged = `data=mnist * rate=1e-3,0.01 * tag="a b",c`

test "the count leaves out excluded and repeated cases" {
  expect sweep.parse(sample).count() == 5
  expect sweep.parse("a=1,2,1 + a=2,3 + a=3 * b=x").count() == 4
  expect sweep.parse("a=1,2 except a=1,2").count() == 0
}

test "a case is fetched by its number" {
  expect title(sweep.parse(sample).case(4)) == "4. size=2 mode=b depth=5"
  expect title(sweep.parse("a=1,2,1 + a=2,3 + a=3 * b=x").case(4)) == "4. a=3 b=x"
}

test "a number below 1 fails" {
  number = each(0, -1, Int.min_value())
  expect sweep.parse(sample).case(number) fails :number_below_one(number)
}

test "a number past the last case fails, and gives the count" {
  number = each(6, 7, Int.max_value())
  expect sweep.parse(sample).case(number) fails :past_the_end(number, 5)
  expect sweep.parse("a=1,2 except a=1,2").case(1) fails :past_the_end(1, 0)
}

test "a case is fetched by its label" {
  expect sweep.parse("a=1,2,1 + a=2,3 + a=3 * b=x").case_labeled("a=3").number == 3

  bare = sweep.parse("a=1,2 except a=1").case_labeled("default")
  expect bare.number == 1 and bare.int("a") == 2

  case = sweep.parse(tagged).case_labeled(`rate=0.01 tag="a b"`)
  expect case.number == 3 and case.text("data") == "mnist"
}

test "a pair's excluded rows are left out, however its cases are reached" {
  experiment = sweep.parse("id=1..6 & file=a,b,c,d,e,f except file=b or id=4..5 or file=f")
  second = experiment.case(2)
  expect experiment.count() == 2 and second.label == "id=3 file=c"
  expect experiment.case_labeled("id=3 file=c") == second
  expect experiment.share(2, 2).list() == [second]
  expect experiment.case_labeled("id=4 file=d") fails :unknown_label("id=4 file=d")
}

test "the label of a case that the sweep doesn't have fails" {
  (text, label) = each(
    (sample, "size=4 mode=b depth=5"),
    (sample, "size=4 mode=a depth=5"),
    ("a=1,2 except a=1", "a=2"),
    ("a=1,2 except a=1,2", "default"),
    ("a=1,2 + b=1,2", "a=1 b=1"),
  )

  expect sweep.parse(text).case_labeled(label) fails :unknown_label(label)
}

test "so does a label that's written in any other way" {
  label = each(
    "rate=0.001 tag=c",
    "tag=c rate=0.01",
    "data=mnist rate=0.01 tag=c",
    "rate=0.01",
    "rate=0.01 rate=0.01 tag=c",
    "rate=0.01 rate=1e-3 tag=c",
    "rate=0.01 tag=c other=1",
    "rate=0.01  tag=c",
    "rate=0.01 tag=c\n",
    `rate=0.01 tag="c"`,
    `rate=0.01 tag="a\u{20}b"`,
    `rate=0.01 tag="a b`,
    "rate=0.01 tag=a b",
    "default",
    "",
  )

  expect sweep.parse(tagged).case_labeled(label) fails :unknown_label(label)
}

test "a failure's message says what's wrong" {
  expect "{CaseError.number_below_one(0)}" == "there's no case 0, since cases are numbered from 1"
  expect "{CaseError.past_the_end(6, 5)}" == "there's no case 6, since the sweep's count is 5"
  expect "{CaseError.unknown_label(`tag="a b"`)}" == "no case has the label `tag=\"a b\"`"
  expect "{CaseError.no_such_worker(3, 2)}".starts_with("there's no worker 3 of 2,")
  expect "{CaseError.start_below_one(0)}".starts_with("a walk can't start from 0,")
  expect "{CaseError.too_large}"
    == "the answer is too large, since case numbers end at 9223372036854775807"
}
