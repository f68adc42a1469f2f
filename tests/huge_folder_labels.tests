// Folder labels in sweeps whose cases, or whose look-alikes, are too many to try one by one.

import sweep
import ./helpers { fetched, masked, with_folders }
import ./long_texts { multiples, numbers, series }

const last = Int.max_value()

fn folder(text: Str, number: Int) -> Text { masked(fetched(with_folders(text), number)) }

const letters = "bcdefghijklmnop".char_list()

// These are all `_` in a folder label.
const punctuation = `"!","?","*","/","~"`

test "a label that ends in a number is fetched at once" {
  text = `tag="a b",a_b * seed=1..1e18`
  expect folder(text, 1_000_000_000_000_000_000) == "tag=a_b,seed=1000000000000000000"
  expect folder(text, 1_000_000_000_000_000_007) == "tag=a_b,seed=7,#,case1000000000000000007"
  expect folder(`n=1..1e18,"7"`, 1_000_000_000_000_000_001) == "n=7,#,case1000000000000000001"

  long = folder("note=a,{"語".repeat(50)} * seed=1..{last - 1}", last)
  expect long == "note={"語".repeat(18)},#,case{last}"

  x = "x".repeat(95)
  expect folder("data={x}1,{x}2 * seed=1..1e9", 2_000_000_000)
    == "data={"x".repeat(63)},#,case2000000000"
}

test "a label for a row of a huge pair is fetched at once" {
  text = `(tag="a b",a_b * seed=1..1e9) & `
  expect folder(text + "id=1..2e9", 2_000_000_000) == "tag=a_b,seed=1000000000,id=2000000000"
  expect folder(text + `(k=1,"1" * n=1..1e9)`, 1_000_000_007)
    == "tag=a_b,seed=7,k=1,n=7,#,case1000000007"
}

test "the longest ending leaves a shortened label at least its first 56 bytes" {
  start = "n=" + "x".repeat(each(0..4))
  label = folder("{start}{"𠀀".repeat(30)},a * seed=1..{last}", last)
  kept = label.trim_suffix(",#,case{last}")
  expect 56 <= kept.size <= 59 and (start + "𠀀".repeat(30)).starts_with(kept)
}

test "a folder label fails as too large just if its case's number would be" {
  experiment = with_folders(`a=1..1e18,"x y" * b=1..1e18`)
  expect experiment.case_labeled("a=10,b=223372036854775807").number == last
  expect experiment.case_labeled(each("a=10,b=223372036854775808", "a=x_y,b=1")) fails :too_large
  expect experiment.case_labeled(each("a=11,b=0", "a=1,b=1,case{last}0")) fails :unknown_label(_)

  miswritten = each("b=1,a=11", "a=11,a=11,b=1", "a=11,b=1,a=12", "a=x y,b=1", "a=11.0,b=1", "a=11")
  expect experiment.case_labeled(miswritten) fails :unknown_label(_)
}

test "the combinations of values that look alike aren't tried" {
  plain = series("#=_", letters)
  crossed = series("#={punctuation}", letters, " * ")
  expect folder(crossed, 1) == plain and folder(crossed, 5.pow(15)) == "{plain},#,case{5.pow(15)}"
  expect folder(series("#={punctuation}", letters, " & ") + " & z=1..5", 5) == "{plain},z=5"

  narrowed = "{crossed} except {series(`#="!","?","*"`, letters, " or ")}"
  expect folder(narrowed, 1) == plain and folder(narrowed, 2) == "{plain},#,case2"
}

test "nor are they when a later condition rules out an earlier look-alike" {
  middle = series("(#={punctuation} except #=\"!\")", letters, " * ")
  ending = each(`z=x,y except a="1" and z=x`, `z=y if a="1" else z=x,y`)
  text = `a="1",1 * ` + "{middle} * {ending}"
  expect folder(text, 4.pow(15) + 1) == "a=1,{series("#=_", letters)},z=x"

  dead_end = with_folders("{middle} * y=1,2 * z=1,2 except y=$z")
  expect dead_end.case_labeled("{series("#=_", letters)},y=1,z=1") fails :unknown_label(_)
}

test "just the exclusion that's broken decides which look-alikes are tried" {
  others = series(`#="~" and z=y`, letters, " or ")
  text =
    "a=1,2 * {series("#={punctuation}", letters, " * ")} * z=x,y except a=1 and z=x or {others}"
  experiment = with_folders(text)
  expect experiment.case_labeled("a=1,{series("#=_", letters)},z=y").number == 1
  expect experiment.case_labeled("a=1,{series("#=_", letters)},z=x") fails :unknown_label(_)
}

test "the combinations of names that look alike aren't tried" {
  chains = series("(#/=1 + #:=1 + #@=1 + #%=1,2 + #_=1,2)", letters, " * ")
  text = "{chains} except {series("#/=1 or #:=1 or #@=1", letters, " or ")}"
  experiment = sweep.parse(text, look_ahead: 0, folder_labels: true)
  plain = series("#_=1", letters)
  expect folder(chains, 1) == plain and masked(experiment.case(3).label) == "{plain},#,case3"
  expect experiment.case_labeled(plain).number == 1
  expect experiment.case_labeled(plain.replace("p_=1", "p_=3")) fails :unknown_label(_)
}

// Returns the labels of a whole walk.
fn walked(text: Str) -> List<Text> { with_folders(text).cases().map(case => case.label) }

test "a long exclusion of numbers doesn't slow the walk" {
  start = "opt=sgd,adam * lr=0.1,0.01,0.001,0.0001,0.00001 * seed=1..30000"
  labels = walked("{start} except seed={series("#", multiples(3, 15_000))}")
  expect (labels.size, labels[2]) == (250_000, "opt=sgd,lr=0.1,seed=4")
  expect labels.last() == "opt=adam,lr=0.00001,seed=30000"
}

test "nor does one of text" {
  files = series("data/f#.txt", numbers(1, 10_000))
  done = series("data/f#.txt", multiples(2, 10_000))
  labels = walked("file={files} * seed=1..10 except file={done}")
  expect labels.size == 50_000 and labels.last() == "file=data_f9999.txt,seed=10"
}

test "nor does a long chain whose parts have conditions" {
  labels = walked(series("(a=1..1000 * b=1..3 except a!=#)", numbers(1, 1000), " + "))
  expect labels.size == 3000 and labels[0] == "a=1,b=1" and labels.last() == "a=1000,b=3"
}
