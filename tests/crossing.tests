import sweep
import ./helpers { listed, refusal }
import ./long_texts { numbers, series }

test "a star gives every combination, with the last setting changing fastest" {
  expect listed("a=1,2") == ["a=1", "a=2"]
  expect listed("a=1,2 * b=x,y") == ["a=1 b=x", "a=1 b=y", "a=2 b=x", "a=2 b=y"]
  expect listed("(a=1,2*b=x,y)*c=1..3") == listed("a=1,2 *\n\t(b=x,y * (c=1..3))")
}

test "cases are numbered from 1, and stay finished" {
  var cases = sweep.parse("a=x,y,z").cases()
  for number in 1..=3 { expect cases.next()?.number == number }
  expect cases.next() is none and cases.next() is none
}

test "a sweep with more cases than an Int can count starts at once" {
  huge = sweep.parse("a=1..1e18 * b=1..1e18 * c=1..1e18")
  third = try huge.cases().get(2)
  expect third.get("a")?.to_int() == 1 and third.get("c")?.to_int() == 3
  expect third.get("d") is none
}

test "a setting can't be crossed with itself" {
  expect refusal("a=1,2 * a=3")
    == "7: both sides set a, which could give it two values (for alternatives, use `+` or `else`)"
  expect refusal("a=1 * b=1 * (c=1 * a=1)").starts_with("11: both sides set a")
}

test "broken text is refused at the place that's wrong" {
  expect refusal("") == "1: expected a setting's name"
  expect refusal("a=1 *") == "6: expected a setting's name"
  expect refusal("()") == "2: expected a setting's name"
  expect refusal("size 1") == "6: expected `=` after size"
  expect refusal("a=1 b=2") == "5: expected an operator or the end"
  expect refusal("a=1)") == "4: expected an operator or the end"
  expect refusal("(a=1") == "5: expected an operator or `)`"
  expect sweep.parse("a=1 *\n b=") fails sweep.ParseError { line: 2, column: 4, .. }
}

test "a plus sign ends a value that has no quotes, and a combining mark ends a name" {
  expect refusal("cc=g++,clang++") == "6: expected a setting's name"
  expect refusal("नाम=1,2") == "2: expected `=` after न"
}

test "nesting has a limit, and length has none" {
  expect listed("(".repeat(100) + "a=1" + ")".repeat(100)) == ["a=1"]
  expect refusal("(".repeat(100_000)) == "102: a sweep can't be nested more than 100 deep"

  wide = sweep.parse(series("s#=1", numbers(0, 1999), "*"))
  expect wide.cases().map(case => case.settings.size) == [2000]
}
