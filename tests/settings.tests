import sweep { Case }

fn sample() -> Case {
  text = `size=1e3 * rate=0.25 * fast=true * python=3.10 * note="a \"b\""`
  sweep.parse(text).cases().first() else panic("the sweep has a case")
}

test "a setting is read as the type that the caller asks for" {
  case = sample()
  expect case.int("size") == 1000 and case.float("size") == 1000.0
  expect case.float("rate") == 0.25 and case.bool("fast")
  expect case.text("python") == "3.10" and case.text("note") == `a "b"`
}

test "a backslash in quotes starts an escape, unless it's doubled" {
  expect sweep.parse(`dir="C:\temp\new"`).case(1).text("dir") == "C:\temp\new"
  expect sweep.parse(`dir="C:\\temp"`).case(1).text("dir") == `C:\temp`
}

test "a float keeps the sign of a zero" {
  floats = sweep.parse("x=0.0,-0.0,-0,-0e5,-1e-999").cases().map(case => case.float("x"))
  expect floats.map(float => 1.0 / float < 0.0) == [false, true, true, true, true]
}

test "a setting that's missing or of another type fails, and isn't rounded or guessed" {
  case = sample()
  expect case.int("rate") fails :not_an_int("rate")
  expect case.float("note") fails :not_a_float("note")
  expect case.bool("size") fails :not_a_bool("size")
  expect case.text("depth") fails :missing("depth")
  expect "{sweep.SettingError.missing("depth")}" == "this case doesn't set depth"
}

test "a caller can match on a value's type" {
  kinds = sweep.parse(`a=1.50,false,"1"`).cases().map(case => match case.settings[0].value {
    :number(number) => "number {number.spelling}"
    :bool(truth) => "bool {truth}"
    :text(text) => "text {text}"
  })

  expect kinds == ["number 1.50", "bool false", "text 1"]
}
