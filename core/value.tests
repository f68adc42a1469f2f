test "a word's type comes from its spelling" {
  expect Value.of_word(each("12", "-3", "0.5", ".5", "1e-3", "007")) is :number(_)
  expect Value.of_word("true") == :bool(true) and Value.of_word("false") == :bool(false)
  expect Value.of_word(each("fast", "True", "4k", "1.2.3", "-O2", "-", "inf")) is :text(_)
  expect Value.of_word(each("1e9999999999999999", "1e-9999999999999999")) is :number(_)
  expect Value.of_word(each("1e99999999999999999", "1e-99999999999999999")) is :text(_)
}

test "a value converts only to a type that can hold it" {
  expect Value.of_word("1e6").to_int() == 1_000_000 and Value.of_word("2.0").to_int() == 2
  expect Value.of_word(each("0.5", "9223372036854775808", "true", "a")).to_int() is none
  expect Value.of_word("1e-3").to_float() == 0.001
  expect Value.of_word(each("1e999", "true", "a")).to_float() is none
  expect Value.of_word("false").to_bool() == false and Value.of_word("0").to_bool() is none
}

test "a number keeps its spelling, and compares by its amount" {
  expect "{Value.of_word("3.10")}" == "3.10"
  expect Value.of_word("3.10") != Value.of_word("3.1")
  expect (try Number.read("3.10")).compare(try Number.read("3.1")) == 0
  expect (try Number.read("9")).compare(try Number.read("1e1")) == -1
}

type Power = Int where -45 <= it <= 25

test "ranks put numbers in the order of their amounts" (a: Int, b: i8, up: Power, down: Power) {
  padded = "{if up < 0 { "-" } else { "" }}000{up.abs()}"
  tails = ["e{up}", ".5e{up}", ".0000000000000000000001e{up}", "e{down}", "e{padded}"]
  numbers = tails.flat_map(tail => ["{a}{tail}", "{b}{tail}"]).filter_map(word => Number.read(word))
  expect numbers.size == 10
  for x in numbers {
    for y in numbers { expect x.compare(y) == x.amount.compare(y.amount) }
  }
}

test "a version has a point, no leading zero on either side of it, and a zero at its end" {
  expect (try Number.read(each("3.10", "1.20", "10.100", "2.1010"))).is_version()
  other = each("1.0", "2.00", "0.10", "1.010", "01.10", ".10", "10", "10.", "1.5", "-1.10", "1.1e0")
  expect not (try Number.read(other)).is_version()
}

test "text is quoted only where it could be mistaken for something else" {
  word = each("fast", "gcc-12", "data/a.txt", "Zürich")
  expect Value.text(word).notation() == word

  lookalike = each("", "1", "true", "a b", "a=b", "g++", "1..3")
  expect Value.text(lookalike).notation() == "\"{lookalike}\""
}

expect Value.text("\"a\\\n\t\u{1b}").notation() == `"\"a\\\n\t\u{1b}"`
