// It stops at 100 values, which is more than any test expects, since damaged input can be a huge
// range.
fn values_of(text: Str) -> List<Value> {
  var input = scan.new(text)
  values = read_values(edit input)
  input.expect_end()
  List.filled_by(min(values.size, 100), i => values.at(i))
}

fn spelled_out(text: Str) -> Text { values_of(text).map(value => value.notation()).join(" ") }

fn refusal(text: Str) -> Text {
  _ = values_of(text) catch error { return "{error.column}: {error.message}" }
  "accepted"
}

test "a list may mix types and ranges" {
  expect spelled_out(`1, -2.50,true ,gcc-12, "a, b","1"`) == `1 -2.50 true gcc-12 "a, b" "1"`
  expect spelled_out("auto,1..3,10 .. 30 by 10,0..-1 by -.5") == "auto 1 2 3 10 20 30 0 -0.5 -1"
  expect spelled_out("1e+3,1e+1..2e+1 by 1e+1") == "1e+3 10 20"
  expect spelled_out("if,by,Zürich") == "if by Zürich"
}

test "a plus sign outside an exponent ends the word" {
  expect leading_word("1+b=2") == "1" and leading_word("one+b=2") == "one"
  expect leading_word("1e+b=2") == "1e" and leading_word("+1") == ""
  expect leading_word("1e+5+b=2") == "1e+5"
}

test "a bad list is refused at the place that's wrong" {
  expect refusal("") == "1: expected a value"
  expect refusal("1,,2") == "3: expected a value"
  expect refusal("1,2,") == "5: expected a value"
  expect refusal("1..x") == "4: expected a number"
  expect refusal("1..5 by") == "8: expected a number"
  expect refusal(each("0.1..0.5", "3.11..3.12", "0..0.5")).starts_with("1: a range with decimals")
  expect refusal("0...5") == "4: a range has just two dots"
  expect refusal("1,a..z") == "3: a range needs numbers, and text with `..` needs quotes"
  expect refusal("7,1..5 by 0") == "3: a range's step can't be 0"
  expect refusal("1..9223372036854775807,0") == "1: this list has too many values to count"
  expect refusal(`a,"b`) == "3: this quote is never closed"
  expect refusal(each(`"\d"`, `"\u{d800}"`, `"\u{}"`, `"\u{41`, `"\`))
    .starts_with("3: expected one")
}

test "any text reads back from its notation" (text: Text) {
  expect values_of(Value.text(text).notation()) == [Value.text(text)]
}

test "a name starts with a letter, and isn't a keyword" {
  name = each("a", "_x", "model.depth", "batch-size", "größe", "iffy")
  var good = scan.new(" {name}=1")
  expect read_name(edit good) == name

  var bad = scan.new(each("", "1a", "-a", "\"a\"", "if", "not"))
  expect read_name(edit bad) fails ParseError { column: 1, .. }
}
