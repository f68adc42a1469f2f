import ./helpers { listed, refusal }

test "a plus gives one sweep after another" {
  expect listed("a=1,2 + b=x + a=3") == ["a=1", "a=2", "b=x", "a=3"]
  expect listed("a=1e+3+a=2") == ["a=1e+3", "a=2"]
}

test "a plus binds more loosely than a star" {
  expect listed("a=1 + b=2 * c=3,4") == ["a=1", "b=2 c=3", "b=2 c=4"]
  expect listed("(a=1 + b=2) * c=3,4") == ["a=1 c=3", "a=1 c=4", "b=2 c=3", "b=2 c=4"]
}

test "a chain can be one side of a pair" {
  expect listed("(a=1,2 + b=x) & id=1..3") == ["a=1 id=1", "a=2 id=2", "b=x id=3"]
  expect refusal("(a=1,2 + b=x) & id=1..2").ends_with("the left has 3 and the right has 2")
  expect refusal("(a=1..9e18 + b=1..9e18) & id=1").ends_with("too many cases to count")
}

test "a clash with any part of a chain is refused" {
  expect refusal("(a=1 + b=2) * b=3").starts_with("13: both sides set b")
}
