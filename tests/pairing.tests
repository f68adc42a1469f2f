import sweep
import ./helpers { listed, refusal }

test "the specification's example" {
  expect listed("size=1,2,4 * (mode=a,b & depth=3,5)") == [
    "size=1 mode=a depth=3",
    "size=1 mode=b depth=5",
    "size=2 mode=a depth=3",
    "size=2 mode=b depth=5",
    "size=4 mode=a depth=3",
    "size=4 mode=b depth=5",
  ]
}

test "an ampersand binds more tightly than a star" {
  expect listed("a=1,2 * b=x,y & c=3,4") == listed("a=1,2 * (b=x,y & c=3,4)")
}

test "any number of lists, ranges and crosses can be paired" {
  expect listed("a=1,1 & b=x,y & c=9..8 by -1") == ["a=1 b=x c=9", "a=1 b=y c=8"]
  expect listed("(a=1,2 * b=x,y) & id=1..4")
    == ["a=1 b=x id=1", "a=1 b=y id=2", "a=2 b=x id=3", "a=2 b=y id=4"]
}

test "lists of different lengths are refused, and not cut or stretched" {
  expect refusal("a=1,2,3 & b=x,y")
    == "9: paired lists must be equally long, but the left has 3 and the right has 2"

  expect refusal("a=1 & b=x,y").starts_with("5: paired lists must be equally long")
  expect refusal("a=1,2 & b=1,2 & c=1..3 & d=1,2").starts_with("24: paired lists")
  expect refusal("a=1..1e18 & b=0..1e18").starts_with("11: paired lists")
}

test "a setting can't be paired with itself" {
  expect refusal("a=1,2 & a=1,2").starts_with("7: both sides set a")
}

test "long sides are paired without being spelled out" {
  second = try sweep.parse("(a=1..1e9 * b=1..1e9) & id=1e18..1 by -1").cases().get(1)
  expect second.get("b")?.to_int() == 2 and second.get("id")?.to_int() == 999_999_999_999_999_999
  expect refusal("(a=1..1e18 * b=1..10) & c=1")
    == "23: a side of this pair has too many cases to count"
  expect refusal("c=1 & (a=1..1e18 * b=1..10)").ends_with("too many cases to count")
}
