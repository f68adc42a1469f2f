import sweep
import ./helpers { labels, listed, refusal }
import ./long_texts { numbers, series }

test "if adds a setting only where its condition holds" {
  expect labels("opt=sgd,adam * momentum=0,0.9 if opt=sgd * seed=1,2") == [
    "opt=sgd momentum=0 seed=1",
    "opt=sgd momentum=0 seed=2",
    "opt=sgd momentum=0.9 seed=1",
    "opt=sgd momentum=0.9 seed=2",
    "opt=adam seed=1",
    "opt=adam seed=2",
  ]
}

test "else gives the other cases their own settings" {
  expect listed("n=1..3 * v=a,b if n=1 else v=c if n=2 else w=d")
    == ["n=1 v=a", "n=1 v=b", "n=2 v=c", "n=3 w=d"]
}

test "an if covers a pair, or whatever is in parentheses" {
  expect listed("n=1,2 * a=x,y & b=3,4 if n=2") == ["n=1", "n=2 a=x b=3", "n=2 a=y b=4"]
  expect listed("n=1,2 * (a=x + b=y) if n=2") == ["n=1", "n=2 a=x", "n=2 b=y"]
}

test "a conditional setting can be tested in turn" {
  text = "n=1,2 * a=x,y if n=2 * b=1 if a!=x"
  expect listed(text) == ["n=1", "n=2 a=x", "n=2 a=y b=1"]
  expect listed("{text} except a=x") == ["n=1", "n=2 a=y b=1"]
}

test "two branches that both add nothing make one case" {
  expect listed("n=1..3 * (a=x if n=1 + b=y if n=2)") == ["n=1 a=x", "n=1", "n=2", "n=2 b=y", "n=3"]
}

test "a list that doesn't apply costs nothing" {
  options = series("x#=1..10 if kind=#", numbers(0, 29), " * ")
  expect sweep.parse("kind=0..29 * {options}").cases().count() == 300
}

test "a conditional setting can't clash with another, or test a later one" {
  expect refusal("n=1,2 * v=a if n=1 * v=b if n=2").starts_with("20: both sides set v")
  expect refusal("n=1,2 * n=3 if n=1") == "13: n can't be set once a condition has tested it"
  expect refusal("v=a if n=1 * n=1,2") == "8: n isn't set before this condition"
  expect refusal("n=1,2 * v=a if n=1 & w=b").starts_with("20: a condition inside a pair")
  expect refusal("n=1,2 * (v=a if n=1) & w=b").starts_with("22: a condition inside a pair")
  expect refusal("n=1 * " + "v=a if n=1 else ".repeat(10_000)).ends_with("more than 100 deep")
}
