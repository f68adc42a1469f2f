import sweep
import ./helpers { labels, listed, refusal }

test "except drops the cases that match, and the rest are numbered without gaps" {
  text = "a=1,2 * b=x,y except a=1 and b=y"
  expect listed(text) == ["a=1 b=x", "a=2 b=x", "a=2 b=y"]
  expect sweep.parse(text).cases().map(case => case.number) == [1, 2, 3]
  expect listed("a=1,2 except a>0").is_empty()
}

test "conditions have lists, comparisons and logic" {
  expect listed("n=1..9 except n=1,3..9 by 2,2.0 except n>=8") == ["n=4", "n=6"]
  expect listed("n=1..9 except n!=2,3") == ["n=2", "n=3"]
  expect listed("n=1..4 except n=1 or n>1 and n<4") == ["n=4"]
  expect listed("n=1..4 except not (n=1 or n>2) or not n<=3") == ["n=1", "n=3"]
  expect listed("a=1..3 * b=1..3 except a>=$b") == ["a=1 b=2", "a=1 b=3", "a=2 b=3"]
  expect listed("home=x,y * away=x,y except home=$away") == ["home=x away=y", "home=y away=x"]
  expect listed("jobs=auto,1,8 except jobs>4") == ["jobs=auto", "jobs=1"]
}

test "an exclusion covers everything before it, back to its opening parenthesis" {
  expect listed("a=1,2 + a=1 * b=x + c=3 except a=1") == ["a=2", "c=3"]
  expect listed("(a=1,2 except a=1) + a=1") == ["a=2", "a=1"]
  expect listed("a=1,2 * (b=1,2 except b=$a)") == ["a=1 b=2", "a=2 b=1"]
  expect listed("a=1,2,3 & b=x,y,z except b=y") == ["a=1 b=x", "a=3 b=z"]
}

test "an exclusion in parentheses skips all that would have been crossed with it" {
  first = try sweep.parse("(a=1,2 except a=1) * b=1..1e18").cases().first()
  expect first.get("a")?.to_int() == 2
}

test "a condition that could never match is refused" {
  expect refusal("mode=a,b except mdoe=a") == "17: mdoe isn't set before this condition"
  expect refusal("opt=sgd,adam except opt=sgd,adma") == "25: opt is never adma"
  expect refusal(`v="3.9","3.10" except v!=3.10`) == "26: v is never 3.10"
  expect refusal(each("v=a except v>1", "n=1 * v=a except n>$v", "v=a except v=1..2"))
    .ends_with("v is never a number")

  expect refusal("(a=1,2 except b=1) * b=1,2") == "15: b isn't set before this condition"
  expect refusal("a=1 + (b=1 except a=1)") == "19: a isn't set before this condition"
}

test "a bound that no value passes is accepted, and so is a value that's been excluded" {
  expect labels("n=1..3 except n>7") == ["n=1", "n=2", "n=3"]
  expect labels("(n=1..3 except n=2) * k=1 if n=2") == ["n=1", "n=3"]
}

test "a range in a condition is refused unless the setting can be in it" {
  expect refusal("a=1..5 except a=7..9") == "17: a is never in the range from 7 to 9"
  expect refusal("a=1..5 except a!=2,9..7 by -1") == "18: a is never in the range from 9 to 7"
  expect refusal("a=x,1,5 * b=1 if a=2..4").starts_with("20: a is never in the range")
  expect refusal("a=0..1e18 by 2 except a=1..1e18 by 2").starts_with("25: a is never in the range")
  expect listed("a=1..5 except a=5..9") == ["a=1", "a=2", "a=3", "a=4"]
  expect listed("a=1,2 + a=8.0 except a=7..9") == ["a=1", "a=2"]
}

test "a range with no step matches every number between its ends" {
  expect listed("rate=0..1 by 0.25 except rate=0..1").is_empty()
  expect labels("rate=0..1 by 0.25 except rate=0.25..0.75") == ["rate=0", "rate=1"]
  expect labels("rate=1,1.5,2,3,auto except rate!=1..2") == ["rate=1", "rate=1.5", "rate=2"]
  expect labels("rate=1,1.5,2,3 except rate=1..2 by 1") == ["rate=1.5", "rate=3"]
  expect listed("n=1,1.5,3 * x=1 if n=1..2") == ["n=1 x=1", "n=1.5 x=1", "n=3"]
  expect listed("n=1..9,x except n=x,2.5..4,5..9 by 2,7.5..1e30") == ["n=1", "n=2", "n=6"]
  expect listed("n=1e-30,2e-30,1e30,2e30 except n=1.5e-30..1.5e30") == ["n=1e-30", "n=2e30"]
}

test "such a range is refused if it runs downward, or has none of the setting's values" {
  expect refusal("rate=1,3 except rate=1.5..2.5")
    == "22: rate is never in the range from 1.5 to 2.5"
  expect refusal("n=1e18..0 by -2 except n=2.5..3.5").starts_with("26: n is never in the range")
  expect refusal("n=0..1 except n=1e-30..2e-30").starts_with("17: n is never in the range")
  expect refusal(each("n=1..3 except n=3..1", "n=1..3 except n=2.5..2.25"))
    == "17: this range runs downward, so put its lower end first"

  expect listed("rate=1.5,3 except rate=1..2") == ["rate=3"]
}

test "a broken or misplaced exclusion is refused" {
  expect refusal("a=1 except") == "11: expected a setting's name"
  expect refusal("a=1 except a") == "13: expected one of = != < <= > >= after a"
  expect refusal("a=1 except a<x") == "14: expected a number"
  expect refusal("a=1 except (a=1") == "16: expected `and`, `or` or `)`"
  expect refusal("a=1,2 except a=1 * b=1").starts_with("18: to go on after an exclusion")
  expect refusal("(a=1..3 except a=2) & b=x,y").starts_with("21: a condition inside a pair")
  expect refusal("a=1 * ((b=1 except a=1) * a=2)").starts_with("25: a can't be set once")
  expect refusal("a=1 except " + each("not ", "(").repeat(10_000)).ends_with("more than 100 deep")
}

test "zero matches however it's written" {
  expect listed("n=0,-0,0.0,0e5,-1..1 except n={each("0", "-0.0", "0..0")}") == ["n=-1", "n=1"]
}

test "a range matches a number whose exponent has many digits" {
  expect listed("n=0e1000,1e0000,5 except n=0..1") == ["n=5"]
  expect listed("n=1..3 except n=2e0000") == ["n=1", "n=3"]
  expect listed("n=9..1e0001") == ["n=9", "n=10"]
}

test "an exclusion tells apart words whose exponents are too large for a number" {
  expect listed("id=1e99999999999999999998,1e99999999999999999999 except id=1e99999999999999999999")
    == ["id=1e99999999999999999998"]
}
