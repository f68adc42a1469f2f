import sweep
import ./helpers { labels, listed, refusal }

test "a version equals only its own spelling" {
  expect listed("go=1.2,1.20 except go=1.2") == ["go=1.20"]
  expect labels("go=1.2,1.20 except go=1.2") == ["default"]
  expect listed("go=1.2,1.20,1.200,12e-1 except go!=1.20") == ["go=1.20"]
  expect listed("go=1..2 by 0.2,1.20 except go!=1.20") == ["go=1.20"]
  expect labels("python=3.9,3.10 * os=a,b except python=3.10 and os=b")
    == ["python=3.9 os=a", "python=3.9 os=b", "python=3.10 os=a"]

  expect labels("a=3.1,3.10 * b=3.1,3.10 except a=$b") == ["a=3.1 b=3.10", "a=3.10 b=3.1"]
  expect labels("a=3.1,3.10 * b=3.1,3.10 except a!=$b") == ["a=3.1 b=3.1", "a=3.10 b=3.10"]
}

test "another spelling of a version is taken for a typo" {
  expect refusal("python=3.9,3.10 except python=3.1") == "31: python is never 3.1"
  expect refusal("python=3.1,3.2 except python=3.10") == "30: python is never 3.10"
  expect refusal("python=3..4 by 0.1 except python=3.10") == "34: python is never 3.10"
}

test "a version is refused wherever its amount would count" {
  text = each(
    "python=3.9,3.10 except python>=3.10",
    "python=3.9,3.10,3.11 * x=1 if python>3.9",
    "python=3.9,3.11 except python<3.10",
    "python=3.9,3.10 except python=3..4",
    "python=3.9,3.10 except python!=3..4 by 0.1",
    "python=3.9 + python=3.10 except python<=4",
    "python=3.10 except python>3",
    "a=3.9 * b=3.10 except a<$b",
    "a=3.9 * b=3.10 except b<$a",
    "python=3.10..3.12 by 0.01",
    "python=3.10..3.12",
    "python=3..3.10 by 0.01",
    "python=3.05 except python=3..3.10",
  )

  expect refusal(text).ends_with(
    ": 3.10 is a version, so it can't be used with a bound or a range (list the versions, or drop the zero if it's an amount)"
  )
}

test "other numbers go by amount" {
  expect listed("p=0.05,0.10,0.15 except p>=0.10") == ["p=0.05"]
  expect listed("rate=1e-3,1.0,2 except rate=0.001,1") == ["rate=2"]
  expect listed("n=2.00,1.010,03.10,-3.10,3.10e0,.10,9 except n<9") == ["n=9"]
  expect listed("n=0..3 by 1.50") == ["n=0", "n=1.5", "n=3"]
  expect listed("python=3.9,3.11 except python>3.11") == ["python=3.11"]
}

test "a program reads a version as a number" {
  case = try sweep.parse("go=1.20").cases().first()
  expect case.get("go") is some(:number(_)) and case.float("go") == 1.2
}

test "a range's values are amounts, and so is 0.10" {
  expect labels("go=1.18..1.22 by 0.01") == ["go=1.18", "go=1.19", "go=1.2", "go=1.21", "go=1.22"]
  expect labels("n=01..03") == ["n=1", "n=2", "n=3"]

  text = "v=0.1,0.9,0.10 except v=0.1"
  expect labels(text) == ["default"] and listed(text) == ["v=0.9"]
}
