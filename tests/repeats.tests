import ./helpers { listed }

test "a case that's given twice comes once, in its first place" {
  expect listed("a=2,1,2,1..3") == ["a=2", "a=1", "a=3"]
  expect listed("a=1,2 + a=2,3") == ["a=1", "a=2", "a=3"]
  expect listed("a=1,2 * b=x + b=x,y * a=1") == ["a=1 b=x", "a=2 b=x", "b=y a=1"]
}

test "repeats in a list still count for pairing" {
  expect listed("a=1,1,2 & b=x,y,x") == ["a=1 b=x", "a=1 b=y", "a=2 b=x"]
  expect listed("a=1,1,1 & b=x,y,x") == ["a=1 b=x", "a=1 b=y"]
  expect listed("(a=1,1 * b=x,y) & c=1,2,3,2") == ["a=1 b=x c=1", "a=1 b=y c=2", "a=1 b=x c=3"]
}

test "a case with more settings than an earlier one isn't a repeat" {
  expect listed("a=1 + a=1 * b=2 + a=1") == ["a=1", "a=1 b=2"]
  expect listed("a=1 * b=2 + a=1") == ["a=1 b=2", "a=1"]
  expect listed("(a=1 + a=1 * b=2 + a=1) & c=0,0,0") == ["a=1 c=0", "a=1 b=2 c=0"]
  expect listed("(a=1 * b=2 + a=1) & c=1,2 + a=1 * b=2 * c=2").last() == "a=1 b=2 c=2"
}

test "values that are spelled differently aren't repeats" {
  expect listed("python=3.1,3.10") == ["python=3.1", "python=3.10"]
  expect listed(`a=1,"1",true,"true"`).size == 4
  expect listed(`a=x,"x"`) == ["a=x"]
}
