test "a rank is odd just if the number is too fine or too large for its units" {
  expect rank_of_spelling(each("1", "1.0", "1e0000", "10e-0001")) == 2_000_000_000_000_000_000
  expect rank_of_spelling(each("0", "-0.0", "0e1000")) == 0
  expect rank_of_spelling("1e-18") == 2 and rank_of_spelling("1.5e-18") == 3
  expect rank_of_spelling("-1e-30") == -1
  expect rank_of_spelling("9999999999999999999.999999999999999999") == beyond_all - 3
  expect rank_of_spelling(each("1e19", "1e9999999999999999")) == beyond_all
  expect rank_of_spelling("x") is none
}
