const last = Int.max_value()

fn first_three(take hand: Hand) -> List<Int> {
  List.filled_by(3, _ => hand.next()).filter_map(number => number)
}

test "a hand starts with the worker's first number that isn't below the start" {
  expect first_three(Hand.new(2, 3, 1)) == [2, 5, 8]
  expect first_three(Hand.new(2, 3, each(3, 4, 5))) == [5, 8, 11]
}

test "a hand ends with the last number that fits" {
  expect first_three(Hand.new(1, 1, last - 1)) == [last - 1, last]
  expect first_three(Hand.new(2, 2, last - 2)) == [last - 1]
  expect first_three(Hand.new(2, 2, last)).is_empty()
  expect first_three(Hand.new(last, last, each(1, last))) == [last]
  expect first_three(Hand.new(1, last, 1)) == [1]
}
