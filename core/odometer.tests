test "later choices can depend on earlier ones" {
  var odometer = Odometer.new(), runs = List<Text>()
  loop {
    first = odometer.choose(3)
    runs.push(if first == 1 { "1" } else { "{first}{odometer.choose(2)}" })
    if not odometer.advance() { break }
  }

  expect runs == ["00", "01", "1", "20", "21"]
}

test "code that chooses nothing runs once" {
  var odometer = Odometer.new()
  expect not odometer.advance()
}

test "passing a block goes on from the run after it" {
  var odometer = Odometer.new()
  for count in [2, 9, 9] { _ = odometer.choose(count) }
  choices = copy odometer.choices[..2]
  odometer.pass(Block { choices, extra: 4 })
  expect odometer.advance() and [2, 9, 9].map(count => odometer.choose(count)) == [0, 5, 0]

  odometer.pass(Block { choices: [], extra: 0 })
  expect not odometer.advance()
}
