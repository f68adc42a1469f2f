test "later choices can depend on earlier ones" {
  var odometer = Odometer.new(), runs = List<Text>()
  loop {
    first = odometer.choose(3)
    runs.push(if first == 1 { "1" } else { "{first}{odometer.choose(2)}" })
    if not odometer.advance() { break }
  }

  expect runs == ["00", "01", "1", "20", "21"]
}

test "code that chooses nothing runs once" {
  var odometer = Odometer.new()
  expect not odometer.advance()
}
