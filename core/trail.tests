// Makes three choices of 0, 1 or 2, and returns each run's. A run is a dead end, and blames the
// choices at these depths.
fn runs(blamed: [Int]) -> List<Text> {
  var trail = Trail.new(), found = List<Text>()
  loop {
    var run = ""
    while run.size < 3 and trail.choose(start => if start < 3 { start } else { none }) is some(n) {
      run.add_int(n)
    }

    if run.size == 3 {
      found.push(run)
      for depth in blamed { trail.blame(depth) }
    }

    if not trail.back_up() { return found }
  }
}

test "just the choices that are blamed take other options" {
  expect runs([]) == ["000"]
  expect runs([1]) == ["000", "010", "020"]
  expect runs([0, 2]) == ["000", "001", "002", "100", "101", "102", "200", "201", "202"]
  expect Set.of(runs([0, 1, 2])).size == 27
}
