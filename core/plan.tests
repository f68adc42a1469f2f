import scan
import ./tokens { read_name }
import ./values { Item }

// A plan takes only the names that the parser would, so this reads one in the same way.
fn axis(name: Str, words: [Str]) -> Plan {
  var input = scan.new(name)
  values = Values.of(words.map(word => Item.single(Value.of_word(word)))) else panic("no values")
  Plan.axis(read_name(edit input), values)
}

test "a cross gives every combination, with the last axis changing fastest" {
  plan = Plan.cross(axis("a", ["1", "2"]), axis("b", ["x", "y"]))
  var odometer = Odometer.new(), cases = List<Text>()
  loop {
    var settings = List<Setting>()
    expect plan.walk(edit odometer, edit settings)
    cases.push(settings.map(setting => "{setting.name}={setting.value}").join(" "))
    if not odometer.advance() { break }
  }

  expect cases == ["a=1 b=x", "a=1 b=y", "a=2 b=x", "a=2 b=y"]
}

test "a cross whose sides share a setting is refused" {
  both = Plan.cross(axis("a", ["1"]), axis("b", ["1"]))
  expect Plan.cross(both, axis("b", ["2"])) fails :set_twice("b")
}
