import scan
import ./tokens { read_pattern }

fn list(text: Str) -> Pattern {
  var input = scan.new(text)
  read_pattern(edit input)
}

fn case(pairs: [(Str, Str)]) -> List<Setting> {
  pairs.map(((name, word)) => Setting { name, value: Value.of_word(word) })
}

// The symbols of the relations that hold between two words.
fn relations(left: Str, right: Str) -> Text {
  settings = case([("a", left), ("b", right)])
  Relation.all
    .filter(relation => Condition.compare("a", relation, :setting("b")).holds(settings))
    .map(relation => relation.symbol)
    .join(" ")
}

test "numbers are compared by amount, and other values have no order" {
  expect relations("9", "10") == "!= <= <"
  expect relations("0.50", "5e-1") == "= <= >="
  expect relations("-1", "-2") == "!= >= >"
  expect relations("x", "x") == "="
  expect relations("x", each("y", "1", "true")) == "!="
}

test "a list matches a number however it's spelled" {
  listed = Condition.one_of("a", list(`x,0.5,10..20 by 5,"7"`))
  expect listed.holds(case([("a", each("x", "0.5", "5e-1", "15", "15.0"))]))
  expect not listed.holds(case([("a", each("y", "7", "12", "25"))]))
}

test "a test of a missing setting is false" {
  settings = case([("b", "1")])
  missing = each(
    Condition.one_of("a", list("1")),
    Condition.none_of("a", list("1")),
    Condition.compare("b", :unequal, :setting("a")),
  )

  expect not missing.holds(settings) and Condition.negation(missing).holds(settings)
}

test "a condition knows the settings that it looks at" {
  comparison = Frozen.of(Condition.compare("b", :less, :setting("c")))
  parts: List<Condition> = [:negation(:one_of("a", list("1"))), :all([comparison])]
  nested = Condition.any(parts.map(part => Frozen.of(part)))
  expect nested.names().keys() == ["a", "b", "c"]
  name: Text = each("a", "b", "c", "d")
  expect nested.looks_at(Set.of([name])) == (name != "d")
}
