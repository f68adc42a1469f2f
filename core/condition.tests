import scan
import ./tokens { read_pattern, read_values }

fn list(text: Str) -> Frozen<Pattern> {
  var input = scan.new(text)
  Frozen.of(read_pattern(edit input))
}

fn case(pairs: [(Str, Str)]) -> List<Setting> {
  pairs.map(((name, word)) => Setting { name, value: Value.of_word(word) })
}

// The symbols of the relations that hold between two words.
fn relations(left: Str, right: Str) -> Text {
  settings = case([("a", left), ("b", right)])
  Relation.all
    .filter(relation => Condition.compare("a", relation, :setting("b")).holds(settings))
    .map(relation => relation.symbol)
    .join(" ")
}

test "numbers are compared by amount, and other values have no order" {
  expect relations("9", "10") == "!= <= <"
  expect relations("0.50", "5e-1") == "= <= >="
  expect relations("-1", "-2") == "!= >= >"
  expect relations("x", "x") == "="
  expect relations("x", each("y", "1", "true")) == "!="
}

test "a list matches a number however it's spelled" {
  listed = Condition.one_of("a", list(`x,0.5,10..20 by 5,"7"`))
  expect listed.holds(case([("a", each("x", "0.5", "5e-1", "15", "15.0"))]))
  expect not listed.holds(case([("a", each("y", "7", "12", "25"))]))
}

test "a test of a missing setting is false" {
  settings = case([("b", "1")])
  missing = each(
    Condition.one_of("a", list("1")),
    Condition.none_of("a", list("1")),
    Condition.compare("b", :unequal, :setting("a")),
  )

  expect not missing.holds(settings) and Condition.negation(missing).holds(settings)
}

test "a condition knows the settings that it looks at" {
  comparison = Frozen.of(Condition.compare("b", :less, :setting("c")))
  parts: List<Condition> = [:negation(:one_of("a", list("1"))), :all([comparison])]
  nested = Condition.any(parts.map(part => Frozen.of(part)))
  expect nested.names().keys() == ["a", "b", "c"]
  name: Text = each("a", "b", "c", "d")
  expect nested.looks_at(Set.of([name])) == (name != "d")
}

test "joining lists leaves one test of single values for each setting, and changes no answer" {
  parts: List<Condition> = [
    :one_of("a", list("1,x")),
    :one_of("b", list("2")),
    :one_of("a", list("3.10")),
    :one_of("a", list("4..5,6")),
    :one_of("a", list("7..9 by 2")),
    :none_of("b", list("1,2")),
    :one_of("a", list("2.0")),
  ]

  whole = Condition.any(parts.map(part => Frozen.of(part)))
  joined = whole.with_lists_joined()
  expect joined.alternatives().size == 5

  a = each("0", "1.0", "2", "3.1", "3.10", "4.5", "6", "7", "8", "x", "y")
  settings = case([("a", a), ("b", each("1", "2", "3"))])
  expect joined.holds(settings) == whole.holds(settings)
}

// What's known of a setting called `a` that has any of these values.
fn stretch(text: Str) -> List<Fact> {
  var input = scan.new(text)
  values = read_values(edit input)
  known = values.known_of(0, values.size - 1) else return []
  [Fact { name: "a", known }]
}

test "a pattern has a verdict on a stretch that's all inside it, or all outside" {
  listed = Condition.one_of("a", list("x,5,10..20,100..1e18 by 50"))
  expect listed.verdict(stretch(each("x", "10", "11..19 by 0.5", "1e9..200 by -100"))) == true
  expect listed.verdict(stretch(each("y", "-1e18..4", "2..8 by 2", "101..149"))) == false
  expect listed.verdict(stretch(each("x,5", "1..5", "15..25", "100..200 by 25"))) is none
}

test "logic gives a verdict as soon as the known parts settle it" {
  small = Frozen.of(Condition.compare("a", :less, :constant(Value.of_word("1e30"))))
  unknown = Frozen.of(Condition.compare("a", :less, :setting("b")))
  facts = stretch("1..1e18")
  expect Condition.any([unknown, small]).verdict(facts) == true
  expect Condition.all([unknown, small]).verdict(facts) is none
  expect Condition.all([unknown, Frozen.of(Condition.negation(small))]).verdict(facts) == false
  expect unknown.verdict(facts + [Fact { name: "b", known: :missing }]) == false
}
