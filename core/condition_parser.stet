// Reads a condition. A misspelled name or value would quietly match nothing, and leave in cases
// that were meant to go, so each is checked against the lists that come before it.
//
//     condition   = conjunction { "or" conjunction }
//     conjunction = clause { "and" clause }
//     clause      = "not" clause | "(" condition ")" | test
//     test        = name ( "=" | "!=" ) pattern | name relation ( number | "$" name )

part of parser

fn Parser.condition(edit self) -> Condition {
  var parts: List<Part> = [Frozen.of(@conjunction())]
  while eat_keyword(edit @input, "or") { parts.push(Frozen.of(@conjunction())) }
  :any(parts)
}

fn Parser.conjunction(edit self) -> Condition {
  var parts: List<Part> = [Frozen.of(@clause())]
  while eat_keyword(edit @input, "and") { parts.push(Frozen.of(@clause())) }
  :all(parts)
}

fn Parser.clause(edit self) -> Condition {
  max_depth max_nesting + 1

  if eat_keyword(edit @input, "not") { return :negation(@clause()) }
  if not @input.eat_token("(") { return @test() }

  inner = @condition()
  if not @input.eat_token(")") { fail @input.error("expected `and`, `or` or `)`") }
  inner
}

fn Parser.test(edit self) -> Condition {
  name = @earlier_name()
  start = next_offset(edit @input)
  relation = Relation.all.first_where(each => @input.rest.starts_with(each.symbol))
    else fail @input.error("expected one of = != < <= > >= after {name}")

  _ = @input.eat(relation.symbol)
  needs_numbers = relation is not (:equal | :unequal)
  if needs_numbers { @check_has_order(name, start) }
  if @input.eat_token("$") {
    other = @earlier_name()
    if needs_numbers { @check_has_order(other, start) }
    return :compare(name, relation, :setting(other))
  }

  if needs_numbers {
    return :compare(name, relation, :constant(:number(read_bound(edit @input))))
  }

  pattern = Frozen.of(@pattern_for(name))
  if relation == :equal { :one_of(name, pattern) } else { :none_of(name, pattern) }
}

// Reads the name of a setting that a condition may test.
fn Parser.earlier_name(edit self) -> Text {
  start = next_offset(edit @input)
  name = read_name(edit @input)
  if not @earlier.any(plan => plan.names.has(name)) {
    fail @input.error_at(start, "{name} isn't set before this condition")
  }

  name
}

// Reads a list of values that the setting can have. A range needs to have just one of them.
fn Parser.pattern_for(edit self, name: Str) -> Pattern {
  start = next_offset(edit @input)
  pattern = read_pattern(edit @input)
  items = pattern.listed?.items() else []
  if not pattern.intervals.is_empty() or items.any(item => item is :range(_)) {
    @check_has_order(name, start)
  }

  for item in items {
    match item {
      :range(range) => if not @any_earlier_list(name, list => list.overlaps(range)) {
        fail @never_between(name, start, range.at(0), range.at(range.size - 1))
      }
      :single(value) => if not @any_earlier_list(name, list => list.has_match(value)) {
        fail @input.error_at(start, "{name} is never {value.notation()}")
      }
    }
  }

  for interval in pattern.intervals {
    if not @any_earlier_list(name, list => list.enters(interval)) {
      fail @never_between(name, start, interval.low, interval.high)
    }
  }

  pattern
}

fn Parser.never_between(self, name: Str, offset: Size, first: Number, last: Number) -> ParseError {
  @input.error_at(offset, "{name} is never in the range from {first.spelling} to {last.spelling}")
}

// A bound or a range can only test a setting that has numbers, and no value that it would misjudge.
fn Parser.check_has_order(self, name: Str, offset: Size) {
  defiant = @first_earlier_list(name, list => list.first_defying_bounds() is not none)
  if defiant?.first_defying_bounds() is some(value) { fail cannot_bound(@input, value, offset) }

  if not @any_earlier_list(name, list => list.has_amounts()) {
    fail @input.error_at(offset, "{name} is never a number")
  }
}

fn Parser.any_earlier_list(self, name: Str, passes: fn(Values) -> Bool) -> Bool {
  @first_earlier_list(name, passes) is not none
}

fn Parser.first_earlier_list(self, name: Str, passes: fn(Values) -> Bool) -> read Values? {
  from self

  for plan in @earlier {
    if plan.first_list(name, passes) is some(list) { return list }
  }

  none
}
