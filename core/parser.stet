// Reads a sweep's text into a plan. From the loosest rule to the tightest, the grammar is:
//
//     sweep       = chain { "except" condition }
//     chain       = cross { "+" cross }
//     cross       = conditional { "*" conditional }
//     conditional = pair [ "if" condition [ "else" conditional ] ]
//     pair        = term { "&" term }
//     term        = name "=" values | "(" sweep ")"

part condition_parser

import scan { ParseError, Scanner }
import ./condition { Condition, Part, Relation }
import ./pattern { Pattern }
import ./plan { Plan, PlanError }
import ./tokens {
  cannot_bound, eat_keyword, next_offset, read_bound, read_name, read_pattern, read_values,
}
import ./value { Number }
import ./values { Values }

// Deeper nesting is refused, so that no text can overflow the stack.
const max_nesting = 100

// `earlier` has the plans whose settings a case will have by this point in the text, which are the
// ones that a condition may test.
type Parser { input: Scanner, earlier: List<Plan> = [] }
  // It never moves back, so each loop that consumes a token ends.
  claim every method { @input.remaining() <= old @input.remaining() }

table Operator | symbol: Str {
  chain        | "+"
  cross        | "*"
  pair         | "&"
}

pub fn parse(text: Str) -> Plan fails ParseError {
  claim terminates

  var parser = Parser { input: scan.new(text) }
  plan = parser.sweep() catch TooDeep {} {
    fail parser.input.error("a sweep can't be nested more than {max_nesting} deep")
  }

  if parser.input.skip_to_token() is not none { fail parser.unexpected("the end") }
  plan
}

fn Parser.sweep(edit self) -> Plan {
  inner = @chain()
  if not eat_keyword(edit @input, "except") { return inner }

  @earlier.push(inner)
  var conditions: List<Part> = [Frozen.of(@condition())]
  while eat_keyword(edit @input, "except") { conditions.push(Frozen.of(@condition())) }
  if @input.skip_to_token() is some('+' | '*' | '&') {
    fail @input.error("to go on after an exclusion, put it and its sweep in parentheses")
  }

  Plan.except(@earlier.remove(@earlier.size - 1), :any(conditions))
}

fn Parser.chain(edit self) -> Plan {
  var operands: List<Plan> = [@cross()], offsets = List<Size>()
  while @eat_operator(:chain, edit offsets) { operands.push(@cross()) }
  @join(:chain, operands, offsets)
}

// The operands wait in `earlier`, so that each one's conditions can test those before it.
fn Parser.cross(edit self) -> Plan {
  outer_count = @earlier.size
  var offsets = List<Size>()
  loop {
    operand = @conditional()
    @earlier.push(operand)
    if not @eat_operator(:cross, edit offsets) { break }
  }

  operands = @earlier.split_off(outer_count)
  @join(:cross, operands, offsets)
}

fn Parser.conditional(edit self) -> Plan {
  max_depth max_nesting + 1

  then = @pair()
  offset = next_offset(edit @input)
  if not eat_keyword(edit @input, "if") { return then }

  condition = @condition()
  if @input.skip_to_token() == '&' { fail @input.error("{PlanError.condition_in_pair}") }

  otherwise = if eat_keyword(edit @input, "else") { @conditional() } else { Plan.nothing() }
  plan = Plan.conditional(condition, then, otherwise) catch error {
    fail @input.error_at(offset, "{error}")
  }

  plan.lifting_exclusions()
}

fn Parser.pair(edit self) -> Plan {
  var operands: List<Plan> = [@term()], offsets = List<Size>()
  while @eat_operator(:pair, edit offsets) { operands.push(@term()) }
  @join(:pair, operands, offsets)
}

fn Parser.term(edit self) -> Plan {
  if @input.eat_token("(") {
    inner = @sweep()
    if not @input.eat_token(")") { fail @unexpected("`)`") }
    return inner
  }

  name = read_name(edit @input)
  if not @input.eat_token("=") { fail @input.error("expected `=` after {name}") }
  Plan.axis(name, read_values(edit @input))
}

// If the operator comes next, consumes it and notes where it was.
fn Parser.eat_operator(edit self, operator: Operator, edit offsets: List<Size>) -> Bool {
  offset = next_offset(edit @input)
  if not @input.eat(operator.symbol) { return false }
  offsets.push(offset)
  true
}

// Joins the operands as a balanced tree, so that a long series doesn't make a deep one. `offsets`
// says where the operator after each operand is.
fn Parser.join(self, operator: Operator, take operands: List<Plan>, offsets: [Size]) -> Plan {
  require operands.size == offsets.size + 1

  if offsets.is_empty() { return operands.remove(0) }

  middle = offsets.size / 2
  later = operands.split_off(middle + 1)
  left = @join(operator, operands, offsets[..middle])
  right = @join(operator, later, offsets[middle + 1..])
  operator.apply(left, right) catch error { fail @input.error_at(offsets[middle], "{error}") }
}

fn Operator.apply(self, take left: Plan, take right: Plan) -> Plan fails PlanError {
  match self {
    :chain => Plan.chain(left, right).lifting_exclusions()
    :cross => Plan.cross(left, right)
    :pair => Plan.pair(left, right)
  }
}

fn Parser.unexpected(self, closer: Str) -> ParseError {
  @input.error("expected an operator or {closer}")
}
