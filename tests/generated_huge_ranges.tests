// Checks that the length of a sweep's ranges makes no difference to how it starts. Each generated
// sweep is written twice, with short ranges and with huge ones. The huge one has to give the same
// first cases, after a number of tries that has nothing to do with its size.

import random { Rng }
import sweep
import /core/cursor { Cursor }
import /core/parser

const max_tries = 50_000

// Each range goes from 1 to `size`.
type Drafter { rng: Rng, size: Int, names: Int = 0, exclusions: List<Text> = [] }

fn Drafter.sweep(edit self) -> Text {
  var operands = List.filled_by(1 + @rng.below(4), _ => @operand())
  operands.insert(0, "first=a,b")
  match @rng.below(4) {
    0 => operands.push(@branches(3, "first"))
    1 => {
      operands.push(@modes())
      operands.push(@branches(3, "s{@names}"))
    }
    2 => operands.push("fixed=a * {@branches(3, "fixed")}")
    else => {}
  }

  operands.join(" * ") + @exclusions.map(exclusion => " except {exclusion}").join("")
}

fn Drafter.operand(edit self) -> Text {
  match @rng.below(8) {
    0 | 1 => @modes()
    2 | 3 | 4 => @seeds()
    5 => "({@modes()} * {@seeds()}) & {@name()}=1..{2 * @size}"
    6 => "{@name()}=1..{2 * @size} & ({@seeds()} * {@modes()})"
    else => "{@seeds()} & {@name()}=1..{@size}"
  }
}

// Writes some branches, most of which end in an exclusion. Each `if` tests the key.
fn Drafter.branches(edit self, depth: Int, key: Str) -> Text {
  match if depth == 0 { 0 } else { @rng.below(5) } {
    0 => {
      name = @name()

      // An emptied list is only seen ahead if it's known to be reached (README.md, Size).
      emptied = if key is ("first" | "fixed") { " except {name}=a,b" } else { " except first=a,b" }
      endings = [" except first=a", " except first!=b", emptied, " except first=b", ""]
      "({name}=a,b{endings[@rng.below(endings.size)]})"
    }
    1 => "({@branches(depth - 1, key)} + {@branches(depth - 1, key)})"
    2 => "({@branches(depth - 1, key)} * {@branches(depth - 1, key)})"
    3 => "({@branches(depth - 1, key)} if {key}{@sign()}a)"
    else => "({@branches(depth - 1, key)} if {key}{@sign()}a else {@branches(depth - 1, key)})"
  }
}

fn Drafter.mode(edit self) -> Text {
  if @rng.below(2) == 0 { "a" } else { "b" }
}

fn Drafter.sign(edit self) -> Text {
  if @rng.below(2) == 0 { "=" } else { "!=" }
}

fn Drafter.name(edit self) -> Text {
  @names += 1
  "s{@names}"
}

// Writes a list of two values, and may exclude one or both.
fn Drafter.modes(edit self) -> Text {
  name = @name()
  for _ in 0..@rng.below(3) { @exclusions.push("{name}={@mode()}") }
  "{name}=a,b"
}

// Writes a range, and may exclude all of it, or all but a few values at its ends.
fn Drafter.seeds(edit self) -> Text {
  name = @name()
  (low, high) = (2 + @rng.below(2), @size - 1 - @rng.below(2))
  tests = ["<{high}", "<={high}", ">{low}", ">={low}", "={low}..{high}", "!={high}..{@size}"]
  for _ in 0..[0, 1, 1, 1, 2][@rng.below(5)] {
    @exclusions.push(name + tests[@rng.below(tests.size)])
  }

  if @rng.below(2) == 0 { "{name}=1..{@size}" } else { "{name}={@size}..1 by -1" }
}

// The first few cases, or none if they take too many tries. Each number is given by the multiple of
// the size that it's nearest to.
fn start(text: Str, size: Int) -> List<Text>? {
  plan = parser.parse(text)
  var cursor = Cursor.new(), cases = List<Text>()
  for _ in 0..max_tries {
    if cursor.is_done() or cases.size == 4 { return cases }
    settings = cursor.step(plan) else continue
    cases.push(
      settings
        .map(setting => {
          whole = setting.value.to_int() else return "{setting.name}={setting.value}"
          sizes = (whole + size / 2) / size
          "{setting.name}={sizes}*size+{whole - sizes * size}"
        })
        .join(" ")
    )
  }

  none
}

fn drafted(seed: u64, size: Int) -> Text {
  var drafter = Drafter { rng: random.new(seed), size }
  drafter.sweep()
}

test "a huge sweep starts as a small one does, and as soon" (seed: u64) {
  (small, huge) = (20, 1_000_000_000_000)
  text = drafted(seed, huge)
  expected = start(drafted(seed, small), small) else panic("a small sweep is soon over")
  expect (text, start(text, huge)) == (text, some(expected))
}

test "its first cases can be fetched and shared as soon as a walk gets to them" (seed: u64) {
  text = drafted(seed, 1_000_000_000_000)
  experiment = sweep.parse(text, look_ahead: 0)
  var cases = experiment.cases(), share = experiment.share(2, 3)
  for number in 1..=8 {
    case = cases.next() else {
      expect (text, experiment.count()) == (text, number - 1)
      return
    }

    expect (text, experiment.case(number)) == (text, case)
    expect (text, experiment.case_labeled(case.label)) == (text, case)
    if number % 3 == 2 { expect (text, share.next()) == (text, some(case)) }
  }
}
