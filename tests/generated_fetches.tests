// Compares counting, fetching and sharing with a walk, on generated crosses. They mix lists that
// can be passed by arithmetic with ones that only look as if they could.

import random { Rng }
import /core/cursor { Cursor }
import /core/parser
import /core/seeker { Seeker }
import ./helpers { check_against_walk }

// Each has 2 and 4, so that a condition can name them.
const lists: List<Text> = [
  "2,4",
  "2..4",
  "1..7",
  "6..0 by -2",
  "1.5..4 by 0.5",
  "4,x,1..3",
  "4..6,-1..2",
  "2.0,2..4",
  "1..5 by 2,2..4 by 2",
  "2..4,3",
  "4,2,4",
  "1..4,4..6 by 2",
]

// Ways to go on from a setting's name.
const tests: List<Text> = [
  "=2", "=4", "=2.0,4", "!=4", "<2", "<=2", ">3", ">=4", "<3.25", ">1e-30", "<1e30", "=2..3",
  "=2.5..5", "!=1..4", "=0..2,4", "=2..6 by 2", "!=2..4 by 1",
]

// `numeric` has the settings so far that a condition can test.
type Drafter { rng: Rng, names: Int = 0, numeric: List<Text> = [] }

fn Drafter.cross(edit self, factors: Int) -> Text {
  var operands = List<Text>(), left = factors
  while left > 0 {
    size = if @rng.below(4) == 0 { 1 + @rng.below(left) } else { 1 }
    operands.push(if size > 1 { "({@cross(size)})" } else { @factor() })
    left -= size
  }

  operands.join(" * ") + List.filled_by(@rng.below(3), _ => @exclusion()).join("")
}

fn Drafter.factor(edit self) -> Text {
  match if @numeric.is_empty() { @rng.below(7) } else { @rng.below(10) } {
    0..=4 => "{@numeric_name()}={@one_of(lists)}"
    5 => "{@numeric_name()}={@one_of(["1..4", "2,4,2,4"])} & {@partner()}"
    6 => "{@name()}={@one_of(["x", "x,y", "x,x"])}"
    7 => "{@name()}=x,y if {@condition()}"
    8 => "({@name()}=x,y{@exclusion()}) if {@condition()} else {@name()}=x"
    else => {
      name = @name()
      "(({name}=x,y{@exclusion()}) + ({name}=y,z{@exclusion()}))"
    }
  }
}

// Writes the other side of a pair of four rows.
fn Drafter.partner(edit self) -> Text {
  match @rng.below(4) {
    0 => "{@numeric_name()}=5..2 by -1"
    1 => "{@name()}=x,y,x,y"
    2 => "({@numeric_name()}=2,4 * {@name()}={@one_of(["x,y", "x,x"])})"
    else => "({@numeric_name()}=2..4 + {@name()}=x)"
  }
}

fn Drafter.exclusion(edit self) -> Text {
  if @numeric.is_empty() { "" } else { " except {@condition()}" }
}

fn Drafter.condition(edit self) -> Text {
  name = @one_of(@numeric)
  match @rng.below(12) {
    0 => "{name}{@one_of(["=", "<", "!="])}${@one_of(@numeric)}"
    1 => "{name}{@one_of(tests)} and {@condition()}"
    2 => "{name}{@one_of(tests)} and {name}{@one_of(tests)}"
    3 => "({name}{@one_of(tests)} or {@condition()})"
    4 => "not ({@condition()})"
    else => name + @one_of(tests)
  }
}

fn Drafter.one_of(edit self, options: [Text]) -> Text { options[@rng.below(options.size)] }

fn Drafter.name(edit self) -> Text {
  @names += 1
  "s{@names}"
}

fn Drafter.numeric_name(edit self) -> Text {
  name = @name()
  @numeric.push(name)
  name
}

// These sweeps are mostly too small for an ordinary seeker to search for a block to pass. This one
// searches at every miss.
fn check_impatient_seeker(text: Str, stride: Int) {
  plan = parser.parse(text)
  var cursor = Cursor.new(), seeker = Seeker.new(plan, patience: 1), position = 0
  while not cursor.is_done() {
    settings = cursor.step(plan) else continue
    if position % stride == 0 {
      expect (text, seeker.seek(position)) == (text, true)
      expect (text, seeker.settings()) == (text, settings)
    }

    position += 1
  }

  expect (text, seeker.count()) == (text, some(position))
}

fn compare(seed: u64) {
  var drafter = Drafter { rng: random.new(seed) }
  text = drafter.cross(1 + drafter.rng.below(4))
  check_against_walk(text, edit drafter.rng)
  check_impatient_seeker(text, 1 + drafter.rng.below(40))
}

test "any cross has the same cases however they're reached" (seed: u64) { compare(seed) }

test "so do 2,000 fixed crosses" {
  set_time_limit(120s)
  for seed in 0..2000 { compare(u64(seed)) }
}
