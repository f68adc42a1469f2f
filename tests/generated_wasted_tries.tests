// Checks that no work is wasted on a generated cross, however its lists are grouped, and whichever
// group an exclusion is in.

import random { Rng }
import /core/cursor { Cursor }
import /core/parser

const list_size = 3

// An exclusion matches if each of these lists has this value. Lists go by their position.
type Exclusion = List<(Int, Int)>

type Drafter { rng: Rng, exclusions: List<Exclusion> = [], constants: Int = 0 }

// Writes the cross of the lists from `start` up to `end`, with parentheses and exclusions.
fn Drafter.group(edit self, start: Int, end: Int) -> Text {
  var operands = List<Text>(), at = start
  while at < end {
    if @rng.below(4) == 0 { operands.push(@constant()) }
    if @rng.below(2) == 0 {
      operands.push("s{at}=1..{list_size}")
      at += 1
    } else {
      next = at + 1 + @rng.below(end - at)
      operands.push("({@group(at, next)})")
      at = next
    }
  }

  var text = operands.join(" * ")
  for i in 0..@rng.below(3) {
    text.add(if i > 0 and @rng.below(2) == 0 { " or " } else { " except " })
    text.add(@exclusion(end))
  }

  text
}

// Writes one or two settings that have one value, and that no exclusion tests.
fn Drafter.constant(edit self) -> Text {
  @constants += 1
  name = "c{@constants}"
  if @rng.below(2) == 0 { "{name}=x" } else { "{name}=1..1 & {name}b=y" }
}

// Writes a condition on some of the lists before `end`.
fn Drafter.exclusion(edit self, end: Int) -> Text {
  tests = List.filled_by(1 + @rng.below(2), _ => (@rng.below(end), 1 + @rng.below(list_size)))
  @exclusions.push(tests)
  tests.map(((list, value)) => "s{list}={value}").join(" and ")
}

// How many tries start with these values: one if they're a case or are already excluded.
fn needed_tries(values: List<Int>, lists: Int, exclusions: [Exclusion]) -> Int {
  is_excluded = exclusions.any(tests => tests.all(((list, value)) => values.get(list) == value))
  if is_excluded or values.size == lists { return 1 }
  List.filled_by(list_size, i => needed_tries(values + [i + 1], lists, exclusions)).sum()
}

// The cursor never searches for a block to pass, so this counts what the plan's layout saves.
fn tries(text: Str) -> Int {
  plan = parser.parse(text)
  var cursor = Cursor.new(patience: Int.max_value()), count = 0
  while not cursor.is_done() {
    _ = cursor.step(plan)
    count += 1
  }

  count
}

test "no list is tried once the settings before it are excluded" (seed: u64) {
  var drafter = Drafter { rng: random.new(seed) }
  lists = 1 + drafter.rng.below(5)
  text = drafter.group(0, lists)
  expect (text, tries(text)) == (text, needed_tries([], lists, drafter.exclusions))
}

test "the labels' look-ahead makes just the settings that are tested" (seed: u64) {
  var drafter = Drafter { rng: random.new(seed) }
  text = drafter.group(0, 1 + drafter.rng.below(5))
  tested = drafter.exclusions.flat_map(tests => tests.map(((list, _)) => "s{list}"))
  expect (text, parser.parse(text).without_free_lists().names) == (text, Set.of(tested))
}
