// Finding a case from how its settings look.

import /core/lookalikes { Clue, Name, find_settings }
import /core/parser
import /core/plan { Plan }
import /core/value { Value }

// Each clue is written with the names that it may have, as in "a/b|a_b=1". None of them has its
// originals, so the plan is always searched.
fn first_like(text: Str, parts: [Str]) -> Text {
  whole = parser.parse(text)
  names = parts.map(part => named(whole, part.cut('=').0))
  clues = List.filled_by(parts.size, at => {
    blurred = Value.of_word(parts[at].cut('=').1 else "")
    Clue { names: names[at], blurred, originals: none }
  })

  case = find_settings(whole.blurred(whole.names), clues, []) else return "none"
  case.map(setting => "{setting.name}={setting.value.notation()}").join(" ")
}

fn named(whole: Plan, names: Str) -> List<Name> {
  names.split('|').filter_map(text => Name { text, place: try whole.names.position(text) })
}

test "the first case that fits the clues is found" {
  expect first_like(`a=x,"x y",x_y * b=1..1e18`, ["a=x_y", "b=7"]) == `a="x y" b=7`
  expect first_like(`a="7",1..9`, ["a=7"]) == `a="7"`
  expect first_like(`a=1..9,"7"`, ["a=7"]) == "a=7"
  expect first_like("a=1..9", ["a=7.0"]) == "none"
}

test "it has to be one of the plan's cases" {
  expect first_like(`a="x y",x_y * b=1,2 except a="x y" and b=1`, ["a=x_y", "b=1"]) == "a=x_y b=1"
  expect first_like(`a="x y",x_y & b=1,2`, ["a=x_y", "b=2"]) == "a=x_y b=2"
  expect first_like(`a="1",1 * b=2 if a="1"`, ["a=1"]) == "a=1"
  expect first_like(`a="1",1 * b=2 if a=1`, ["a=1", "b=2"]) == "a=1 b=2"
  expect first_like(`a=1,2 * ((b="1" except a=1) + b=1)`, ["a=1", "b=1"]) == "a=1 b=1"
  expect first_like("a=1 + b=1", ["a=1", "b=1"]) == "none"
}

test "a clue takes whichever name fits, in the order that they were written" {
  expect first_like("a/b=1 + a_b=2", ["a/b|a_b=2"]) == "a_b=2"
  expect first_like("a/b=1,2 * a_b=1,2", ["a/b|a_b=2", "a/b|a_b=1"]) == "a/b=2 a_b=1"
  expect first_like("a/b=1 * c=1 + c=1 * a_b=1", ["c=1", "a/b|a_b=1"]) == "c=1 a_b=1"
  expect first_like("a=1 * b=1", ["b=1", "a=1"]) == "none"
}
