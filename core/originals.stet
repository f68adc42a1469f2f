// The value that a look in a folder label stands for. Most looks can stand for only one, and then a
// label can be read without a search.

import ./blur { blur_value }
import ./value { Value }
import ./values { Item }

// The looks of one setting's single values. A range's numbers aren't listed.
pub type Originals { by_look: Map<Value, Original> }

type Original = only(Value) | several

pub fn Originals.of(items: [Item]) -> Originals {
  ranges = items.filter_map(item => if item is :range(range) { range } else { none })
  var by_look = Map<Value, Original>()
  for item in items {
    :single(value) = item else continue
    look = blur_value(value)
    is_like_range = value is :text(_)
      and look is :number(number)
      and ranges.any(range => range.find(number) is not none)

    edit original = by_look.get_or_insert(look, :only(value))
    if is_like_range or original != :only(value) { original = :several }
  }

  Originals { by_look }
}

// Returns the only value that could have this look, if there's just one.
pub fn Originals.only(self, look: Value) -> Value? {
  match @by_look.get(look) {
    some(:only(value)) => value
    none if look is :number(_) => look
    else => none
  }
}
