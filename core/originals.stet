// The real value that a blurred one stands for. Most can stand for only one, and then a folder
// label can be read without a search.

import ./blur { blur_value }
import ./value { Value }
import ./values { Item }

// It has one setting's single values. A range's numbers aren't listed.
pub type Originals { by_blurred: Map<Value, Original> }

type Original = only(Value) | several

pub fn Originals.of(items: [Item]) -> Originals {
  ranges = items.filter_map(item => if item is :range(range) { range } else { none })
  var by_blurred = Map<Value, Original>()
  for item in items {
    :single(value) = item else continue
    blurred = blur_value(value)
    is_like_range = value is :text(_)
      and blurred is :number(number)
      and ranges.any(range => range.find(number) is not none)

    edit original = by_blurred.get_or_insert(blurred, :only(value))
    if is_like_range or original != :only(value) { original = :several }
  }

  Originals { by_blurred }
}

// Returns the only value that could blur to this one, if there's just one.
pub fn Originals.only(self, blurred: Value) -> Value? {
  match @by_blurred.get(blurred) {
    some(:only(value)) => value
    none if blurred is :number(_) => blurred
    else => none
  }
}
