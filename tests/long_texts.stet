// Writes the long sweeps that tests need. It isn't a .tests file, since the scripts in test/ use it
// too.

// Writes the pattern once for each of the items, which takes the place of its `#`.
pub fn series<T: Shown>(pattern: Str, items: [T], separator: Str = ",") -> Text {
  items.map(item => pattern.replace("#", "{item}")).join(separator)
}

// Both ends are included.
pub fn numbers(first: Int, last: Int) -> List<Int> {
  List.filled_by(last - first + 1, i => first + i)
}

pub fn multiples(step: Int, last: Int) -> List<Int> { numbers(1, last / step).map(n => n * step) }

expect series("a=# * b=#", numbers(0, 1), " + ") == "a=0 * b=0 + a=1 * b=1"
expect series("f#", multiples(3, 10)) == "f3,f6,f9"
