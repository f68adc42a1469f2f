// Evenly spaced numbers, such as `0..1 by 0.25`. They're counted in whole units of the last decimal
// place, so no error builds up and the end is never missed by a rounding.

import decimal
import ./value { Number }

pub type Count = Int where it >= 1

pub type Range { first: Int, step: Int, places: decimal.Places, pub readonly size: Count }
  where step != 0

pub table RangeError | message: Str {
  zero_step          | "a range's step can't be 0"
  wrong_direction    | "this range's step leads away from its end (to count down, write `by -1`)"
  too_many_digits    | "a range's numbers have to fit in 18 digits, with its decimal places"
  too_many_values    | "this range has too many values to count"
}

// Returns the numbers that start at `first`, and go up to `last` without passing it.
pub fn Range.new(first: Number, last: Number, step: Number) -> Range fails RangeError {
  places = decimal.Places.of(max(first.places(), max(last.places(), step.places())))
    else fail RangeError.too_many_digits

  first_units = units(first, places) else fail RangeError.too_many_digits
  last_units = units(last, places) else fail RangeError.too_many_digits
  step_units = units(step, places) else fail RangeError.too_many_digits
  if step_units == 0 { fail RangeError.zero_step }

  span = i128(last_units) - first_units
  if span != 0 and (span < 0) != (step_units < 0) { fail RangeError.wrong_direction }

  size = Count.of(span / step_units + 1) else fail RangeError.too_many_values
  Range { first: first_units, step: step_units, places, size }
}

pub fn Range.at(self, index: Int) -> Number {
  require 0 <= index < @size

  spelling = decimal.text(i128(@first) + i128(@step) * index, @places).without_trailing_zeros()
  Number.read(spelling) else panic("decimal.text always writes a number")
}

// Returns the index of the number that has this amount, however it's spelled.
pub fn Range.find(self, number: Number) -> Int? {
  claim if result is some(index) { 0 <= index < @size }

  distance = i128(try units(number, @places)) - @first
  index = distance / @step
  if distance % @step == 0 and 0 <= index < @size { Int(index) } else { none }
}

// `decimal.read` takes an exponent of three digits at most, so a spelling such as 1e0000 has to be
// put in its standard form.
fn units(number: Number, places: decimal.Places) -> Int? {
  decimal.read(number.spelling, places) else decimal.read("{number.amount}", places)
}
