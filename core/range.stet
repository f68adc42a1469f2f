// Evenly spaced numbers, such as `0..1 by 0.25`. They're counted in whole units of the last decimal
// place, so no error builds up and the end is never missed by a rounding.

part range_overlaps, range_lemmas

import decimal
import ./count { Count }
import ./interval { Interval }
import ./rank { rank_of_units, unit_rank }
import ./rungs { Rungs }
import ./value { Number, looks_like_version }

pub type Range { first: Int, step: Int, places: decimal.Places, pub readonly size: Count }
  where step != 0
  claim Int.min_value() <= @first + @step * (@size - 1) <= Int.max_value()

pub table RangeError | message: Str {
  zero_step          | "a range's step can't be 0"
  wrong_direction    | "this range's step leads away from its end (to count down, write `by -1`)"
  too_many_digits    | "a range's numbers have to fit in 18 digits, with its decimal places"
  too_many_values    | "this range has too many values to count"
}

// Returns the numbers that start at `first`, and go up to `last` without passing it.
pub fn Range.new(first: Number, last: Number, step: Number) -> Range fails RangeError {
  claim if succeeds { result.runs_between(first, last, step) }

  places = decimal.Places.of(max(first.places(), max(last.places(), step.places())))
    else fail RangeError.too_many_digits

  first_units = units(first, places) else fail RangeError.too_many_digits
  last_units = units(last, places) else fail RangeError.too_many_digits
  step_units = units(step, places) else fail RangeError.too_many_digits
  if step_units == 0 { fail RangeError.zero_step }

  span = i128(last_units) - first_units
  if span != 0 and (span < 0) != (step_units < 0) { fail RangeError.wrong_direction }

  size = Count.of(span / step_units + 1) else fail RangeError.too_many_values
  Range { first: first_units, step: step_units, places, size }
}

// The range has every step from the first number that doesn't pass the last, and no other.
spec fn Range.runs_between(self, first: Number, last: Number, step: Number) -> Bool {
  end = units(last, @places) else return false
  short_by = (end - (@first + @step * (@size - 1))) * @step.sign()
  units(first, @places) == @first and units(step, @places) == @step and 0 <= short_by < @step.abs()
}

pub fn Range.at(self, index: Int) -> Number {
  require 0 <= index < @size

  claim decimal.read(result.spelling, @places) == @first + @step * index

  claim result.rank == (@first + @step * index) * unit_rank(@places)
  claim not looks_like_version(result.spelling)

  // So no two indexes have the same number.
  claim @find(result) == index

  Number.of_units(Int(i128(@first) + i128(@step) * index), @places)
}

// Returns the index of the number that has this amount, however it's spelled.
pub fn Range.find(self, number: Number) -> Int? {
  claim if result is some(index) { 0 <= index < @size }

  distance = i128(try units(number, @places)) - @first
  index = distance / @step
  if distance % @step == 0 and 0 <= index < @size { Int(index) } else { none }
}

// Whether one of the range's numbers is in the interval.
pub fn Range.enters(self, interval: Interval) -> Bool {
  @all_ranks().has_between(interval.low.rank, interval.high.rank)
}

// Returns the ranks of the numbers from one index to another.
pub fn Range.ranks(self, first: Int, last: Int) -> Rungs {
  require 0 <= first <= last < @size

  claim every index in first..=last {
    if @at(index) returns number { result.covers(number) }
  }

  a = rank_of_units(i128(@first) + i128(@step) * first, @places)
  b = rank_of_units(i128(@first) + i128(@step) * last, @places)
  ranks = Rungs { low: min(a, b), high: max(a, b), gap: rank_of_units(i128(@step).abs(), @places) }
  prove every index in first..=last {
    ranks.holds((@first + @step * index) * unit_rank(@places))
  } by {
    steps_are_rungs(ranks, @first, @step, unit_rank(@places), first, index, last)
  }

  ranks
}

pub fn Range.all_ranks(self) -> Rungs { @ranks(0, @size - 1) }

// Returns the index that parts the numbers whose ranks are below this one from the others.
pub fn Range.cut_below(self, rank: i128) -> Int {
  claim 0 <= result <= @size
  claim every index in 0..@size {
    ((@first + @step * index) * unit_rank(@places) < rank) == ((index < result) == (@step > 0))
  }

  ranks = @all_ranks()
  below = if rank <= ranks.low {
    0
  } else if rank > ranks.high {
    @size
  } else {
    Int((rank - 1 - ranks.low) / ranks.gap + 1)
  }

  cut = if @step > 0 { below } else { @size - below }
  prove every index in 0..@size {
    ((@first + @step * index) * unit_rank(@places) < rank) == ((index < cut) == (@step > 0))
  } by {
    rungs_below(ranks, @first, @step, unit_rank(@places), @size, index, rank, below)
  }

  cut
}

// `decimal.read` takes an exponent of three digits at most, so a spelling such as 1e0000 has to be
// put in its standard form.
fn units(number: Number, places: decimal.Places) -> Int? {
  decimal.read(number.spelling, places) else decimal.read("{number.amount}", places)
}
