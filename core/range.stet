// Evenly spaced numbers, such as `0..1 by 0.25`. They're counted in whole units of the last decimal
// place, so no error builds up and the end is never missed by a rounding.

import decimal
import ./rank { rank_of_units, unit_rank }
import ./value { Number, looks_like_version }

pub type Count = Int where it >= 1

pub type Range { first: Int, step: Int, places: decimal.Places, pub readonly size: Count }
  where step != 0
  claim Int.min_value() <= @first + @step * (@size - 1) <= Int.max_value()

// Every number between two ends, both included.
pub data Interval { low: Number, high: Number }

pub fn Interval.has(self, number: Number) -> Bool {
  @low.compare(number) <= 0 and number.compare(@high) <= 0
}

pub table RangeError | message: Str {
  zero_step          | "a range's step can't be 0"
  wrong_direction    | "this range's step leads away from its end (to count down, write `by -1`)"
  too_many_digits    | "a range's numbers have to fit in 18 digits, with its decimal places"
  too_many_values    | "this range has too many values to count"
}

// Returns the numbers that start at `first`, and go up to `last` without passing it.
pub fn Range.new(first: Number, last: Number, step: Number) -> Range fails RangeError {
  claim if succeeds { result.runs_between(first, last, step) }

  places = decimal.Places.of(max(first.places(), max(last.places(), step.places())))
    else fail RangeError.too_many_digits

  first_units = units(first, places) else fail RangeError.too_many_digits
  last_units = units(last, places) else fail RangeError.too_many_digits
  step_units = units(step, places) else fail RangeError.too_many_digits
  if step_units == 0 { fail RangeError.zero_step }

  span = i128(last_units) - first_units
  if span != 0 and (span < 0) != (step_units < 0) { fail RangeError.wrong_direction }

  size = Count.of(span / step_units + 1) else fail RangeError.too_many_values
  Range { first: first_units, step: step_units, places, size }
}

// The range has every step from the first number that doesn't pass the last, and no other.
spec fn Range.runs_between(self, first: Number, last: Number, step: Number) -> Bool {
  end = units(last, @places) else return false
  short_by = (end - (@first + @step * (@size - 1))) * @step.sign()
  units(first, @places) == @first and units(step, @places) == @step and 0 <= short_by < @step.abs()
}

pub fn Range.at(self, index: Int) -> Number {
  require 0 <= index < @size

  claim decimal.read(result.spelling, @places) == @first + @step * index

  claim result.rank == (@first + @step * index) * unit_rank(@places)
  claim not looks_like_version(result.spelling)

  // So no two indexes have the same number.
  claim @find(result) == index

  Number.of_units(Int(i128(@first) + i128(@step) * index), @places)
}

// Returns the index of the number that has this amount, however it's spelled.
pub fn Range.find(self, number: Number) -> Int? {
  claim if result is some(index) { 0 <= index < @size }

  distance = i128(try units(number, @places)) - @first
  index = distance / @step
  if distance % @step == 0 and 0 <= index < @size { Int(index) } else { none }
}

// Whether one of the range's numbers is in the interval.
pub fn Range.enters(self, interval: Interval) -> Bool {
  @all_ranks().has_between(interval.low.rank, interval.high.rank)
}

// Returns the ranks of the numbers from one index to another.
pub fn Range.ranks(self, first: Int, last: Int) -> Rungs {
  require 0 <= first <= last < @size

  claim every index in first..=last {
    if @at(index) returns number { result.covers(number) }
  }

  a = rank_of_units(i128(@first) + i128(@step) * first, @places)
  b = rank_of_units(i128(@first) + i128(@step) * last, @places)
  ranks = Rungs { low: min(a, b), high: max(a, b), gap: rank_of_units(i128(@step).abs(), @places) }
  prove every index in first..=last {
    ranks.holds((@first + @step * index) * unit_rank(@places))
  } by {
    steps_are_rungs(ranks, @first, @step, unit_rank(@places), first, index, last)
  }

  ranks
}

pub fn Range.all_ranks(self) -> Rungs { @ranks(0, @size - 1) }

// Returns the index that parts the numbers whose ranks are below this one from the others.
pub fn Range.cut_below(self, rank: i128) -> Int {
  claim 0 <= result <= @size
  claim every index in 0..@size {
    ((@first + @step * index) * unit_rank(@places) < rank) == ((index < result) == (@step > 0))
  }

  ranks = @all_ranks()
  below = if rank <= ranks.low {
    0
  } else if rank > ranks.high {
    @size
  } else {
    Int((rank - 1 - ranks.low) / ranks.gap + 1)
  }

  cut = if @step > 0 { below } else { @size - below }
  prove every index in 0..@size {
    ((@first + @step * index) * unit_rank(@places) < rank) == ((index < cut) == (@step > 0))
  } by {
    rungs_below(ranks, @first, @step, unit_rank(@places), @size, index, rank, below)
  }

  cut
}

// Whether the two ranges have an amount in common. Neither is spelled out.
pub fn Range.overlaps(self, other: Range) -> Bool {
  places = max(@places, other.places)
  (own, others) = (@rungs(places), other.rungs(places))
  if @places < other.places { own.meets(others) } else { others.meets(own) }
}

// A range's amounts in rising order, as ranks or in units that may be finer than its own.
pub data Rungs { low: i128, high: i128, gap: i128 }
  where gap > 0 and -(1 << 125) < low <= high < 1 << 125

pub fn Rungs.has(self, rung: i128) -> Bool { @low <= rung <= @high and (rung - @low) % @gap == 0 }

// The number could be one of those of a range that has these ranks.
pub spec fn Rungs.covers(self, number: Number) -> Bool {
  @holds(number.rank) and not looks_like_version(number.spelling)
}

pub spec fn Rungs.holds(self, rung: Int) -> Bool {
  @low <= rung <= @high and (rung - @low) % @gap == 0
}

// Whether there's a rung from `low` to `high`, both included.
pub fn Rungs.has_between(self, low: i128, high: i128) -> Bool {
  claim every rung: i128 {
    if @holds(rung) and low <= rung <= high { result }
  }

  first = if @low >= low { @low } else { low + (@low - low).floor_mod(@gap) }
  first <= min(@high, high)
}

// Whether every one of the other's rungs is among these, going by its ends and its gap.
pub fn Rungs.includes(self, other: Rungs) -> Bool {
  claim every rung: i128 {
    if result and other.holds(rung) { @holds(rung) }
  }

  @has(other.low) and other.high <= @high and other.gap % @gap == 0
}

fn Range.rungs(self, places: decimal.Places) -> Rungs {
  scale = i128(10.pow(places - @places))
  (first, last) = (i128(@first), i128(@first) + i128(@step) * (@size - 1))
  Rungs {
    low: min(first, last) * scale,
    high: max(first, last) * scale,
    gap: i128(@step).abs() * scale,
  }
}

// `fine` has to be in its range's own units. Its gap then has 64 bits, so no product overflows.
fn Rungs.meets(self, fine: Rungs) -> Bool {
  start = if @low >= fine.low { @low } else { fine.low + (@low - fine.low).floor_mod(@gap) }
  end = min(@high, fine.high)
  start <= end
    and steps_to_reach((fine.low - start).floor_mod(fine.gap), @gap, fine.gap) is some(steps)
    and steps <= (end - start) / @gap
}

// Returns the fewest steps that lead from 0 to the goal around a circle, or none if they never land
// on it. This is the extended Euclidean algorithm, in which `a_steps` steps lead to `a`.
fn steps_to_reach(goal: i128, step: i128, circle: i128) -> i128? {
  var a = circle, b = step % circle, a_steps = i128(0), b_steps = i128(1)
  while b > 0 {
    decreases b

    (a, b, a_steps, b_steps) = (b, a % b, b_steps, a_steps - a / b * b_steps)
  }

  if goal % a == 0 { (goal / a * a_steps).floor_mod(circle / a) } else { none }
}

// `decimal.read` takes an exponent of three digits at most, so a spelling such as 1e0000 has to be
// put in its standard form.
fn units(number: Number, places: decimal.Places) -> Int? {
  decimal.read(number.spelling, places) else decimal.read("{number.amount}", places)
}

proof fn steps_are_rungs(
  rungs: Rungs,
  start: Int,
  step: Int,
  unit: Int,
  first: Int,
  index: Int,
  last: Int,
) {
  spec a = (start + step * first) * unit
  spec b = (start + step * last) * unit

  require unit > 0, first <= index <= last
  require rungs.low == min(a, b), rungs.high == max(a, b), rungs.gap == step.abs() * unit

  claim rungs.holds((start + step * index) * unit)

  rung = (start + step * index) * unit
  if step > 0 {
    prove rung - a == (index - first) * rungs.gap and b - rung == (last - index) * rungs.gap
  } else {
    prove a - rung == (index - first) * rungs.gap and rung - b == (last - index) * rungs.gap
  }
}

proof fn rungs_below(
  rungs: Rungs,
  start: Int,
  step: Int,
  unit: Int,
  size: Int,
  index: Int,
  rank: Int,
  below: Int,
) {
  spec a = start * unit
  spec b = (start + step * (size - 1)) * unit
  spec height = if step > 0 { index } else { size - 1 - index }

  require unit > 0, 0 <= index < size
  require rungs.low == min(a, b), rungs.high == max(a, b), rungs.gap == step.abs() * unit
  require below
    == if rank <= rungs.low {
      0
    } else if rank > rungs.high {
      size
    } else {
      (rank - 1 - rungs.low) / rungs.gap + 1
    }

  claim ((start + step * index) * unit < rank) == (height < below)

  prove (start + step * index) * unit == rungs.low + height * rungs.gap
}
