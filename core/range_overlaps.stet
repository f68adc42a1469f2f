// Finding out whether two ranges have an amount in common, without spelling either out.

part of range

pub fn Range.overlaps(self, other: Range) -> Bool {
  places = max(@places, other.places)
  (own, others) = (@in_units(places), other.in_units(places))
  if @places < other.places { own.meets(others) } else { others.meets(own) }
}

// A range's amounts in rising order, counted in units of some decimal place. These are much smaller
// than its ranks, and so quicker to divide.
data Units { low: i128, high: i128, gap: i128 }
  where gap > 0 and -(1 << 125) < low <= high < 1 << 125

fn Range.in_units(self, places: decimal.Places) -> Units {
  scale = i128(10.pow(places - @places))
  (first, last) = (i128(@first), i128(@first) + i128(@step) * (@size - 1))
  Units {
    low: min(first, last) * scale,
    high: max(first, last) * scale,
    gap: i128(@step).abs() * scale,
  }
}

// `fine` has to be in its range's own units. Its gap then has 64 bits, so no product overflows.
fn Units.meets(self, fine: Units) -> Bool {
  start = if @low >= fine.low { @low } else { fine.low + (@low - fine.low).floor_mod(@gap) }
  end = min(@high, fine.high)
  start <= end
    and steps_to_reach((fine.low - start).floor_mod(fine.gap), @gap, fine.gap) is some(steps)
    and steps <= (end - start) / @gap
}

// Returns the fewest steps that lead from 0 to the goal around a circle, or none if they never land
// on it. This is the extended Euclidean algorithm, in which `a_steps` steps lead to `a`.
fn steps_to_reach(goal: i128, step: i128, circle: i128) -> i128? {
  var a = circle, b = step % circle, a_steps = i128(0), b_steps = i128(1)
  while b > 0 {
    decreases b

    (a, b, a_steps, b_steps) = (b, a % b, b_steps, a_steps - a / b * b_steps)
  }

  if goal % a == 0 { (goal / a * a_steps).floor_mod(circle / a) } else { none }
}
