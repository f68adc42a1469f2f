// The ranks of a range's numbers, or of a stretch of them. They're evenly spaced, like a ladder's.

import ./value { Number, looks_like_version }

pub data Rungs { low: i128, high: i128, gap: i128 }
  where gap > 0 and -(1 << 125) < low <= high < 1 << 125

pub fn Rungs.has(self, rung: i128) -> Bool {
  if rung < @low or rung > @high { return false }
  (rung - @low) % @gap == 0
}

// The number could be one of those of a range that has these ranks.
pub spec fn Rungs.covers(self, number: Number) -> Bool {
  @holds(number.rank) and not looks_like_version(number.spelling)
}

pub spec fn Rungs.holds(self, rung: Int) -> Bool {
  @low <= rung <= @high and (rung - @low) % @gap == 0
}

// Whether there's a rung from `low` to `high`, both included.
pub fn Rungs.has_between(self, low: i128, high: i128) -> Bool {
  claim every rung: i128 {
    if @holds(rung) and low <= rung <= high { result }
  }

  first = if @low >= low { @low } else { low + (@low - low).floor_mod(@gap) }
  first <= min(@high, high)
}

// Whether every one of the other's rungs is among these, going by its ends and its gap.
pub fn Rungs.includes(self, other: Rungs) -> Bool {
  claim every rung: i128 {
    if result and other.holds(rung) { @holds(rung) }
  }

  @has(other.low) and other.high <= @high and other.gap % @gap == 0
}
