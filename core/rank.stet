// A rank is an integer that stands in for a number's amount, so that a question about a stretch of
// a range can be answered by arithmetic on its ends.
//
// It's twice the amount, in units of the 18th decimal place. So it's even for any number that a
// range can have. An amount that's finer or larger gets the odd rank between or beyond those.

import decimal

const finest_place = 18

// An Int has 19 digits, so a range's numbers have no more than this many in the finest units.
const max_unit_digits = 37
const beyond_all: i128 = 20_000_000_000_000_000_000_000_000_000_000_000_001

// Returns the rank of a count of units, each of which has this many decimal places.
pub fn rank_of_units(count: i128, places: decimal.Places) -> i128 {
  require -(1 << 63) <= count <= 1 << 63

  claim never panics
  claim result == count * unit_rank(places) and result.abs() < beyond_all

  count * (2 * 10.pow(finest_place - places))
}

// Returns none if the spelling isn't a number's.
pub fn rank_of_spelling(spelling: Str) -> i128? {
  claim never panics
  claim terminates
  claim every places in 0..=finest_place {
    if decimal.read(spelling, places) is some(count) {
      result is some(rank) and rank == count * unit_rank(places)
    }
  }

  // A number that could have come from a range is ranked in the same way as the range's own.
  for places in 0..finest_place + 1 {
    count = decimal.read(spelling, places) else continue
    prove every more in places..=finest_place {
      if decimal.read(spelling, more) is some(finer) {
        finer * unit_rank(more) == count * unit_rank(places)
      }
    } by {
      more_places_scale(spelling, places, more)
      pow10_of_sum(more - places, finest_place - more)
    }

    return rank_of_units(count, places)
  }

  written = try decimal.split(spelling)
  if written.is_negative { -unsigned_rank(written) } else { unsigned_rank(written) }
}

fn unsigned_rank(written: decimal.Written) -> i128 {
  claim never panics
  claim 0 <= result <= beyond_all

  (digits, power) = written.significant()
  unit_digits = digits.size + power + finest_place
  if unit_digits > max_unit_digits { return beyond_all }

  var units = i128(0)
  for at in 0..unit_digits {
    invariant 0 <= units < pow10(at)

    proof pow10_grows(at + 1, max_unit_digits)
    units = units * 10 + (digits.get(at)?.to_digit(10) else 0)
  }

  2 * units + if power < -finest_place { 1 } else { 0 }
}

// The rank of one unit that has this many decimal places.
pub spec fn unit_rank(places: Int) -> Int { 2 * pow10(finest_place - places) }

proof fn more_places_scale(spelling: Str, fewer: Int, more: Int) {
  require 0 <= fewer <= more <= finest_place

  claim if decimal.read(spelling, fewer) is some(count)
      and decimal.read(spelling, more) is some(finer) {
    finer == count * pow10(more - fewer)
  }
}
