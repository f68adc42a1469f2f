// What comes after the sign of an `=` or `!=` test, such as `auto,0.5..2,10..100 by 10`.

import ./interval { Interval }
import ./rungs { Rungs }
import ./value { Value, looks_like_version }
import ./values { Item, Values }

// A range with no step is an interval here. The other items make a list, if there are any.
pub data Pattern { listed: Values?, intervals: List<Interval> }

pub fn Pattern.matches(self, value: Value) -> Bool {
  (@listed is some(values) and values.has_match(value))
    or (value is :number(number) and @intervals.any(interval => interval.has(number)))
}

// Returns its items, or none if it has a range of either kind.
pub fn Pattern.only_singles(self) -> List<Item>? {
  if not @intervals.is_empty() { return none }
  items = (try @listed).items()
  if items.all(item => item is :single(_)) { items } else { none }
}

// Returns whether it matches the numbers of a range that has these ranks, if that's sure to be the
// same for them all.
pub fn Pattern.verdict(self, ranks: Rungs) -> Bool? {
  claim every value: Value {
    if result is some(answer) and value is :number(number) and ranks.covers(number) {
      @matches(value) == answer
    }
  }

  if @intervals.any(each => each.low.rank < ranks.low and ranks.high < each.high.rank) {
    return true
  }

  if @listed is some(values) {
    if values.matches_all(ranks) { return true }
    if values.may_match(ranks) { return none }
  }

  is_apart = @intervals.all(each => each.high.rank < ranks.low or ranks.high < each.low.rank)
  if is_apart { false } else { none }
}

// Returns the ranks of its numbers and of its intervals' ends, or none if it has a range with a
// step.
pub fn Pattern.thresholds(self) -> List<i128>? {
  claim every a: Value {
    every b: Value {
      if result is some(ranks) and not separates(ranks, a, b) { @matches(a) == @matches(b) }
    }
  }

  singles = if @listed is some(values) { try values.ranks() } else { List<i128>() }
  singles + @intervals.map(each => each.low.rank) + @intervals.map(each => each.high.rank)
}

// Returns the pattern without the items that are sure to match no number with one of these ranks.
pub fn Pattern.within(self, ranks: Rungs) -> Pattern {
  items = (@listed?.items() else []).filter(item => match item {
    :single(value) => value is :number(number) and ranks.has(number.rank)
    :range(_) => true
  })

  intervals = @intervals.filter(each => ranks.has_between(each.low.rank, each.high.rank))
  Pattern { listed: Values.of(items), intervals }
}

// It's false only of two numbers that could be a range's, with no threshold from one to the other.
pub spec fn separates(thresholds: [i128], a: Value, b: Value) -> Bool {
  :number(x) = a else return true
  :number(y) = b else return true
  looks_like_version(x.spelling)
    or looks_like_version(y.spelling)
    or any rank in thresholds { min(x.rank, y.rank) <= rank <= max(x.rank, y.rank) }
}
