// What comes after the sign of an `=` or `!=` test, such as `auto,0.5..2,10..100 by 10`.

import ./range { Interval, Rungs }
import ./value { Value }
import ./values { Values }

// A range with no step is an interval here. The other items make a list, if there are any.
pub data Pattern { listed: Values?, intervals: List<Interval> }

pub fn Pattern.matches(self, value: Value) -> Bool {
  (@listed is some(values) and values.has_match(value))
    or (value is :number(number) and @intervals.any(interval => interval.has(number)))
}

// Whether one of its ranges is sure to match every number that has one of these ranks.
pub fn Pattern.matches_all(self, ranks: Rungs) -> Bool {
  (@listed is some(values) and values.matches_all(ranks))
    or @intervals.any(each => each.low.rank < ranks.low and ranks.high < each.high.rank)
}

// Whether it's sure to match no number that has one of these ranks.
pub fn Pattern.matches_none(self, ranks: Rungs) -> Bool {
  not (@listed is some(values) and values.may_match(ranks))
    and @intervals.all(each => each.high.rank < ranks.low or ranks.high < each.low.rank)
}
