// What comes after the sign of an `=` or `!=` test, such as `auto,0.5..2,10..100 by 10`.

import ./range { Interval }
import ./value { Value }
import ./values { Values }

// A range with no step is an interval here. The other items make a list, if there are any.
pub data Pattern { listed: Values?, intervals: List<Interval> }

pub fn Pattern.matches(self, value: Value) -> Bool {
  (@listed is some(values) and values.has_match(value))
    or (value is :number(number) and @intervals.any(interval => interval.has(number)))
}
