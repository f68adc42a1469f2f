import ./value { Number }

// Every number between two ends, both included.
pub data Interval { low: Number, high: Number }

pub fn Interval.has(self, number: Number) -> Bool {
  @low.compare(number) <= 0 and number.compare(@high) <= 0
}
