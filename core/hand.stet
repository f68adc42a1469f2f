// The case numbers that are dealt to one worker. They end with the last that fits in an Int.

import ./range { Count }

pub type Hand { workers: Count, upcoming: Count? }

// Leaves out the numbers below `start`.
pub fn Hand.new(worker: Count, workers: Count, start: Count) -> Hand {
  require worker <= workers

  Hand { workers, upcoming: later(start, (worker - start).floor_mod(workers)) }
}

// Takes the lowest number that's left.
pub fn Hand.next(edit self) -> Count? {
  number = try @upcoming
  @upcoming = later(number, @workers)
  number
}

fn later(number: Count, distance: Int) -> Count? { Count.of(try number.checked_add(distance)) }
