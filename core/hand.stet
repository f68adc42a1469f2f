// The case numbers that are dealt to one worker. They end with the last that fits in an Int.

import ./count { Count }

pub type Hand { workers: Count, upcoming: Count? }

// Leaves out the numbers below `start`.
pub fn Hand.new(worker: Count, workers: Count, start: Count) -> Hand {
  require worker <= workers

  claim every number in 1..=Int.max_value() {
    result.has(number) == (number >= start and dealt_to(number, workers) == worker)
  }

  Hand { workers, upcoming: later(start, (worker - start).floor_mod(workers)) }
}

// Takes the lowest number that's left.
pub fn Hand.next(edit self) -> Count? {
  claim if result is some(taken) { (old self).has(taken) }
  claim every number in 1..=Int.max_value() {
    if result is some(taken) {
      @has(number) == ((old self).has(number) and number != taken)
        and if @has(number) { number > taken }
    } else {
      not (old self).has(number) and not @has(number)
    }
  }

  number = try @upcoming
  @upcoming = later(number, @workers)
  number
}

fn later(number: Count, distance: Int) -> Count? { Count.of(try number.checked_add(distance)) }

// Whether the number has yet to be taken.
pub spec fn Hand.has(self, number: Int) -> Bool {
  @upcoming is some(lowest) and number >= lowest and (number - lowest) % @workers == 0
}

// The worker that gets a number, when they're dealt in turn.
pub spec fn dealt_to(number: Int, workers: Count) -> Int { (number - 1) % workers + 1 }
