// Goes through every series of choices that a piece of code can make, with the last choice changing
// fastest. The code is run once for each series. Which choices it makes may depend on the earlier
// ones, so nothing is spent on the choices that it never reaches.

import ./range { Count }

type Choice { index: Int, count: Count }

// `made` is how many choices the current run has made so far.
pub type Odometer { choices: List<Choice> = [], made: Size = 0 }

pub fn Odometer.new() -> Odometer { Odometer {} }

// Returns which of `count` options this run takes. Given the same earlier answers, every run has to
// ask with the same count.
pub fn Odometer.choose(edit self, count: Count) -> Int {
  if @made == @choices.size { @choices.push(Choice { index: 0, count }) }
  @made += 1
  @choices[@made - 1].index
}

// Moves on to the next run. Returns false if there are no more.
pub fn Odometer.advance(edit self) -> Bool {
  last = @choices.find_last_where(choice => choice.index < choice.count - 1) else return false
  @choices.truncate(last + 1)
  @choices[last].index += 1
  @made = 0
  true
}
