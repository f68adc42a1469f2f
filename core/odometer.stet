// Goes through every series of choices that a piece of code can make, with the last choice changing
// fastest. The code is run once for each series. Which choices it makes may depend on the earlier
// ones, so nothing is spent on the choices that it never reaches.

import ./count { Count }

pub data Choice { index: Int, count: Count } where 0 <= index < count

// All the choices of a run. In a claim, this covers lists of any length.
pub spec data Route { choices: List<Choice> }

// The runs that start with these choices, or that take one of the `extra` next options at the last.
pub data Block { choices: [Choice], extra: Int }

// Returns the first and the last option that its runs take at a choice, or none if they're free.
pub fn Block.options(self, at: Size) -> (Int, Int)? {
  index = (try @choices.get(at)).index
  (index, if at == @choices.size - 1 { index + @extra } else { index })
}

// The block has runs that make these choices, once they've made `made` others.
pub spec fn Block.admits(self, made: Int, route: [Choice]) -> Bool {
  every at in max(made, 0)..min(made + route.size, @choices.size) {
    leeway = if at == @choices.size - 1 { @extra } else { 0 }
    @choices[at].index <= route[at - made].index <= @choices[at].index + leeway
  }
}

// `made` is how many choices the current run has made so far.
pub type Odometer { pub readonly choices: List<Choice> = [], pub readonly made: Size = 0 }
  claim @made <= @choices.size

pub fn Odometer.new() -> Odometer {
  claim result.made == 0
  claim every route: Route { not result.has_passed(route) }

  Odometer {}
}

// Returns which of `count` options this run takes. Given the same earlier answers, every run has to
// ask with the same count.
pub fn Odometer.choose(edit self, count: Count) -> Int {
  require @made == @choices.size or @choices[@made].count == count

  claim 0 <= result < count
  claim @taken() == (old self).taken() + [Choice { index: result, count }]
  claim every route: Route { @has_passed(route) == (old self).has_passed(route) }

  if @made == @choices.size { @choices.push(Choice { index: 0, count }) }
  @made += 1
  @choices[@made - 1].index
}

// Goes to the end of a block that the current run is in, so that the next run is the one after it.
pub fn Odometer.pass(edit self, block: Block) {
  require @made == @choices.size
  proved require block.choices.is_prefix_of(@choices) and block.extra >= 0

  // It makes no difference to a run that's outside the block.
  claim every route: Route {
    if forks(route.choices, (old self).taken()) and not block.admits(0, route.choices) {
      forks(route.choices, @taken()) and @has_passed(route) == (old self).has_passed(route)
    }
  }

  @made = block.choices.size
  @choices.truncate(@made)
  if @made > 0 { @choices[@made - 1].index += block.extra }
}

// Moves on to the next run. Returns false if there are no more.
pub fn Odometer.advance(edit self) -> Bool {
  require @made == @choices.size

  // It passes the run that's just ended, and no other.
  claim if result {
    @made == 0 and @has_passed(Route { choices: (old self).taken() })
  }

  claim every route: Route {
    if forks(route.choices, (old self).taken()) {
      (old self).has_passed(route) == (not result or @has_passed(route))
        and ((old self).has_passed(route) or precedes((old self).taken(), route.choices))
    }
  }

  last = @next_to_turn() else return false
  @made = 0
  @choices.truncate(last + 1)
  @choices[last].index += 1
  true
}

// Returns the position of the last choice that has an option left.
pub fn Odometer.next_to_turn(self) -> Size? {
  @choices.find_last_where(choice => choice.index < choice.count - 1)
}

// The choices that the current run has made so far.
pub spec fn Odometer.taken(self) -> [Choice] { @choices[..@made] }

// Whether the run with this route is over.
pub spec fn Odometer.has_passed(self, route: Route) -> Bool { precedes(route.choices, @choices) }

// Where the routes first differ, the first takes the earlier option.
pub spec fn precedes(first: [Choice], second: [Choice]) -> Bool {
  any at in 0..min(first.size, second.size) {
    agree_before(first, second, at) and first[at].index < second[at].index
  }
}

// The routes come to the same choice, and take different options.
pub spec fn forks(a: [Choice], b: [Choice]) -> Bool {
  any at in 0..min(a.size, b.size) {
    agree_before(a, b, at) and a[at].count == b[at].count and a[at].index != b[at].index
  }
}

spec fn agree_before(a: [Choice], b: [Choice], end: Int) -> Bool {
  end <= a.size and end <= b.size and every i in 0..end { a[i] == b[i] }
}

pub proof fn stay_forked(a: [Choice], b: [Choice], longer_a: [Choice], longer_b: [Choice]) {
  claim if forks(a, b) and a.is_prefix_of(longer_a) and b.is_prefix_of(longer_b) {
    forks(longer_a, longer_b)
  }
}

pub proof fn options_fork(start: [Choice], a: Choice, b: Choice) {
  claim if a.count == b.count and a.index != b.index { forks(start + [a], start + [b]) }
}
