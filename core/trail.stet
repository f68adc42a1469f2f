// The choices of a search that starts again after each dead end. It goes back to the latest choice
// that's to blame, so the combinations of those that made no difference are never tried.

// `blamed` has the depths of the earlier choices that had a part in ruling out this one's options.
type Turn { option: Int = 0, blamed: Set<Int> = Set() }

pub type Trail { turns: List<Turn> = [], pub readonly made: Size = 0, blamed: Set<Int> = Set() }

pub fn Trail.new() -> Trail { Trail {} }

// Makes the next choice, or returns none if it has no option left. `first_from` gives the first
// option that's worth trying, from some option on.
pub fn Trail.choose(edit self, first_from: fn(Int) -> Int?) -> Int? {
  if @made == @turns.size { @turns.push(Turn {}) }

  edit turn = @turns[@made]
  option = first_from(turn.option) else {
    @blamed.add_all(turn.blamed)
    return none
  }

  turn.option = option
  @made += 1
  option
}

// Returns the option that this run took at an earlier choice.
pub fn Trail.option_at(self, depth: Size) -> Int { @turns[depth].option }

// Notes that another option at this depth might have avoided the dead end.
pub fn Trail.blame(edit self, depth: Int) { @blamed.add(depth) }

// Gets ready to start again. Returns false if no choice is to blame, so that nothing would help.
pub fn Trail.back_up(edit self) -> Bool {
  depth = @blamed.keys().max() else return false
  @turns.truncate(depth + 1)
  @turns[depth].option += 1
  @turns[depth].blamed.add_all(@blamed.filter(earlier => earlier < depth))
  @blamed.clear()
  @made = 0
  true
}
