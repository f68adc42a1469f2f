// A place among a plan's cases that knows how many come before it.

import ./cursor { Cursor }
import ./plan { Plan }
import ./setting { Setting }

// `passed` counts the cases before the current one, or all of them once there are no more.
pub type Seeker {
  plan: Frozen<Plan>,
  cursor: Cursor,
  current: List<Setting>? = none,
  pub readonly passed: Int = 0,
}

pub fn Seeker.new(take plan: Frozen<Plan>) -> Seeker { Seeker { plan, cursor: Cursor.new() } }

// Goes on to the case that has this many before it. Returns false if there's no such case.
pub fn Seeker.seek(edit self, position: Int) -> Bool {
  require position >= @passed

  loop {
    if @current is not none {
      if @passed == position { return true }
      @passed += 1
    }

    @current = @cursor.step(@plan)
    if @current is none and @cursor.is_done() { return false }
  }
}

// Returns how many cases there are in all, or none if an Int can't hold that.
pub fn Seeker.count(take self) -> Int? {
  if @seek(Int.max_value()) { none } else { @passed }
}

// Returns the settings of the case that's just been found.
pub fn Seeker.settings(self) -> List<Setting> { @current else panic("no case has been found") }
