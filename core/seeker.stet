// A place among a plan's cases that knows how many come before it. It makes the tries that a cursor
// would. But once it has counted the cases that one option leads to, it passes the options that are
// like it by multiplying. So it never has to look beyond the case that it's going to.

import ./count { Count }
import ./cursor { Skipper, usual_patience }
import ./odometer { Block, Choice, Odometer }
import ./outline { Outline, Run }
import ./plan { Plan }
import ./setting { Setting }

// What the latest try came to.
type State = unstarted | at_case | at_miss | done

pub type Seeker {
  outline: Frozen<Outline>,
  odometer: Odometer,
  skipper: Skipper,
  run: Run,
  state: State = :unstarted,
  pub readonly passed: Int = 0,   // The cases before the latest try, or all of them once it's done.
  passed_before: List<Int> = [],  // For each choice, the cases before its current option.
}

// A seeker stops at the case that has `position` others before it, or sooner at the one that has
// this route.
data Goal { position: Int, route: [Choice]? = none }

pub fn Seeker.new(plan: Plan, patience: Count = usual_patience) -> Seeker {
  Seeker {
    outline: Frozen.of(Outline.new(plan)),
    odometer: Odometer.new(),
    skipper: Skipper.new(patience),
    run: Run.new(),
  }
}

// Goes on to the case that has this many before it. Returns false if there's no such case.
pub fn Seeker.seek(edit self, position: Int) -> Bool { @go_to(Goal { position }) }

// Goes on to one of the plan's cases, which mustn't have been passed. Returns false if its number
// wouldn't fit in an Int.
pub fn Seeker.seek_case(edit self, case: [Setting]) -> Bool {
  route = @outline.find_route(case) else return false
  if not @go_to(Goal { position: Int.max_value() - 1, route }) { panic("the case was passed") }
  @odometer.choices == route
}

fn Seeker.go_to(edit self, goal: Goal) -> Bool {
  require goal.position >= @passed

  while @state is not :done {
    if @state is :at_case {
      if @passed == goal.position or (goal.route is some(route) and route == @odometer.choices) {
        return true
      }

      @passed += 1
    }

    if @state is :unstarted or @advance(goal) { @try_run() } else { @state = :done }
  }

  false
}

// Returns how many cases there are in all, or none if an Int can't hold that.
pub fn Seeker.count(take self) -> Int? {
  is_too_many = @seek(if @outline.is_cut_short() { 0 } else { Int.max_value() })
  if is_too_many { none } else { @passed }
}

// Returns the settings of the case that's just been found.
pub fn Seeker.settings(self) -> List<Setting> {
  require @state is :at_case

  @outline.settings(@run, @odometer.choices)
}

fn Seeker.try_run(edit self) {
  is_case = @outline.walk(edit @odometer, edit @run)
  @passed_before.grow_to(@odometer.choices.size, @passed)
  if is_case {
    @state = :at_case
    @skipper.note_case()
  } else {
    @state = :at_miss
    @skipper.note_miss(@outline.plan, edit @odometer)
  }
}

// Moves to the next run that has to be tried on the way to the goal. Returns false if there are no
// more.
fn Seeker.advance(edit self, goal: Goal) -> Bool {
  while @odometer.next_to_turn() is some(depth) and @pass_alike(depth, goal) {}
  if not @odometer.advance() { return false }

  @passed_before.truncate(@odometer.choices.size - 1)
  @passed_before.push(@passed)
  true
}

// The choice at this depth has finished an option. This passes the next ones that are like it,
// as far as the one that has the goal, and returns whether there were any.
fn Seeker.pass_alike(edit self, depth: Size, goal: Goal) -> Bool {
  var extra = @outline.options_alike(@run, @odometer.choices[..=depth])
  cases_each = @passed - @passed_before[depth]
  if cases_each > 0 { extra = min(extra, (goal.position - @passed) / cases_each) }
  if goal.route is some(route) and route.first_items(depth) == @odometer.choices[..depth] {
    extra = min(extra, route[depth].index - @odometer.choices[depth].index - 1)
  }

  if extra <= 0 { return false }

  choices = copy @odometer.choices[..=depth]
  @odometer.pass(Block { choices, extra })
  @passed += extra * cases_each
  @passed_before[depth] += extra * cases_each
  true
}
