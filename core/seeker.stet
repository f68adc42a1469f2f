// A place among a plan's cases that knows how many come before it. It makes the tries that a cursor
// would. But once it has counted the cases that one option leads to, it passes the options that are
// like it by multiplying. So it never has to look beyond the case that it's going to.

import ./cursor { Skipper, usual_patience }
import ./odometer { Block, Odometer }
import ./outline { Outline, Run }
import ./plan { Plan }
import ./range { Count }
import ./setting { Setting }

// What the latest try came to.
type State = unstarted | at_case | at_miss | done

pub type Seeker {
  outline: Frozen<Outline>,
  odometer: Odometer,
  skipper: Skipper,
  run: Run,
  state: State = :unstarted,
  pub readonly passed: Int = 0,   // The cases before the latest try, or all of them once it's done.
  passed_before: List<Int> = [],  // For each choice, the cases before its current option.
}

pub fn Seeker.new(plan: Plan, patience: Count = usual_patience) -> Seeker {
  Seeker {
    outline: Frozen.of(Outline.new(plan)),
    odometer: Odometer.new(),
    skipper: Skipper.new(patience),
    run: Run.new(),
  }
}

// Goes on to the case that has this many before it. Returns false if there's no such case.
pub fn Seeker.seek(edit self, position: Int) -> Bool {
  require position >= @passed

  while @state is not :done {
    if @state is :at_case {
      if @passed == position { return true }
      @passed += 1
    }

    if @state is :unstarted or @advance(position) { @try_run() } else { @state = :done }
  }

  false
}

// Returns how many cases there are in all, or none if an Int can't hold that.
pub fn Seeker.count(take self) -> Int? {
  is_too_many = @seek(if @outline.is_cut_short() { 0 } else { Int.max_value() })
  if is_too_many { none } else { @passed }
}

// Returns the settings of the case that's just been found.
pub fn Seeker.settings(self) -> List<Setting> {
  require @state is :at_case

  @outline.settings(@run, @odometer.choices)
}

fn Seeker.try_run(edit self) {
  is_case = @outline.walk(edit @odometer, edit @run)
  @passed_before.grow_to(@odometer.choices.size, @passed)
  if is_case {
    @state = :at_case
    @skipper.note_case()
  } else {
    @state = :at_miss
    @skipper.note_miss(@outline.plan, edit @odometer)
  }
}

// Moves to the next run that has to be tried on the way to this position. Returns false if there
// are no more.
fn Seeker.advance(edit self, position: Int) -> Bool {
  while @odometer.next_to_turn() is some(depth) and @pass_alike(depth, position) {}
  if not @odometer.advance() { return false }

  @passed_before.truncate(@odometer.choices.size - 1)
  @passed_before.push(@passed)
  true
}

// The choice at this depth has finished an option. This passes the next ones that are like it,
// unless they have the case at this position, and returns whether there were any.
fn Seeker.pass_alike(edit self, depth: Size, position: Int) -> Bool {
  var extra = @outline.options_alike(@run, @odometer.choices[..=depth])
  cases_each = @passed - @passed_before[depth]
  if cases_each > 0 { extra = min(extra, (position - @passed) / cases_each) }
  if extra <= 0 { return false }

  choices = copy @odometer.choices[..=depth]
  @odometer.pass(Block { choices, extra })
  @passed += extra * cases_each
  @passed_before[depth] += extra * cases_each
  true
}
