// A place among a plan's cases. It makes one try at a time, which finds a case unless it comes to
// one that's excluded or repeated. After many such misses, it searches for a way past the rest of
// them.

import ./count { Count }
import ./odometer { Odometer, Route, forks, precedes }
import ./plan { Plan, progress, whole_walk }
import ./setting { Setting, are_distinct, are_same }

// The odometer is none once every combination has been tried.
pub type Cursor { odometer: Odometer?, skipper: Skipper }
  claim if @odometer is some(odometer) { odometer.made == 0 }

// A search for a block to pass costs several tries, so there's one only after this many misses.
pub const usual_patience = 200

pub fn Cursor.new(patience: Count = usual_patience) -> Cursor {
  claim every plan: Plan {
    every case: [Setting] { result.has_ahead(plan, case) == plan.describes(case) }
  }

  Cursor { odometer: Odometer.new(), skipper: Skipper.new(patience) }
}

pub fn Cursor.is_done(self) -> Bool {
  claim every plan: Plan {
    every case: [Setting] { not (result and @has_ahead(plan, case)) }
  }

  @odometer is none
}

// Tries the next combination, and returns its settings if they make a case.
pub fn Cursor.step(edit self, plan: Plan) -> List<Setting>? {
  claim if result is some(case) { are_distinct(case) and (old self).has_ahead(plan, case) }

  // It passes just the case that it returns, which is the earliest.
  claim every other: [Setting] {
    @has_ahead(plan, other)
      == ((old self).has_ahead(plan, other)
        and not (result is some(case) and are_same(case, other)))
  }

  claim every other: [Setting] {
    if result is some(case) and @has_ahead(plan, other) {
      precedes(plan.route(case), plan.route(other))
    }
  }

  edit odometer = try @odometer
  var settings = List<Setting>()
  spec start = progress(odometer, settings)
  is_case = plan.walk(edit odometer, edit settings)
  spec walked = odometer
  if is_case { @skipper.note_case() } else { @skipper.note_miss(plan, edit odometer) }

  if not odometer.advance() { @odometer = none }

  prove every other: [Setting] {
    @has_ahead(plan, other)
        == ((old self).has_ahead(plan, other) and not (is_case and are_same(settings, other)))
      and if is_case and @has_ahead(plan, other) { precedes(walked.taken(), plan.route(other)) }
  } by {
    if plan.describes(other) {
      whole_walk(plan, other, start, progress(walked, settings), is_case)
    }
  }

  if is_case { settings } else { none }
}

// How many misses pay for one unit of a search's effort.
const misses_per_effort = 4

// Decides when to search for a block to pass. `misses` counts those since the last case, and `debt`
// is how many more there have to be to pay for the last search. So searching adds little to the
// cost of the tries, even if it finds nothing.
pub type Skipper { patience: Count, misses: Int = 0, debt: Int = 0 }

pub fn Skipper.new(patience: Count) -> Skipper { Skipper { patience } }

pub fn Skipper.note_case(edit self) { self = Skipper.new(@patience) }

pub fn Skipper.note_miss(edit self, plan: Plan, edit odometer: Odometer) {
  // It passes no case.
  claim every case: [Setting] {
    route = Route { choices: plan.route(case) }
    if plan.allows(case) and forks(route.choices, (old odometer).taken()) {
      forks(route.choices, odometer.taken())
        and odometer.has_passed(route) == (old odometer).has_passed(route)
    }
  }

  @misses += 1
  @debt -= 1
  if @debt > 0 or @misses % @patience != 0 { return }

  // The longer the wait has been, the harder it searches.
  allowance = @misses.ceil_div(misses_per_effort)
  var effort = allowance
  choices = copy odometer.choices
  block = plan.empty_block(choices, edit effort)
  @debt = max((allowance - effort) * misses_per_effort - (block?.extra else 0), 0)
  if block is some(empty) { odometer.pass(empty) }
}

// Whether the plan has this case, and the cursor has yet to come to it.
pub spec fn Cursor.has_ahead(self, plan: Plan, case: [Setting]) -> Bool {
  plan.describes(case)
    and @odometer is some(odometer)
    and not odometer.has_passed(Route { choices: plan.route(case) })
}
