// Finding a case from its folder label, where several cases may look alike.

import ./condition { Condition }
import ./plan { BlurredPlan, BlurredRows }
import ./setting { Setting, lookup }
import ./trail { Trail }
import ./value { Value }

// What one part of a label says about a setting: the names that it may have, in the order they were
// first written, and its blurred value.
pub data Clue { names: List<Text>, blurred: Value }

// Returns the first case that has the fixed settings, and one more for each clue, in the order that
// their names were first written. If the clues leave a choice of names, the earlier names come
// first. `sure` has the fixed settings, and those of the clues that can stand for just one.
pub fn find_settings(
  plan: BlurredPlan,
  clues: [Clue],
  fixed: [Setting],
  sure: [Setting],
) -> List<Setting>? {
  unsure = Set.of(clues.flat_map(clue => clue.names)).filter(name => lookup(sure, name) is none)
  var search = Search { clues, target: Target { sure, unsure }, trail: Trail.new() }
  loop {
    search.target.blurred = copy fixed
    if search.choose_names(plan.names) and search.follow(plan) { return take search.settings }
    if not search.trail.back_up() { return none }
    search.settings.clear()
    search.depths.clear()
  }
}

// A run first chooses a name for each clue, and then branches and rows. `depths` says which choice
// gave each of the settings.
type Search {
  clues: [Clue],
  target: Target,
  trail: Trail,
  settings: List<Setting> = [],
  depths: List<Int> = [],
}

fn Search.choose_names(edit self, order: Set<Text>) -> Bool {
  var previous = -1
  for depth, clue in @clues {
    option = @trail.choose(start => {
      start + try clue.names[start..].find_where(name => place_in(order, name) > previous)
    }) else {
      if clue.names.any(name => place_in(order, name) <= previous) { @trail.blame(depth - 1) }
      return false
    }

    previous = place_in(order, clue.names[option])
    @target.blurred.push(Setting { name: clue.names[option], value: clue.blurred })
  }

  true
}

fn place_in(order: Set<Text>, name: Text) -> Int {
  order.position(name) else panic("a clue has only the plan's names")
}

// Adds the plan's settings, as a walk would, and returns whether they can be part of the case.
fn Search.follow(edit self, plan: BlurredPlan) -> Bool {
  match plan.shape {
    :nothing => true
    :rows(rows) => @choose_row(rows) or @blame(plan.names)
    :cross(left, right) => @follow(left) and @follow(right)
    :chain(left, right) => @follow_chain(plan, left, right)
    :except(inner, exclusion) => @follow(inner) and @passes(exclusion)
    :conditional(condition, then, otherwise) => @follow_branch(
      plan,
      if condition.holds(@settings) { then } else { otherwise },
    ) or @blame(condition.names())
  }
}

fn Search.choose_row(edit self, rows: BlurredRows) -> Bool {
  depth = @trail.made
  row = @trail.choose(start => rows.find(@target.blurred, start)) else return false
  @settings.append(rows.real_settings(row))
  @depths.grow_to(@settings.size, depth)
  true
}

fn Search.follow_chain(
  edit self,
  chain: BlurredPlan,
  left: BlurredPlan,
  right: BlurredPlan,
) -> Bool {
  depth = @trail.made
  side = @trail.choose(start => {
    if start == 0 and @target.may_take(chain, left) { return 0 }
    if start <= 1 and @target.may_take(chain, right) { 1 } else { none }
  }) else return @blame(chain.names)

  is_found = @follow(if side == 0 { left } else { right })
  if not is_found { @trail.blame(depth) }
  is_found
}

fn Search.follow_branch(edit self, conditional: BlurredPlan, branch: BlurredPlan) -> Bool {
  if @target.stays_within(conditional, branch) {
    @follow(branch)
  } else {
    @blame(conditional.names)
  }
}

// If the settings so far are excluded, just the alternative that they break is blamed.
fn Search.passes(edit self, exclusion: Condition) -> Bool {
  if not exclusion.holds(@settings) { return true }
  broken = exclusion.alternatives().first_where(part => part.holds(@settings))
  @blame((broken else panic("one of the alternatives holds")).names())
}

// Blames a dead end on the choices that decided what these settings are. Always returns false.
fn Search.blame(edit self, names: Set<Text>) -> Bool {
  for depth, clue in @clues {
    if clue.names.any(name => names.has(name)) { @trail.blame(depth) }
  }

  for at, setting in @settings {
    if names.has(setting.name) { @trail.blame(@depths[at]) }
  }

  false
}

// What's known of the case that's wanted.
type Target {
  sure: [Setting],    // The real settings that it has, whatever the search chooses.
  unsure: Set<Text>,  // The names that its other settings may have.
  // All its settings, as a BlurredPlan has them, with this run's names.
  blurred: List<Setting> = [],
}

// Whether the case might take this branch. It tests what conditions it can, so that the parts of a
// long chain aren't each a dead end that costs a new run.
fn Target.may_take(self, plan: BlurredPlan, branch: BlurredPlan) -> Bool {
  @may_fit(branch) and @stays_within(plan, branch)
}

fn Target.may_fit(self, plan: BlurredPlan) -> Bool {
  match plan.shape {
    :nothing => true
    :rows(rows) => rows.find(@blurred, 0) is not none
    :cross(left, right) => @may_fit(left) and @may_fit(right)
    :chain(left, right) => @may_take(plan, left) or @may_take(plan, right)
    :except(inner, exclusion) => @verdict(exclusion) != true and @may_fit(inner)
    :conditional(condition, then, otherwise) => {
      verdict = @verdict(condition)
      (verdict != false and @may_take(plan, then))
        or (verdict != true and @may_take(plan, otherwise))
    }
  }
}

// Whether the case has no setting that only the plan's other branch could give it.
fn Target.stays_within(self, plan: BlurredPlan, branch: BlurredPlan) -> Bool {
  @blurred.all(setting => branch.names.has(setting.name) or not plan.names.has(setting.name))
}

// Returns none if the answer may depend on the search's choices. So no choice is to blame for one.
fn Target.verdict(self, condition: Condition) -> Bool? {
  if condition.looks_at(@unsure) { none } else { condition.holds(@sure) }
}
