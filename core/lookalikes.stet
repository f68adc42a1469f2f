// Finding a case from its folder label, where several cases may look alike.

import ./condition { Condition }
import ./originals { Originals }
import ./plan { BlurredPlan, BlurredRows }
import ./setting { Setting }
import ./trail { Trail }
import ./value { Value }

// What one part of a label says about a setting.
pub data Clue {
  names: [Name],  // The names that it may have, earliest first.
  blurred: Value,
  originals: read Originals?,  // The setting's real values, if it can have just one name.
}

// A name, and its place in the order that the names were first written.
pub data Name { text: Text, place: Int }

// Returns the settings that a label with these clues stands for, the fixed ones included. Where
// they're in doubt, it takes the plan's first case that fits, with the earliest names. Where they
// aren't, it tests no condition, so the plan may not have that case.
pub fn find_settings(plan: BlurredPlan, clues: [Clue], fixed: [Setting]) -> List<Setting>? {
  var search = Search { clues, target: Target.new(clues, fixed), trail: Trail.new() }
  loop {
    if search.choose_names() {
      if search.target.unsure.is_empty() { return take search.target.sure }
      search.start_over(fixed)
      if search.follow(plan) { return take search.settings }
    }

    if not search.trail.back_up() { return none }
  }
}

// A run first chooses a name for each clue, and then branches and rows. `depths` says which choice
// gave each of the settings.
type Search {
  clues: [Clue],
  target: Target,
  trail: Trail,
  settings: List<Setting> = [],
  depths: List<Int> = [],
}

// A label has its names in the order they were first written, and so has none of them twice.
fn Search.choose_names(edit self) -> Bool {
  var previous = -1
  for depth, clue in @clues {
    option = @trail.choose(start => {
      start + try clue.names[start..].find_where(name => name.place > previous)
    }) else {
      if clue.names.any(name => name.place <= previous) { @trail.blame(depth - 1) }
      return false
    }

    previous = clue.names[option].place
  }

  true
}

// Gets ready to follow the plan, with the names that have just been chosen.
fn Search.start_over(edit self, fixed: [Setting]) {
  @target.blurred = copy fixed
  for depth, clue in @clues {
    name = clue.names[@trail.option_at(depth)].text
    @target.blurred.push(Setting { name, value: clue.blurred })
  }

  @settings.clear()
  @depths.clear()
}

// Adds the plan's settings, as a walk would, and returns whether they can be part of the case.
fn Search.follow(edit self, plan: BlurredPlan) -> Bool {
  match plan.shape {
    :nothing => true
    :rows(rows) => @choose_row(rows) or @blame(plan.names)
    :cross(left, right) => @follow(left) and @follow(right)
    :chain(left, right) => match @choose_side(plan, left, right) {
      some(0) => @follow_side(left)
      some(_) => @follow_side(right)
      none => @blame(plan.names)
    }
    :except(inner, exclusion) => @follow(inner) and @passes(exclusion)
    :conditional(condition, then, otherwise) => {
      is_found = if condition.holds(@settings) {
        @follow_branch(plan, then)
      } else {
        @follow_branch(plan, otherwise)
      }

      is_found or @blame(condition.names())
    }
  }
}

fn Search.choose_row(edit self, rows: BlurredRows) -> Bool {
  depth = @trail.made
  row = @trail.choose(start => rows.find(@target.blurred, start)) else return false
  @settings.append(rows.real_settings(row))
  @depths.grow_to(@settings.size, depth)
  true
}

fn Search.choose_side(
  edit self,
  chain: BlurredPlan,
  left: BlurredPlan,
  right: BlurredPlan,
) -> Int? {
  @trail.choose(start => {
    if start == 0 and @target.may_take(chain, left) { return 0 }
    if start <= 1 and @target.may_take(chain, right) { 1 } else { none }
  })
}

// Follows the side that's just been chosen. That choice shares the blame for any dead end in it.
fn Search.follow_side(edit self, side: BlurredPlan) -> Bool {
  depth = @trail.made - 1
  is_found = @follow(side)
  if not is_found { @trail.blame(depth) }
  is_found
}

fn Search.follow_branch(edit self, conditional: BlurredPlan, branch: BlurredPlan) -> Bool {
  if @target.stays_within(conditional, branch) {
    @follow(branch)
  } else {
    @blame(conditional.names)
  }
}

// If the settings so far are excluded, just the alternative that they break is blamed.
fn Search.passes(edit self, exclusion: Condition) -> Bool {
  if not exclusion.holds(@settings) { return true }
  broken = exclusion.alternatives().first_where(part => part.holds(@settings))
  @blame((broken else panic("one of the alternatives holds")).names())
}

// Blames a dead end on the choices that decided what these settings are. Always returns false.
fn Search.blame(edit self, names: Set<Text>) -> Bool {
  for depth, clue in @clues {
    if clue.names.any(name => names.has(name.text)) { @trail.blame(depth) }
  }

  for at, setting in @settings {
    if names.has(setting.name) { @trail.blame(@depths[at]) }
  }

  false
}

// What's known of the case that's wanted.
type Target {
  sure: List<Setting>,          // The real settings that it has, whatever the search chooses.
  unsure: Set<Text>,            // The names that its other settings may have.
  blurred: List<Setting> = [],  // All its settings as a BlurredPlan has them, in this run.
}

fn Target.new(clues: [Clue], fixed: [Setting]) -> Target {
  var sure = List<Setting>(), unsure = Set<Text>()
  for clue in clues {
    match clue.originals?.only(clue.blurred) {
      some(value) => sure.push(Setting { name: clue.names[0].text, value })
      none => for name in clue.names { unsure.add(name.text) }
    }
  }

  sure.extend(fixed)
  Target { sure, unsure }
}

// Whether the case might take this branch. It tests what conditions it can, so that the parts of a
// long chain aren't each a dead end that costs a new run.
fn Target.may_take(self, plan: BlurredPlan, branch: BlurredPlan) -> Bool {
  @may_fit(branch) and @stays_within(plan, branch)
}

fn Target.may_fit(self, plan: BlurredPlan) -> Bool {
  match plan.shape {
    :nothing => true
    :rows(rows) => rows.find(@blurred, 0) is not none
    :cross(left, right) => @may_fit(left) and @may_fit(right)
    :chain(left, right) => @may_take(plan, left) or @may_take(plan, right)
    :except(inner, exclusion) => @verdict(exclusion) != true and @may_fit(inner)
    :conditional(condition, then, otherwise) => {
      verdict = @verdict(condition)
      (verdict != false and @may_take(plan, then))
        or (verdict != true and @may_take(plan, otherwise))
    }
  }
}

// Whether the case has no setting that only the plan's other branch could give it.
fn Target.stays_within(self, plan: BlurredPlan, branch: BlurredPlan) -> Bool {
  @blurred.all(setting => branch.names.has(setting.name) or not plan.names.has(setting.name))
}

// Returns none if the answer may depend on the search's choices. So no choice is to blame for one.
fn Target.verdict(self, condition: Condition) -> Bool? {
  if condition.looks_at(@unsure) { none } else { condition.holds(@sure) }
}
