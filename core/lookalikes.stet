// Finding a case from how its settings look in a folder label, where several cases may look alike.

part of plan

// One of a case's settings: its blurred value, and the names that it may have, in the plan's order.
pub data Clue { names: List<Text>, look: Value }

// Returns the plan with its values blurred and its conditions left out. Each list keeps its rows,
// and a range looks like itself, so the rows that have some look can be found at once.
pub fn Plan.blurred(self) -> Plan {
  claim every name in result.names { @names.has(name) }
  claim every name: Text { not result.tested.has(name) }

  match @shape {
    :nothing => self
    :axis(name, values) => {
      items = values.items().map(item => match item {
        :single(value) => Item.single(blur_value(value))
        :range(_) => item
      })

      prove @names.has(name)
      Plan.axis(name, Values.of(items) else panic("the list is as long as it was"))
    }
    :cross(left, right) => crossed(left.blurred(), right.blurred())
    :pair(left, right) => Plan.pair(left.blurred(), right.blurred()) catch _ {
      panic("the sides are as long as they were")
    }
    :chain(left, right) | :conditional(_, left, right) =>
      Plan.chain(left.blurred(), right.blurred())
    :except(inner, _) => inner.blurred()
  }
}

// Returns the first case that has one setting for each clue, in the order that their names were
// first written, and otherwise just the `known` ones, which are blurred too. If the clues leave a
// choice of names, the earlier names come first. `sure` has the real values of the known settings,
// and of the clues that can stand for just one.
pub fn Plan.first_like(
  self,
  blurred: Plan,
  clues: [Clue],
  known: [Setting],
  sure: [Setting],
) -> List<Setting>? {
  unsure = Set.of(clues.flat_map(clue => clue.names)).filter(name => lookup(sure, name) is none)
  var search = Search { clues, target: Target { sure, unsure }, trail: Trail.new() }
  loop {
    search.target.looks = copy known
    if search.choose_names(@names) and search.follow(self, blurred) { return take search.settings }
    if not search.trail.back_up() { return none }
    search.settings.clear()
    search.depths.clear()
  }
}

// A run first chooses a name for each clue, which gives its target the rest of its looks.
// Then it chooses branches and rows. `depths` says which choice gave each of the settings.
type Search {
  clues: [Clue],
  target: Target,
  trail: Trail,
  settings: List<Setting> = [],
  depths: List<Int> = [],
}

fn Search.choose_names(edit self, order: Set<Text>) -> Bool {
  var previous = -1
  for depth, clue in @clues {
    option = @trail.choose(start => {
      start + try clue.names[start..].find_where(name => place_in(order, name) > previous)
    }) else {
      if clue.names.any(name => place_in(order, name) <= previous) { @trail.blame(depth - 1) }
      return false
    }

    previous = place_in(order, clue.names[option])
    @target.looks.push(Setting { name: clue.names[option], value: clue.look })
  }

  true
}

fn place_in(order: Set<Text>, name: Text) -> Int {
  order.position(name) else panic("a clue has only the plan's names")
}

// Adds the plan's settings, as a walk would, and returns whether they can be part of the case.
fn Search.follow(edit self, plan: Plan, blurred: Plan) -> Bool {
  depth = @trail.made
  match (plan.shape, blurred.shape) {
    (:nothing, _) => true
    (:axis(_, _), :axis(_, _)) | (:pair(_, _), :pair(_, _)) => {
      row = @trail.choose(start => blurred.find_row(@target.looks, start))
        else return @blame(plan.names)
      @settings.append(plan.row(row))
      @depths.grow_to(@settings.size, depth)
      true
    }
    (:cross(left, right), :cross(blurred_left, blurred_right)) =>
      @follow(left, blurred_left) and @follow(right, blurred_right)
    (:chain(left, right), :chain(blurred_left, blurred_right)) => {
      side = @trail.choose(start => {
        if start == 0 and @target.may_take(plan, left, blurred_left) { return 0 }
        if start <= 1 and @target.may_take(plan, right, blurred_right) { 1 } else { none }
      }) else return @blame(plan.names)

      is_found = if side == 0 { @follow(left, blurred_left) } else { @follow(right, blurred_right) }
      if not is_found { @trail.blame(depth) }
      is_found
    }
    (:except(inner, condition), _) => {
      if not @follow(inner, blurred) { return false }
      if not condition.holds(@settings) { return true }
      broken = condition.alternatives().first_where(part => part.holds(@settings))
      @blame((broken else panic("one of the alternatives holds")).names())
    }
    (:conditional(condition, then, otherwise), :chain(blurred_then, blurred_otherwise)) => {
      is_found = if condition.holds(@settings) {
        @follow_branch(plan, then, blurred_then)
      } else {
        @follow_branch(plan, otherwise, blurred_otherwise)
      }

      is_found or @blame(condition.names())
    }
    else => panic("a blurred plan keeps its shape")
  }
}

fn Search.follow_branch(edit self, conditional: Plan, branch: Plan, blurred: Plan) -> Bool {
  if conditional.stays_within(branch, @target.looks) {
    @follow(branch, blurred)
  } else {
    @blame(conditional.names)
  }
}

// Blames a dead end on the choices that decided what these settings are. Always returns false.
fn Search.blame(edit self, names: Set<Text>) -> Bool {
  for depth, clue in @clues {
    if clue.names.any(name => names.has(name)) { @trail.blame(depth) }
  }

  for at, setting in @settings {
    if names.has(setting.name) { @trail.blame(@depths[at]) }
  }

  false
}

// The looks that the case has to have. Of its real settings, just those that have one of the
// `unsure` names depend on the search's choices.
type Target { sure: [Setting], unsure: Set<Text>, looks: List<Setting> = [] }

// Whether the case might take this branch. It tests what conditions it can, so that the parts of a
// long chain aren't each a dead end that costs a new run.
fn Target.may_take(self, plan: Plan, branch: Plan, blurred: Plan) -> Bool {
  @may_fit(branch, blurred) and plan.stays_within(branch, @looks)
}

fn Target.may_fit(self, plan: Plan, blurred: Plan) -> Bool {
  match (plan.shape, blurred.shape) {
    (:cross(left, right), :cross(blurred_left, blurred_right)) =>
      @may_fit(left, blurred_left) and @may_fit(right, blurred_right)
    (:chain(left, right), :chain(blurred_left, blurred_right)) =>
      @may_take(plan, left, blurred_left) or @may_take(plan, right, blurred_right)
    (:except(inner, condition), _) => @verdict(condition) != true and @may_fit(inner, blurred)
    (:conditional(condition, then, otherwise), :chain(blurred_then, blurred_otherwise)) => {
      verdict = @verdict(condition)
      (verdict != false and @may_take(plan, then, blurred_then))
        or (verdict != true and @may_take(plan, otherwise, blurred_otherwise))
    }
    else => blurred.gives(@looks)
  }
}

// Returns none if the answer may depend on the search's choices. So no choice is to blame for one.
fn Target.verdict(self, condition: Condition) -> Bool? {
  if condition.looks_at(@unsure) { none } else { condition.holds(@sure) }
}
