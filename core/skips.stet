// Finding a block of runs that has no case in it, so that the odometer can pass it at once. The
// plan's conditions are tested on what all the runs of a block have in common.

part of plan

// Returns a block that has no case, and that the run with these choices is in. It's as large as a
// quick search can find. `effort` limits the search of the lists that come after the block's
// choices.
pub fn Plan.empty_block(self, choices: [Choice], edit effort: Int) -> Block? {
  from choices

  claim if result is some(block) {
    @has_none_in(block) and block.choices.is_prefix_of(choices) and block.extra >= 0
  }

  if not @rules_out(Block { choices, extra: 0 }, edit effort) { return none }

  // The fewer choices a block keeps, the more runs it has.
  var fewest = 0, depth = choices.size
  while fewest < depth {
    middle = (fewest + depth) / 2
    if @rules_out(Block { choices: choices[..middle], extra: 0 }, edit effort) {
      depth = middle
    } else {
      fewest = middle + 1
    }
  }

  @widened(Block { choices: choices[..depth], extra: 0 }, edit effort)
}

// Adds options to an empty block's last choice, by strides that double until one is too long, and
// then halve.
fn Plan.widened(self, block: Block, edit effort: Int) -> Block {
  from block

  proved require @has_none_in(block) and block.extra == 0
  claim @has_none_in(result) and result.choices == block.choices and result.extra >= 0

  last = block.choices.last() else return block
  var extra = 0, stride = 1, is_growing = true
  while stride > 0 {
    decreases (last.count - extra, stride)

    if stride < last.count - last.index - extra
        and @rules_out(Block { ..block, extra: extra + stride }, edit effort) {
      extra += stride
    } else {
      is_growing = false
    }

    stride = if is_growing { extra + 1 } else { stride / 2 }
  }

  Block { ..block, extra }
}

// Whether it's certain that no run in the block makes a case.
fn Plan.rules_out(self, block: Block, edit effort: Int) -> Bool {
  claim if result { @has_none_in(block) }

  var probe = Probe { facts: @common_facts() }
  not @may_reach(block, edit probe, edit effort)
}

// How many of a block's choices have been followed, and what they've shown.
type Probe { made: Size = 0, facts: List<Fact> }

// Follows the block's choices through the plan, as `walk` follows those of one run. Returns false
// only if none of its runs can get through.
fn Plan.may_reach(self, block: Block, edit probe: Probe, edit effort: Int) -> Bool {
  spec before = old probe

  claim every case: [Setting] {
    if @allows(case) and before.leads_to(case, @route(case), block) {
      result and probe.is_after(before, case, @route(case), block)
    }
  }

  (first, last) = block.options(probe.made) else return @may_give(probe.facts, edit effort)
  match @shape {
    :nothing => true
    :axis(_, _) | :pair(_, _) => {
      probe.made += 1
      probe.facts += @row_facts(first, last)
      true
    }
    :cross(left, right) => left.may_reach(block, edit probe, edit effort)
      and right.may_reach(block, edit probe, edit effort)
    :chain(left, right) if first == last => {
      probe.made += 1
      @may_reach_by(if first == 0 { left } else { right }, block, edit probe, edit effort)
    }
    :except(inner, condition) =>
      inner.may_reach(block, edit probe, edit effort) and condition.verdict(probe.facts) != true
    :conditional(condition, then, otherwise) if condition.verdict(probe.facts) is some(holds) =>
      @may_reach_by(if holds { then } else { otherwise }, block, edit probe, edit effort)

    // The runs part ways here, so there's nothing more to follow.
    :chain(_, _) | :conditional(_, _, _) => {
      probe.made = block.choices.size
      @may_give(probe.facts, edit effort)
    }
  }
}

fn Plan.may_reach_by(
  self,
  branch: Plan,
  block: Block,
  edit probe: Probe,
  edit effort: Int,
) -> Bool {
  spec before = old probe

  claim every case: [Setting] {
    if branch.allows(case)
        and @has_only(branch, case)
        and before.leads_to(case, branch.route(case), block) {
      result and probe.is_after(before, case, branch.route(case), block)
    }
  }

  probe.facts += @missing_from(branch) + branch.common_facts()
  branch.may_reach(block, edit probe, edit effort)
}

// A case that takes this branch has none of the settings that only the other one gives.
fn Plan.missing_from(self, branch: Plan) -> List<Fact> {
  claim every case: [Setting] {
    if @has_only(branch, case) { fits(case, result) }
  }

  @names.filter_map(name => if branch.names.has(name) {
    none
  } else {
    Fact { name, known: :missing }
  })
}

// Returns what the plan's crossed lists show of all its cases, before any choice is made.
fn Plan.common_facts(self) -> List<Fact> {
  claim every case: [Setting] {
    if @allows(case) { fits(case, result) }
  }

  match @shape {
    :axis(_, _) | :pair(_, _) => @row_facts(0, @row_count() - 1)
    :cross(left, right) => left.common_facts() + right.common_facts()
    :except(inner, _) => inner.common_facts()
    :nothing | :chain(_, _) | :conditional(_, _, _) => []
  }
}

// Returns what the rows from `first` to `last` have in common.
fn Plan.row_facts(self, first: Int, last: Int) -> List<Fact> {
  require 0 <= first <= last < @row_count()

  claim every case: [Setting] {
    every row in first..=last {
      if @is_row(row, case) { fits(case, result) }
    }
  }

  match @shape {
    :nothing => []
    :axis(name, values) => [Fact { name, known: values.known_of(first, last) else return [] }]
    :cross(left, right) => {
      width = right.row_count()
      (low, high) = if first / width == last / width {
        (first % width, last % width)
      } else {
        (0, width - 1)
      }

      left.row_facts(first / width, last / width) + right.row_facts(low, high)
    }
    :pair(left, right) => left.row_facts(first, last) + right.row_facts(first, last)
    :chain(left, right) => {
      split = left.row_count()
      if last < split { return @missing_from(left) + left.row_facts(first, last) }
      if first < split { return [] }
      @missing_from(right) + right.row_facts(first - split, last - split)
    }
    :except(_, _) | :conditional(_, _, _) => no_rows()
  }
}

// None of the plan's cases is made by a run in the block.
pub spec fn Plan.has_none_in(self, block: Block) -> Bool {
  every case: [Setting] { not (@allows(case) and block.admits(0, @route(case))) }
}

// The case agrees with what's been found so far, and goes on by a route that stays in the block.
spec fn Probe.leads_to(self, case: [Setting], route: [Choice], block: Block) -> Bool {
  fits(case, @facts) and block.admits(@made, route)
}

// The case still agrees, and the probe has followed its route as far as the block goes.
spec fn Probe.is_after(
  self,
  before: Probe,
  case: [Setting],
  route: [Choice],
  block: Block,
) -> Bool {
  fits(case, @facts) and (@made == before.made + route.size or @made >= block.choices.size)
}
