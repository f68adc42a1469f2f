// A plan that's laid out for counting. It has the same cases in the same order, but a run makes
// just one choice for each bundle, and none of its settings.

import ./bundle { Bundle }
import ./odometer { Choice, Odometer }
import ./plan { Listing, Plan, are_apart }
import ./setting { Setting, are_distinct }

// A factor is tied if it has to be walked to know what it gives, or what comes after it. If it's
// a list or a pair, it may have the bounds of stretches in which every row has the same outcome.
type Stage = free(Bundle) | tied(Plan, List<Int>?)

// `plan` makes the same choices as the stages, so it can be searched for blocks that have no case.
pub type Outline { stages: List<Stage>, pub readonly plan: Plan }
  claim every j, later in @stages {
    every i in 0..j {
      if @stages[i] is :tied(a, _) and later is :tied(b, _) { are_apart(a.names, b.names) }
    }
  }

pub fn Outline.new(whole: Plan) -> Outline {
  factors = whole.factors()

  // The settings that one factor gives and another tests.
  var links = Set<Text>()
  for factor in factors { links.add_all(factor.tested.difference(factor.names)) }

  var stages = List<Stage>(), listings = List<Listing>()
  for factor in take factors {
    is_linked = factor.names.union(factor.tested).any(name => links.has(name))
    if not is_linked and Listing.of(factor) is some(listing) {
      if listing.size == 0 { return Outline.of([:tied(Plan.without_cases(), none)]) }
      listings.push(listing)
      continue
    }

    if not listings.is_empty() { stages.push(:free(Bundle.new(replace(edit listings, [])))) }
    bounds = factor.without_exclusions().stretch_bounds(tester: whole)
    stages.push(:tied(factor, bounds))
  }

  if not listings.is_empty() { stages.push(:free(Bundle.new(listings))) }
  Outline.of(stages)
}

fn Outline.of(take stages: List<Stage>) -> Outline {
  // No setting's name starts with a digit.
  factors = List.filled_by(stages.size, at => match stages[at] {
    :free(bundle) => bundle.stand_in("{at}")
    :tied(factor, _) => factor
  })

  Outline { stages, plan: Plan.of_factors(factors) }
}

// Whether it has more cases than an Int can count, if it has any.
pub fn Outline.is_cut_short(self) -> Bool {
  @stages.any(stage => stage is :free(bundle) and bundle.is_cut_short)
}

// What a run has made: its tied factors' settings, and a mark for each stage that it reached.
pub type Run { settings: List<Setting> = [], marks: List<Mark> = [] }

// How many choices and settings a run had made before a stage.
data Mark { choices: Size, settings: Size }

pub fn Run.new() -> Run { Run {} }

// Makes the run that the odometer stands at, and returns whether it's a case.
pub fn Outline.walk(self, edit odometer: Odometer, edit run: Run) -> Bool {
  run.settings.clear()
  run.marks.clear()
  for at, stage in @stages {
    invariant every later in @stages[at..] {
      if later is :tied(factor, _) { factor.can_extend(run.settings) }
    }

    run.marks.push(Mark { choices: odometer.made, settings: run.settings.size })
    match stage {
      :free(bundle) => _ = odometer.choose(bundle.size)
      :tied(factor, _) => if not factor.walk(edit odometer, edit run.settings) { return false }
    }
  }

  true
}

// Returns all the settings of a run that's a case.
pub fn Outline.settings(self, run: Run, choices: [Choice]) -> List<Setting> {
  var settings = List<Setting>()
  for at, mark in run.marks {
    end = run.marks.get(at + 1)?.settings else run.settings.size
    match @stages[at] {
      :free(bundle) => bundle.add_settings(choices[mark.choices].index, edit settings)
      :tied(_, _) => settings.extend(run.settings[mark.settings..end])
    }
  }

  settings
}

// Returns the choices that lead to one of the cases, or none if it's been cut off.
pub fn Outline.find_route(self, case: [Setting]) -> List<Choice>? {
  var route = List<Choice>()
  for stage in @stages {
    match stage {
      :free(bundle) => route.push(Choice { index: try bundle.index(case), count: bundle.size })
      :tied(factor, _) => route.append(factor.find_route(case))
    }
  }

  route
}

// Returns how many of the next options are sure to lead to as many cases as the one that the run
// took, at the last of these choices.
pub fn Outline.options_alike(self, run: Run, choices: [Choice]) -> Int {
  depth = choices.size - 1
  choice = choices[depth]
  match @stages[run.marks.partition_point(mark => mark.choices <= depth) - 1] {
    :free(_) => choice.count - 1 - choice.index
    :tied(_, some(bounds)) =>
      bounds[bounds.partition_point(row => row <= choice.index)] - 1 - choice.index
    :tied(_, none) => 0
  }
}
