// Labels such as "size=2 mode=a". Any two cases differ in a setting that varies, and no two values
// have the same notation, so their labels differ too.

import ./cursor { Cursor }
import ./plan { Plan }
import ./setting { Setting, lookup }

// This can't be mistaken for any other label, since it has no equals sign.
const bare_label = "default"

// The names are in the order they were first written, which is their order in every label.
pub type Labeler { varying: Set<Text> }

pub fn Labeler.new(plan: Plan, look_ahead: Size) -> Labeler {
  Labeler { varying: plan.names.difference(fixed_names(plan, look_ahead)) }
}

// Returns the settings that have the same value in every case. Conditions can add to those that the
// lists fix, and only the cases themselves show that. So this gives up on them after `look_ahead`
// combinations, which may leave a label longer than it has to be, but never ambiguous.
fn fixed_names(plan: Plan, look_ahead: Size) -> Set<Text> {
  fixed_by_lists = Set.of(plan.fixed_settings().keys())
  if not plan.has_conditions() { return fixed_by_lists }

  pared = plan.without_free_lists()
  var cursor = Cursor.new(), common: List<Setting>? = none
  for _ in 0..look_ahead {
    if cursor.step(pared) is some(case) {
      shared = (common else case).filter(setting => lookup(case, setting.name) == setting.value)
      if shared.size == fixed_by_lists.size { break }
      common = shared
    }

    if cursor.is_done() { return Set.of((common else []).map(setting => setting.name)) }
  }

  fixed_by_lists
}

pub fn Labeler.label(self, settings: [Setting]) -> Text {
  var parts = settings.filter_map(setting => {
    (try @varying.position(setting.name), "{setting.name}={setting.value.notation()}")
  })

  if parts.is_empty() { return bare_label }
  parts.sort_by(((position, _)) => position)
  parts.map(((_, text)) => text).join(" ")
}
