// Labels such as "size=2 mode=a". Any two cases differ in a setting that varies, and no two values
// have the same notation, so their labels differ too.

import ./plan { Plan }
import ./setting { Setting }

// This can't be mistaken for any other label, since it has no equals sign.
const bare_label = "default"

// The names are in the order they were first written, which is their order in every label.
pub type Labeler { varying: Set<Text> }

pub fn Labeler.new(plan: Plan) -> Labeler {
  fixed = plan.fixed_settings()
  Labeler { varying: plan.names.filter(name => not fixed.has(name)) }
}

pub fn Labeler.label(self, settings: [Setting]) -> Text {
  var parts = settings.filter_map(setting => {
    (try @varying.position(setting.name), "{setting.name}={setting.value.notation()}")
  })

  if parts.is_empty() { return bare_label }
  parts.sort_by(((position, _)) => position)
  parts.map(((_, text)) => text).join(" ")
}
