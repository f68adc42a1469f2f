// Labels such as "size=2 mode=a". Any two cases differ in a setting that varies, and no two values
// have the same notation, so their labels differ too.

part label_lemmas

import scan { ParseError }
import ./cursor { Cursor }
import ./plan { Plan }
import ./setting { Setting, are_distinct, are_same, lookup, value_of }
import ./tokens { read_name, read_value }
import ./value { Value, mark_is_clear, notation_is_clear }

// This can't be mistaken for any other label, since it has no equals sign.
pub const bare_label = "default"

// The names are in the order they were first written, which is their order in every label. Every
// case also has the fixed settings, which labels leave out.
pub type Labeler { pub readonly varying: Set<Text>, pub readonly fixed: List<Setting> }
  claim every name in @varying { not name.has('=') }

pub fn Labeler.new(plan: Plan, look_ahead: Size) -> Labeler {
  claim result.suits(plan)

  fixed = fixed_values(plan, look_ahead)
  Labeler {
    varying: plan.names.difference(Set.of(fixed.keys())),
    fixed: fixed.map((name, value) => Setting { name, value }),
  }
}

// Returns the settings that have the same value in every case. Some are fixed by their lists, or by
// their own exclusions. Only the cases themselves show any others. So this gives up on those after
// `look_ahead` combinations, which may leave a label longer than it has to be, but never ambiguous.
fn fixed_values(plan: Plan, look_ahead: Size) -> Map<Text, Value> {
  claim every name, _ in result { is_fixed(plan, name) }

  var fixed = plan.fixed_settings()
  if not plan.has_conditions() { return fixed }

  for setting in plan.narrowed_settings() { fixed[setting.name] = setting.value }
  pared = plan.without_free_lists()
  common = common_settings(pared, look_ahead, Set.of(fixed.keys())) else return fixed
  for setting in common { fixed[setting.name] = setting.value }
  fixed
}

// Returns the settings that all the cases have. It gives up if that takes too many tries, or once
// they're down to those that are already known.
fn common_settings(plan: Plan, look_ahead: Size, known: Set<Text>) -> List<Setting>? {
  claim if result is some(common) {
    every case: [Setting] {
      if plan.describes(case) { has_all(case, common) }
    }
  }

  var cursor = Cursor.new(), common: List<Setting>? = none
  for _ in 0..look_ahead {
    invariant every case: [Setting] {
      not plan.describes(case)
        or cursor.has_ahead(plan, case)
        or (common is some(shared) and has_all(case, shared))
    }

    if cursor.step(plan) is some(case) {
      shared = (common else case).filter(setting => lookup(case, setting.name) == setting.value)
      if shared.all(setting => known.has(setting.name)) { return none }
      common = shared
    }

    if cursor.is_done() { return common else [] }
  }

  none
}

spec fn has_all(case: [Setting], wanted: [Setting]) -> Bool {
  every setting in wanted { value_of(case, setting.name) == setting.value }
}

// Any two of the plan's cases have the same value for the setting, or neither has one.
spec fn is_fixed(plan: Plan, name: Text) -> Bool {
  every a: [Setting] {
    every b: [Setting] {
      if plan.describes(a) and plan.describes(b) { value_of(a, name) == value_of(b, name) }
    }
  }
}

// The labels leave out no setting that varies.
pub spec fn Labeler.suits(self, plan: Plan) -> Bool {
  every name in plan.names { @varying.has(name) or is_fixed(plan, name) }
}

pub fn Labeler.label(self, settings: [Setting]) -> Text {
  claim @is_label(result, settings)

  parts = @parts(settings, spelled)
  prove @are_parts(parts, settings)
  if parts.is_empty() { bare_label } else { parts.join(" ") }
}

// Returns the settings that a case with this label would have, or none if no label is written that
// way.
pub fn Labeler.settings_for(self, label: Str) -> List<Setting>? {
  var settings = @fixed
  if label != bare_label {
    settings += read_parts(label) catch _ { return none }
  }

  are_names_unique = Set.of(settings.map(setting => setting.name)).size == settings.size
  if are_names_unique and @label(settings) == label { settings } else { none }
}

fn read_parts(label: Str) -> List<Setting> fails ParseError {
  var input = scan.new(label), settings = List<Setting>()
  while input.skip_to_token() is not none {
    name = read_name(edit input)
    if not input.eat("=") { fail input.error("expected `=`") }
    settings.push(Setting { name, value: read_value(edit input) })
  }

  settings
}

// Writes each of the settings that vary, in the order that every label has them.
pub fn Labeler.parts(self, settings: [Setting], write: fn(Setting) -> Text) -> List<Text> {
  var parts = settings.filter_map(setting => (try @varying.position(setting.name), write(setting)))
  parts.sort_by(((position, _)) => position)
  parts.map(((_, text)) => text)
}

pub fn spelled(setting: Setting) -> Text {
  claim result == written(setting)

  "{setting.name}={setting.value.notation()}"
}

// The label has just the varying ones of these settings, in some order.
pub spec fn Labeler.is_label(self, label: [u8], settings: [Setting]) -> Bool {
  any parts: [Text] { @are_parts(parts, settings) and label == joined(parts) }
}

spec fn Labeler.are_parts(self, parts: [Text], settings: [Setting]) -> Bool {
  (every text in parts {
    any setting in settings { @varying.has(setting.name) and text == written(setting) }
  })
    and every setting in settings {
      if @varying.has(setting.name) {
        any text in parts { text == written(setting) }
      }
    }
}

spec fn joined(parts: [Text]) -> [u8] {
  if parts.is_empty() { bare_label.bytes } else { parts.join(" ") }
}

spec fn written(setting: Setting) -> [u8] { setting.name.bytes + ['='] + setting.value.written() }
