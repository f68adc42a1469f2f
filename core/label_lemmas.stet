// Why no two cases have the same label.

part of labels

pub proof fn labels_differ(labeler: Labeler, plan: Plan, label: [u8], a: [Setting], b: [Setting]) {
  require labeler.suits(plan)
  require plan.describes(a), are_distinct(a), plan.describes(b), are_distinct(b)

  claim if labeler.is_label(label, a) and labeler.is_label(label, b) { are_same(a, b) }

  prove every parts_a: [Text] {
    every parts_b: [Text] {
      if labeler.are_parts(parts_a, a)
          and labeler.are_parts(parts_b, b)
          and joined(parts_a) == joined(parts_b) {
        are_same(a, b)
      }
    }
  } by {
    label_is_clear(parts_a, parts_b)
    shown_settings_agree(labeler, parts_a, a, b)
    shown_settings_agree(labeler, parts_a, b, a)
    prove every name in plan.names { value_of(a, name) == value_of(b, name) }
  }
}

proof fn shown_settings_agree(labeler: Labeler, parts: [Text], a: [Setting], b: [Setting]) {
  require labeler.are_parts(parts, a), labeler.are_parts(parts, b), are_distinct(b)

  claim every setting in a {
    if labeler.varying.has(setting.name) { value_of(b, setting.name) == setting.value }
  }

  prove every setting in a {
    if labeler.varying.has(setting.name) { value_of(b, setting.name) == setting.value }
  } by {
    if b.first_where(
      other => labeler.varying.has(other.name) and written(other) == written(setting)
    ) is some(other) {
      setting_is_clear(setting, other, [], [])
    }
  }
}

spec fn is_part(text: Text) -> Bool {
  any setting: Setting { not setting.name.has('=') and text == written(setting) }
}

// The parts, with a space after each.
spec fn spaced(parts: [Text]) -> [u8] {
  if parts.is_empty() { [] } else { parts[0].bytes + [' '] + spaced(parts[1..]) }
}

proof fn label_is_clear(a: [Text], b: [Text]) {
  require every text in a { is_part(text) }
  require every text in b { is_part(text) }
  require joined(a) == joined(b)

  claim a == b

  // With a space after its last part too, each label can be taken apart from the front.
  join_is_spaced(a)
  join_is_spaced(b)
  parts_are_clear(a, b)
}

proof fn join_is_spaced(parts: [Text]) {
  decreases parts.size

  claim if parts.size > 0 { joined(parts) + [' '] == spaced(parts) }

  if parts.size > 1 { join_is_spaced(parts[..parts.size - 1]) }
}

proof fn parts_are_clear(a: [Text], b: [Text]) {
  require every text in a { is_part(text) }
  require every text in b { is_part(text) }
  require spaced(a) == spaced(b)
  decreases a.size

  claim a == b

  if a.size > 0 and b.size > 0 {
    part_is_clear(a[0], b[0], spaced(a[1..]), spaced(b[1..]))
    parts_are_clear(a[1..], b[1..])
  }
}

proof fn part_is_clear(a: Text, b: Text, rest_a: [u8], rest_b: [u8]) {
  require is_part(a), is_part(b), a.bytes + [' '] + rest_a == b.bytes + [' '] + rest_b

  claim a == b and rest_a == rest_b

  prove every x: Setting {
    if not x.name.has('=') and a == written(x) { a == b and rest_a == rest_b }
  } by {
    prove every y: Setting {
      if not y.name.has('=') and b == written(y) { a == b and rest_a == rest_b }
    } by {
      setting_is_clear(x, y, rest_a, rest_b)
    }
  }
}

proof fn setting_is_clear(a: Setting, b: Setting, rest_a: [u8], rest_b: [u8]) {
  require not a.name.has('='), not b.name.has('=')
  require written(a) + [' '] + rest_a == written(b) + [' '] + rest_b

  claim a == b and rest_a == rest_b

  notation_is_clear(a.value, b.value, rest_a, rest_b)
}
