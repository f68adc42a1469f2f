import ./value { Value }

pub data Setting { name: Text, value: Value }

// Returns the value of the setting that has this name.
pub fn lookup(settings: [Setting], name: Str) -> read Value? {
  from settings

  claim result == value_of(settings, name)

  for setting in settings {
    if setting.name == name { return setting.value }
  }

  none
}

// Whether the two have the same settings, in any order. Neither should have a name twice.
pub fn have_same_settings(a: [Setting], b: [Setting]) -> Bool {
  claim if result { are_same(a, b) }

  if a == b { return true }
  a.all(setting => lookup(b, setting.name) == setting.value)
    and b.all(setting => lookup(a, setting.name) == setting.value)
}

// No two of the settings have the same name.
pub spec fn are_distinct(settings: [Setting]) -> Bool {
  settings.all_distinct(setting => setting.name)
}

pub spec fn value_of(settings: [Setting], name: Str) -> Value? {
  settings.first_where(setting => setting.name == name)?.value
}

pub spec fn agree_on(names: Set<Text>, a: [Setting], b: [Setting]) -> Bool {
  every name in names { value_of(a, name) == value_of(b, name) }
}

// The two have the same settings, in any order.
pub spec fn are_same(a: [Setting], b: [Setting]) -> Bool {
  every name: Text { value_of(a, name) == value_of(b, name) }
}
