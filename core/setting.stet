import ./value { Value }

pub data Setting { name: Text, value: Value }

// Returns the value of the setting that has this name.
pub fn lookup(settings: [Setting], name: Str) -> read Value? {
  from settings

  for setting in settings {
    if setting.name == name { return setting.value }
  }

  none
}
