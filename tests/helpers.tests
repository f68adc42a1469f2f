import sweep

// Each case's settings, as in "a=1 b=x".
pub fn listed(text: Str) -> List<Text> {
  sweep.parse(text).cases().map(case => {
    case.settings.map(setting => "{setting.name}={setting.value}").join(" ")
  })
}

// The column and the message of the error that the text is refused with.
pub fn refusal(text: Str) -> Text {
  _ = sweep.parse(text) catch error { return "{error.column}: {error.message}" }
  "accepted"
}

pub fn labels(text: Str) -> List<Text> { sweep.parse(text).cases().map(case => case.label) }
