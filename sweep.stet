// Turns a line such as `size=1,2,4 * (mode=a,b & depth=3,5)` into numbered, labeled cases.

pub module

import scan
import ./core/labels { Labeler }
import ./core/odometer { Odometer }
import ./core/parser
import ./core/plan { Plan }
import ./core/setting { are_distinct, lookup }
import ./core/value

// A number, a Bool or a text.
pub type Value = value.Value
pub type Number = value.Number

// A name and its value.
pub type Setting = setting.Setting

// Says what's wrong with a sweep's text, and at which line and column.
pub type ParseError = scan.ParseError

// A description of some cases. It's cheap to copy.
pub type Sweep { plan: Frozen<Plan>, labeler: Frozen<Labeler> }

// Reads a sweep. Every mistake in it is reported here, before there are any cases.
//
// Conditions can leave a setting with just one value. To keep such a setting out of the labels,
// this tries up to `look_ahead` combinations. If the sweep has more, the setting stays in.
pub fn parse(text: Str, look_ahead: Size = 100_000) -> Sweep fails ParseError uses nothing {
  root = parser.parse(text)
  labeler = Labeler.new(root, look_ahead)
  Sweep { plan: Frozen.of(root), labeler: Frozen.of(labeler) }
}

// Returns an iterator over the cases, which makes each one only when it's asked for.
pub fn Sweep.cases(self) -> Cases { Cases { sweep: self, odometer: Odometer.new(), yielded: 0 } }

// The cases that a sweep has yet to yield. The odometer is none once they've run out.
pub type Cases { sweep: Sweep, odometer: Odometer?, yielded: Int }

pub Cases is Iterator {
  fn next(edit self) -> Case? uses nothing {
    claim if result is some(case) { are_distinct(case.settings) }
    claim if result is some(case) { (old @sweep).plan.allows(case.settings) }
    claim if result is some(case) {
      every setting in case.settings { (old @sweep).plan.names.has(setting.name) }
    }

    claim if result is some(case) { case.number == old @yielded + 1 and @yielded == case.number }

    loop {
      edit odometer = try @odometer
      var settings = List<Setting>()
      is_case = @sweep.plan.walk(edit odometer, edit settings)
      if not odometer.advance() { @odometer = none }
      if is_case {
        @yielded += 1
        return Case { number: @yielded, label: @sweep.labeler.label(settings), settings }
      }
    }
  }
}

// One set of settings. Cases are numbered from 1, and no two in a sweep have the same label.
pub data Case { number: Int, label: Text, settings: List<Setting> }

// Returns a setting's value, or none if this case doesn't have that setting.
pub fn Case.get(self, name: Str) -> read Value? {
  from self

  lookup(@settings, name)
}

// Returns a setting that's a whole number, such as 12 or 1e6.
pub fn Case.int(self, name: Str) -> Int fails SettingError {
  @needed(name).to_int() else fail SettingError.not_an_int(name)
}

// Returns the float that's nearest to a setting's number.
pub fn Case.float(self, name: Str) -> F64 fails SettingError {
  @needed(name).to_float() else fail SettingError.not_a_float(name)
}

pub fn Case.bool(self, name: Str) -> Bool fails SettingError {
  @needed(name).to_bool() else fail SettingError.not_a_bool(name)
}

// Returns a setting of any type as it was written, without quotes.
pub fn Case.text(self, name: Str) -> Text fails SettingError { "{@needed(name)}" }

fn Case.needed(self, name: Str) -> read Value fails SettingError {
  from self

  @get(name) else fail SettingError.missing(name)
}

// Why a case couldn't give a setting. Each holds the setting's name.
pub type SettingError = missing(Text) | not_an_int(Text) | not_a_float(Text) | not_a_bool(Text)

pub SettingError is Shown {
  fn text(self) -> Text {
    match self {
      :missing(name) => "this case doesn't set {name}"
      :not_an_int(name) => "{name} isn't a whole number that fits in an Int"
      :not_a_float(name) => "{name} isn't a number that fits in a float"
      :not_a_bool(name) => "{name} isn't true or false"
    }
  }
}
