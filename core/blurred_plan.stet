// A plan that can be searched by what a folder label shows of a case.

part of plan

// It has its plan's shape, names and conditions, but each list or pair is there twice.
pub data BlurredPlan { names: Set<Text>, shape: BlurredShape }

pub type BlurredShape =
  | nothing
  | rows(BlurredRows)
  | cross(BlurredPlan, BlurredPlan)
  | chain(BlurredPlan, BlurredPlan)
  | except(BlurredPlan, Condition)
  | conditional(Condition, BlurredPlan, BlurredPlan)

// A list or a pair, and the same rows with their values blurred.
pub type BlurredRows { real: Plan, blurred: Plan }
  claim @blurred.length is not none

// Returns the first row from `start` on that has these blurred settings.
pub fn BlurredRows.find(self, blurred: [Setting], start: Int) -> Int? {
  @blurred.find_row(blurred, start)
}

pub fn BlurredRows.real_settings(self, row: Int) -> List<Setting> { @real.row(row) }

// Blurs the values of the settings that labels show. The others keep their real values.
pub fn Plan.blurred(self, shown: Set<Text>) -> BlurredPlan {
  shape: BlurredShape = match @shape {
    :nothing => :nothing
    :axis(_, _) | :pair(_, _) => :rows(BlurredRows { real: self, blurred: @blurred_rows(shown) })
    :cross(left, right) => :cross(left.blurred(shown), right.blurred(shown))
    :chain(left, right) => :chain(left.blurred(shown), right.blurred(shown))
    :except(inner, condition) => :except(inner.blurred(shown), condition)
    :conditional(condition, then, otherwise) =>
      :conditional(condition, then.blurred(shown), otherwise.blurred(shown))
  }

  BlurredPlan { names: @names, shape }
}

// A number blurs to itself, so a range stays a range, and its rows can still be found at once.
fn Plan.blurred_rows(self, shown: Set<Text>) -> Plan {
  claim every name in result.names { @names.has(name) }
  claim every name: Text { not result.tested.has(name) }
  claim if @shape is (:axis(_, _) | :pair(_, _)) { result.length is not none }

  match @shape {
    :axis(name, values) if shown.has(name) and values.has_text() => {
      items = values.items().map(item => match item {
        :single(value) => Item.single(blur_value(value))
        :range(_) => item
      })

      prove @names.has(name)
      Plan.axis(name, Values.of(items) else panic("the list is as long as it was"))
    }
    :nothing | :axis(_, _) => self
    :cross(left, right) => crossed(left.blurred_rows(shown), right.blurred_rows(shown))
    :pair(left, right) => Plan.pair(left.blurred_rows(shown), right.blurred_rows(shown)) catch _ {
      panic("the sides are as long as they were")
    }
    :chain(left, right) => Plan.chain(left.blurred_rows(shown), right.blurred_rows(shown))
    :except(_, _) | :conditional(_, _, _) => no_rows()
  }
}
