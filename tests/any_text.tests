// Labels of both kinds, for values that may be any text at all.

import sweep
import unicode
import ./helpers { labels, with_folders }

fn quote(text: Str) -> Text { "\"{text.replace(`\`, `\\`).replace(`"`, `\"`)}\"" }

test "cases with any text for values have different labels" (a: Text, b: Text, c: Text) {
  (x, y, z) = (quote(a), quote(b), quote(c))
  text = "p={x},{y},{z} * q={x},{y},{z} + p={x},{y},{z}"
  found = labels(text)
  distinct = Set.of([a, b, c]).size
  expect found.size == distinct * distinct + distinct and Set.of(found).size == found.size

  experiment = sweep.parse(text)
  for at, label in found { expect experiment.case_labeled(label).number == at + 1 }
}

test "cases with any text for values have folders of their own" (a: Text, b: Text, c: Text) {
  marked = "{a}\u{301}{b}की\u{301}"
  values = [a, b, c, a + b, a.repeat(30) + b, a.repeat(30) + c, marked, marked.repeat(9)].map(quote)
    .join(",")
  experiment = with_folders("p={values} * q={values} + p={values}")
  for case in experiment.cases() {
    expect experiment.case_labeled(case.label) == case
    expect 1 <= case.label.size <= 100

    var base = ' '
    for char in case.label.chars {
      if unicode.category(char).label.starts_with("M") {
        expect unicode.is_letter(base)
      } else {
        expect unicode.is_letter(char) or unicode.is_digit(char) or "_-.+=,".contains("{char}")
        base = char
      }
    }
  }
}
