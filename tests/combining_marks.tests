// A folder label keeps a combining mark just if it belongs to a letter.

import unicode
import ./helpers { fetched, with_folders }

// The value's part of a folder label, which has to fetch its case.
fn look(value: Str) -> Text {
  fetched(with_folders("w=\"{value}\",other"), 1).trim_prefix("w=")
}

test "every mark in Unicode is kept after a letter, and not after anything else" {
  ends = unicode.category_ranges("M") else panic("M is a category")
  var marks = 0
  for range in ends.chunks(2) {
    for code in range[0]..=range[1] {
      mark = Char.of(u32(code)) else panic("a mark is a character")
      expect look("{mark}क{mark}{mark}7{mark} {mark}") == "_क{mark}{mark}7___"
      marks += 1
    }
  }

  expect marks > 2000
}

table Kind  | text: Str  | alone: Str | is_mark: Bool {
  latin     | "e"        | "e"        | false
  thai      | "ก"        | "ก"        | false
  digit     | "٤"        | "٤"        | false
  dash      | "-"        | "-"        | false
  low_line  | "_"        | "_"        | false
  space     | " "        | "_"        | false
  joiner    | "\u{200d}" | "_"        | false
  accent    | "\u{301}"  | "_"        | true
  vowel     | "\u{93f}"  | "_"        | true
  enclosure | "\u{20e3}" | "_"        | true
}

// So few always fit in a label.
type Word = List<Kind> where it.size <= 30

test "in any word, a mark stays just if the character that it's on is a letter" (word: Word) {
  expected = List.filled_by(word.size, at => {
    base = word[..at].last_where(kind => not kind.is_mark)
    if word[at].is_mark and base is some(:latin | :thai) { word[at].text } else { word[at].alone }
  })

  expect look(word.map(kind => kind.text).join("")) == expected.join("")
}
