// How a name or a value looks in a folder label. Different ones can look alike.

import unicode
import ./value { Value }

// Returns the text with a `_` for each character that a folder label doesn't keep.
pub fn blur(text: Str) -> Text {
  claim is_safe(result)

  var blurred = "", is_on_letter = false
  for char in text.chars {
    invariant is_safe(blurred)
    invariant if is_on_letter {
      utf8_chars(blurred).last() is some(code) and takes_marks(code)
    }

    is_on_letter = unicode.is_letter(char) or (is_on_letter and is_mark(char))
    blurred.push_char(if is_on_letter or is_digit_or_sign(char) { char } else { '_' })
  }

  blurred
}

fn is_digit_or_sign(char: Char) -> Bool { char is '_' | '-' | '.' | '+' or unicode.is_digit(char) }

// These include the vowel signs of Hindi and Thai, and an accent that's typed after its letter.
fn is_mark(char: Char) -> Bool {
  unicode.category(char) is (:nonspacing_mark | :spacing_mark | :enclosing_mark)
}

// Returns one value for all those that look like this one. A number stands for itself, and for the
// text that's spelled like it.
pub fn blur_value(value: Value) -> Value {
  if value is :text(text) { Value.of_word(blur(text)) } else { value }
}

// The text has nothing but the characters that a folder label may have, and each combining mark
// follows a letter or another mark.
pub spec fn is_safe(text: [u8]) -> Bool {
  codes = utf8_chars(text)
  is_utf8(text) and every at, code in codes {
    is_safe_code(code) or (is_mark_code(code) and at > 0 and takes_marks(codes[at - 1]))
  }
}

spec fn is_mark_code(code: Int) -> Bool {
  any char: Char {
    Int(char) == code
      and unicode.category(char) is (:nonspacing_mark | :spacing_mark | :enclosing_mark)
  }
}

spec fn takes_marks(code: Int) -> Bool {
  is_mark_code(code) or any char: Char { Int(char) == code and unicode.is_letter(char) }
}

spec fn is_safe_code(code: Int) -> Bool {
  any char: Char {
    Int(char) == code
      and (unicode.is_letter(char)
        or unicode.is_digit(char)
        or char is '_' | '-' | '.' | '+' | '=' | ',')
  }
}
