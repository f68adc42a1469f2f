// How a name or a value looks in a folder label. Different ones can look alike.

import unicode
import ./value { Value }

// Returns the text with a `_` for each character that a folder label doesn't keep.
pub fn blur(text: Str) -> Text {
  claim is_safe(result)

  var blurred = ""
  for char in text.chars {
    invariant is_safe(blurred)

    blurred.push_char(if is_kept(char) { char } else { '_' })
  }

  blurred
}

fn is_kept(char: Char) -> Bool {
  char is '_' | '-' | '.' | '+' or unicode.is_letter(char) or unicode.is_digit(char)
}

// Returns one value for all those that look like this one. A number stands for itself, and for the
// text that's spelled like it.
pub fn blur_value(value: Value) -> Value {
  if value is :text(text) { Value.of_word(blur(text)) } else { value }
}

// The text has nothing but the characters that a folder label may have.
pub spec fn is_safe(text: [u8]) -> Bool {
  is_utf8(text) and every code in utf8_chars(text) { is_safe_code(code) }
}

spec fn is_safe_code(code: Int) -> Bool {
  any char: Char {
    Int(char) == code
      and (unicode.is_letter(char)
        or unicode.is_digit(char)
        or char is '_' | '-' | '.' | '+' | '=' | ',')
  }
}
