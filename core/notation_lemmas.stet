// Why a value's notation can be read in only one way, whatever comes after the space that ends it.

part of value

pub proof fn notation_is_clear(a: Value, b: Value, rest_a: [u8], rest_b: [u8]) {
  require a.written() + [' '] + rest_a == b.written() + [' '] + rest_b

  claim a == b and rest_a == rest_b

  if a is :text(x) and not is_plain_word(x) {
    prove (a.written() + [' '] + rest_a)[0] == '"'
    if b is :text(y) and not is_plain_word(y) {
      prove (a.written() + [' '] + rest_a)[1..]
        == x.char_list().flat_map(escaped) + ['"'] + ([' '] + rest_a)
      prove (b.written() + [' '] + rest_b)[1..]
        == y.char_list().flat_map(escaped) + ['"'] + ([' '] + rest_b)
      quote_is_clear(x.char_list(), y.char_list(), [' '] + rest_a, [' '] + rest_b)
    }
  }
}

// A text can be cut at the first of some mark in only one way.
pub proof fn mark_is_clear(a: [u8], b: [u8], mark: u8, rest_a: [u8], rest_b: [u8]) {
  require not a.has(mark), not b.has(mark), a + [mark] + rest_a == b + [mark] + rest_b

  claim a == b and rest_a == rest_b
}

proof fn quote_is_clear(a: [Char], b: [Char], rest_a: [u8], rest_b: [u8]) {
  require a.flat_map(escaped) + ['"'] + rest_a == b.flat_map(escaped) + ['"'] + rest_b
  decreases a.size

  claim a == b and rest_a == rest_b

  first_of_quote(a, rest_a)
  first_of_quote(b, rest_b)
  if a.size > 0 and b.size > 0 {
    escape_is_clear(
      a[0],
      b[0],
      a[1..].flat_map(escaped) + ['"'] + rest_a,
      b[1..].flat_map(escaped) + ['"'] + rest_b,
    )
    quote_is_clear(a[1..], b[1..], rest_a, rest_b)
  }
}

proof fn first_of_quote(chars: [Char], rest: [u8]) {
  spec whole = chars.flat_map(escaped) + ['"'] + rest

  claim (whole[0] == '"') == chars.is_empty()
  claim if chars.size > 0 {
    whole == escaped(chars[0]) + (chars[1..].flat_map(escaped) + ['"'] + rest)
  }
}

proof fn escape_is_clear(a: Char, b: Char, rest_a: [u8], rest_b: [u8]) {
  require escaped(a) + rest_a == escaped(b) + rest_b

  claim a == b and rest_a == rest_b

  if escaped(a)[0] == '\\' and escaped(a)[1] == 'u' {
    mark_is_clear(hex_digits(Int(a)), hex_digits(Int(b)), '}', rest_a, rest_b)
  }
}
