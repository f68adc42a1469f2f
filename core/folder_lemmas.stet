// Why a label that's put together from safe pieces has only safe characters.

part of folders

proof fn ascii_is_safe(text: [u8]) {
  require every byte in text { byte is 'a'..='z' | '0'..='9' | '-' | '=' | ',' }
  decreases text.size

  claim is_safe(text)

  if text.size > 0 {
    ascii_is_safe(text[1..])
    prove is_safe_code(Int(Char(text[0])))
  }
}

proof fn mark_is_safe(before: [u8], mark: u8, after: [u8]) {
  require is_safe(before), mark is '=' | ',', is_safe(after)

  claim is_safe(before + [mark] + after)

  ascii_is_safe([mark])
  utf8_chars_join(before, [mark])
  utf8_chars_join(before + [mark], after)
}

proof fn join_is_safe(parts: [Text]) {
  require every text in parts { is_safe(text) }
  decreases parts.size

  claim is_safe(parts.join(","))

  if parts.size > 1 {
    join_is_safe(parts[..parts.size - 1])
    mark_is_safe(parts[..parts.size - 1].join(","), ',', parts[parts.size - 1])
  }
}
