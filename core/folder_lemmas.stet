// Why a label that's put together from safe pieces has only safe characters.

part of folders

proof fn ascii_is_safe(text: [u8]) {
  require every byte in text { byte is 'a'..='z' | '0'..='9' | '-' | '=' | ',' }
  decreases text.size

  claim is_safe(text)

  if text.size > 0 { ascii_is_safe(text[1..]) }
}

proof fn join_is_safe(parts: [Text]) {
  require every text in parts { is_safe(text) }
  decreases parts.size

  claim is_safe(parts.join(","))

  if parts.size > 1 { join_is_safe(parts[..parts.size - 1]) }
}
