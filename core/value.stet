// The values that a setting can have, and how each is written.

part notation_lemmas

import decimal { Unbounded }
import unicode
import ./rank { rank_of_spelling, rank_of_units, unit_rank }

pub type Value = number(Number) | bool(Bool) | text(Text)

// An exact number. It keeps its spelling, so that a version such as 3.10 doesn't turn into 3.1, and
// two Numbers are only `==` if they're spelled alike.
pub type Number {
  pub readonly spelling: Text,
  internal readonly amount: Unbounded,
  internal readonly rank: i128,
}
  claim amount_of(@spelling) == @amount
  claim rank_of_spelling(@spelling) == @rank
  claim is_one_word(@spelling)

pub Number is Equal

// An Unbounded cuts its exponent off at 2^56, so amounts near that size can't be told apart.
const max_digits = 1 << 55

// Reads a number such as "-12", "0.50" or "1e-3".
pub fn Number.read(spelling: Str) -> Number? {
  claim (result is none) == (amount_of(spelling) is none)

  Number { spelling, amount: try amount_of(spelling), rank: try rank_of_spelling(spelling) }
}

// Returns a count of units that each have this many decimal places, spelled plainly.
internal fn Number.of_units(count: Int, places: decimal.Places) -> Number {
  claim decimal.read(result.spelling, places) == count
  claim result.rank == count * unit_rank(places) and not looks_like_version(result.spelling)

  spelling = plain_spelling(count, places)
  amount = amount_of(spelling) else panic("decimal.text always writes a number")
  Number { spelling, amount, rank: rank_of_units(count, places) }
}

// Writes a count of units with no zeros at the end of its fraction.
fn plain_spelling(count: Int, places: decimal.Places) -> Text {
  claim terminates
  claim decimal.read(result, places) == count
  claim not looks_like_version(result)

  // allow(deep-input): there are at most 18 places.
  if places > 0 and count % 10 == 0 { return plain_spelling(count / 10, places - 1) }
  decimal.text(count, places)
}

fn amount_of(spelling: Str) -> Unbounded? {
  claim if result is not none {
    is_one_word(spelling) and spelling != "true" and spelling != "false"
  }

  amount = try Unbounded.read(spelling)
  prove not spelling.has(' ')
  prove not spelling.has('"')
  (whole_digits, places) = amount.size()
  if max(whole_digits, places) > max_digits { none } else { amount }
}

pub fn Number.of_int(whole: Int) -> Number {
  Number.read("{whole}") else panic("an Int is always written as a number")
}

// Returns -1, 0 or 1 as this number's amount is less than, equal to or greater than the other's.
pub fn Number.compare(self, other: Number) -> Int {
  if @rank == other.rank { return @amount.compare(other.amount) }
  if @rank < other.rank { -1 } else { 1 }
}

// Returns how many decimal places the amount needs.
pub fn Number.places(self) -> Int { @amount.size().1 }

// Whether it's written like 3.10 or 1.20, and not like 1.0, 2.00 or 0.10.
pub fn Number.is_version(self) -> Bool {
  claim if result { looks_like_version(@spelling) }

  (whole, after_point) = @spelling.cut('.')
  fraction = after_point else return false
  fraction.ends_with("0")
    and whole.get(0) is some('1'..='9')
    and fraction.get(0) is some('1'..='9')
    and fraction.bytes.all(byte => byte.is_digit())
}

// Whether a bound or a range would quietly misjudge the value. By its amount, the version 3.10 is
// below 3.9, and text such as 2k or 1.2.3 looks as if it had an amount, but has none.
pub fn Value.defies_bounds(self) -> Bool {
  match self {
    :number(number) => number.is_version()
    :bool(_) => false
    :text(text) => text.trim_prefix("-").get(0) is some('0'..='9')
  }
}

// Returns the value that a word stands for when it has no quotes around it.
pub fn Value.of_word(word: Str) -> Value {
  if word == "true" { return :bool(true) }
  if word == "false" { return :bool(false) }
  if Number.read(word) is some(number) { :number(number) } else { :text(word) }
}

// Whether a condition takes two values to be equal. It ignores how a number is spelled, unless it's
// a version.
pub fn Value.matches(self, other: Value) -> Bool {
  if self is :number(a) and other is :number(b) and not a.is_version() and not b.is_version() {
    a.compare(b) == 0
  } else {
    self == other
  }
}

// Returns none unless the value is a whole number that fits in an Int, such as 12 or 1e6.
pub fn Value.to_int(self) -> Int? {
  :number(number) = self else return none
  number.amount.int()
}

// Returns the nearest float, or none if the value isn't a number or is too large for one.
pub fn Value.to_float(self) -> F64? {
  :number(number) = self else return none
  number.spelling.to_float()  // The amount has no sign if it's zero.
}

pub fn Value.to_bool(self) -> Bool? {
  :bool(truth) = self else return none
  truth
}

pub Value is Shown {
  // Returns the value with no quotes or escapes, as a program would take it in an argument.
  fn text(self) -> Text {
    match self {
      :number(number) => number.spelling
      :bool(truth) => "{truth}"
      :text(text) => text
    }
  }
}

// Returns the value as a sweep would spell it, so different values always look different. Text is
// quoted if it would otherwise be read as something else.
pub fn Value.notation(self) -> Text {
  claim result == @written()

  if self is :text(text) and not is_plain_word(text) { quoted(text) } else { "{self}" }
}

// Whether the character can be part of a value that has no quotes.
pub fn is_word_char(char: Char) -> Bool {
  char is '0'..='9' | '_' | '-' | '.' | '/' | ':' | '@' | '%' or unicode.is_letter(char)
}

fn is_plain_word(text: Str) -> Bool {
  claim if result {
    is_one_word(text) and text != "true" and text != "false" and amount_of(text) is none
  }

  not text.is_empty()
    and text.chars.all(is_word_char)
    and not text.contains("..")
    and Value.of_word(text) is :text(_)
}

fn quoted(text: Str) -> Text {
  claim result == ['"'] + text.char_list().flat_map(escaped) + ['"']

  var output = "\""
  for char in text.chars {
    match char {
      '"' | '\\' => output.add("\\{char}")
      '\n' => output.add("\\n")
      '\t' => output.add("\\t")
      _ if char.is_unsafe_to_print() => output.add("\\u\{{hex_code(char)}}")
      else => output.push_char(char)
    }
  }

  output + "\""
}

fn hex_code(char: Char) -> Text {
  claim result == hex_digits(Int(char))

  Int(char).hex(1)
}

// What `notation` returns, for claims.
pub spec fn Value.written(self) -> [u8] {
  match self {
    :number(number) => number.spelling.bytes
    :bool(truth) => if truth { "true".bytes } else { "false".bytes }
    :text(text) => if is_plain_word(text) {
      text.bytes
    } else {
      ['"'] + text.char_list().flat_map(escaped) + ['"']
    }
  }
}

spec fn escaped(char: Char) -> [u8] {
  match char {
    '"' => ['\\', '"']
    '\\' => ['\\', '\\']
    '\n' => ['\\', 'n']
    '\t' => ['\\', 't']
    _ if char.is_unsafe_to_print() => ['\\', 'u', '{'] + hex_digits(Int(char)) + ['}']
    else => utf8_of(Int(char))
  }
}

spec fn hex_digits(n: Int) -> [u8] {
  claim not result.has('}') and if n >= 0 { value_of_digits(result, 16) == n }

  digit = n.floor_mod(16)
  last = u8(if digit < 10 { 48 + digit } else { 87 + digit })
  if n < 16 { [last] } else { hex_digits(n / 16) + [last] }
}

// Every version does, and no number of a range.
pub spec fn looks_like_version(spelling: [u8]) -> Bool {
  spelling.has('.') and spelling.last() == '0'
}

spec fn is_one_word(text: [u8]) -> Bool { not text.has(' ') and not text.has('"') }
