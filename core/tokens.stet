// Reads the small pieces of a sweep: names, keywords, values and lists of values.

import scan { ParseError, Scanner }
import unicode
import ./interval { Interval }
import ./pattern { Pattern }
import ./range { Range }
import ./value { Number, Value, is_word_char }
import ./values { Item, Values }

const keywords: List<Text> = ["and", "by", "else", "except", "if", "not", "or"]

// Skips whitespace, and returns where the next token starts.
pub fn next_offset(edit input: Scanner) -> Size {
  claim input.remaining() <= old input.remaining()

  _ = input.skip_to_token()
  input.offset()
}

pub fn eat_keyword(edit input: Scanner, keyword: Str) -> Bool {
  _ = input.skip_to_token()
  leading_word(input.rest) == keyword and input.eat(keyword)
}

pub fn read_name(edit input: Scanner) -> Text {
  claim input.remaining() <= old input.remaining()
  claim if succeeds { not result.has('=') }

  start = next_offset(edit input)
  name = read_word(edit input)
  starts_well = name.chars.first() is some(first) and (first == '_' or unicode.is_letter(first))

  // Labels rely on a name having no equals sign.
  if not (starts_well and name.chars.all(is_word_char)) {
    fail input.error_at(start, "expected a setting's name")
  }

  if keywords.has(name) {
    fail input.error_at(start, "`{name}` can't be a setting's name")
  }

  name
}

// Reads the values that a setting is given.
pub fn read_values(edit input: Scanner) -> Values {
  claim input.remaining() <= old input.remaining()

  start = next_offset(edit input)
  var items = List<Item>()
  loop {
    offset = next_offset(edit input)
    items.push(match read_term(edit input) {
      :item(item) => item
      :ends(first, last) => {
        // With a step of 1, `0.1..0.5` would quietly be just 0.1.
        if first.places() > 0 or last.places() > 0 {
          fail input.error_at(offset, "a range with decimals needs a step, such as `by 0.1`")
        }

        stepped(input, offset, first, last, Number.of_int(1))
      }
    })

    if not input.eat_token(",") { return counted(input, start, items) }
  }
}

// Reads the values that a test looks for.
pub fn read_pattern(edit input: Scanner) -> Pattern {
  claim input.remaining() <= old input.remaining()

  start = next_offset(edit input)
  var items = List<Item>(), intervals = List<Interval>()
  loop {
    offset = next_offset(edit input)
    match read_term(edit input) {
      :item(item) => items.push(item)
      :ends(low, high) => {
        if low.compare(high) > 0 {
          fail input.error_at(offset, "this range runs downward, so put its lower end first")
        }

        intervals.push(Interval { low, high })
      }
    }

    if not input.eat_token(",") { break }
  }

  Pattern { listed: if items.is_empty() { none } else { counted(input, start, items) }, intervals }
}

// What a range with no step means depends on where it's written, so it's left as its two ends.
type Term = item(Item) | ends(Number, Number)

fn read_term(edit input: Scanner) -> Term {
  claim input.remaining() <= old input.remaining()

  start = next_offset(edit input)
  value = read_value(edit input)
  if not input.eat_token("..") { return :item(:single(value)) }

  :number(first) =
    value else fail input.error_at(start, "a range needs numbers, and text with `..` needs quotes")

  // Otherwise `0...5` would be read as the range from 0 to .5.
  if input.peek_byte() == '.' { fail input.error("a range has just two dots") }

  check_not_version(input, first, start)
  last = read_bound(edit input)
  if not eat_keyword(edit input, "by") { return :ends(first, last) }

  step = read_number(edit input)
  :item(stepped(input, start, first, last, step))
}

fn stepped(input: Scanner, offset: Size, first: Number, last: Number, step: Number) -> Item {
  :range(Range.new(first, last, step) catch error { fail input.error_at(offset, error.message) })
}

fn counted(input: Scanner, offset: Size, items: [Item]) -> Values {
  Values.of(items) else fail input.error_at(offset, "this list has too many values to count")
}

// Reads a number that others will be put in order with.
pub fn read_bound(edit input: Scanner) -> Number {
  claim input.remaining() <= old input.remaining()

  start = next_offset(edit input)
  number = read_number(edit input)
  check_not_version(input, number, start)
  number
}

// By its amount, 3.10 would quietly come before 3.9.
fn check_not_version(input: Scanner, number: Number, offset: Size) {
  if number.is_version() { fail cannot_bound(input, :number(number), offset) }
}

// Says what to do about a value that defies bounds.
pub fn cannot_bound(input: Scanner, value: Value, offset: Size) -> ParseError {
  (kind, advice) = if value is :text(_) {
    ("text that starts like a number", "list the values, or write them as plain numbers")
  } else {
    ("a version", "list the versions, or drop the zero if it's an amount")
  }

  problem = "{value.notation()} is {kind}, so it can't be used with a bound or a range"
  input.error_at(offset, "{problem} ({advice})")
}

fn read_number(edit input: Scanner) -> Number {
  claim input.remaining() <= old input.remaining()

  start = next_offset(edit input)
  Number.read(read_word(edit input)) else fail input.error_at(start, "expected a number")
}

pub fn read_value(edit input: Scanner) -> Value {
  claim input.remaining() <= old input.remaining()

  if input.skip_to_token() == '"' { return :text(read_quoted(edit input)) }

  word = read_word(edit input)
  if word.is_empty() { fail input.error("expected a value") }
  Value.of_word(word)
}

fn read_word(edit input: Scanner) -> Text {
  claim input.remaining() <= old input.remaining()

  word: Text = leading_word(input.rest)
  _ = input.eat(word)
  word
}

// Returns the word that the text starts with, which may be empty.
fn leading_word(text: Str) -> Str {
  (word, rest) = unicode.split_prefix_where(text, is_word_char)

  // The plus sign in a number such as 1e+6 isn't an operator.
  if rest.strip_prefix("+") is some(exponent) {
    longer = before_dots(text.first_bytes(text.size - skip_word(exponent).size))
    if Number.read(longer) is not none and not word.is_empty() { return longer }
  }

  before_dots(word)
}

fn skip_word(text: Str) -> Str { unicode.split_prefix_where(text, is_word_char).1 }

fn before_dots(word: Str) -> Str { word.cut_text("..").0 }

fn read_quoted(edit input: Scanner) -> Text {
  claim input.remaining() <= old input.remaining()

  start = input.offset()
  _ = input.eat("\"")
  var text = ""
  while input.next() is some(char) {
    match char {
      '"' => return text
      '\\' => text.push_char(read_escape(edit input))
      else => text.push_char(char)
    }
  }

  fail input.error_at(start, "this quote is never closed")
}

// Reads what follows a backslash.
fn read_escape(edit input: Scanner) -> Char {
  claim input.remaining() <= old input.remaining()

  if input.eat("\"") { return '"' }
  if input.eat("\\") { return '\\' }
  if input.eat("n") { return '\n' }
  if input.eat("t") { return '\t' }

  start = input.offset()
  if input.eat("u\{") and hex_char(input.eat_until('}')) is some(char) and input.eat("}") {
    return char
  }

  fail input.error_at(start, `expected one of the escapes \" \\ \n \t or \u{hex}`)
}

fn hex_char(digits: Str) -> Char? { Char.of(try u32.of(try digits.parse_digits(16))) }
