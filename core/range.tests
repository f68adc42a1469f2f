fn number(spelling: Str) -> Number { Number.read(spelling) else panic("not a number") }

fn range(first: Str, last: Str, step: Str) -> Range {
  Range.new(number(first), number(last), number(step))
}

fn Range.spellings(self) -> Text { List.filled_by(@size, i => @at(i).spelling).join(" ") }

test "a range includes its end, and never passes it" {
  expect range("1", "4", "1").spellings() == "1 2 3 4"
  expect range("1", "9", "3").spellings() == "1 4 7"
  expect range("2", "-3", "-2").spellings() == "2 0 -2"
  expect range("5", "5", each("1", "-1")).spellings() == "5"
  expect range("0", "200", "1e2").spellings() == "0 100 200"
}

test "decimal steps are exact" {
  expect range("0", "0.3", "0.1").spellings() == "0 0.1 0.2 0.3"
  expect range("-0.50", "1", "0.75").spellings() == "-0.5 0.25 1"
  expect range("1e-18", "2e-18", "1e-18").at(1).spelling == "0.000000000000000002"
}

test "a range that can't be counted is refused" {
  expect range("1", "5", "0.0") fails :zero_step
  expect range("5", "1", "1") fails :wrong_direction
  expect range("1", "5", "-9") fails :wrong_direction
  expect range("0", each("1e19", "1e-19"), "1") fails :too_many_digits
  expect range("-1e19", "0", "1") fails :too_many_digits
  expect range("0", "1", "1e19") fails :too_many_digits
  expect range("0", "9223372036854775807", "1") fails :too_many_values
}

test "a range can span all of Int" {
  widest = range("-9223372036854775808", "9223372036854775807", "3")
  expect widest.at(widest.size - 1).spelling == "9223372036854775807"
  expect widest.find(number("9223372036854775807")) == widest.size - 1
}

test "find agrees with a search" (first: i8, steps: u8, step: i8, wanted: i16) {
  if step == 0 { return }
  last = Int(first) + Int(step) * steps
  tenths = range("{first}e-1", "{last}e-1", "{step}e-1")
  amounts = List.filled_by(Int(steps) + 1, i => Int(first) + Int(step) * i)
  expect tenths.size == amounts.size
  expect tenths.find(number("{wanted}e-1")) == amounts.find(wanted)
  expect tenths.find(tenths.at(steps)) == Int(steps)
}

test "enters agrees with a search" (first: i8, steps: u8, step: i8, low: i16, width: u8) {
  if step == 0 { return }
  last = Int(first) + Int(step) * steps
  high = Int(low) + width
  interval = Interval { low: number("{low}e-2"), high: number("{high}e-2") }
  hundredths = List.filled_by(Int(steps) + 1, i => 10 * (Int(first) + Int(step) * i))
  expect range("{first}e-1", "{last}e-1", "{step}e-1").enters(interval)
    == hundredths.any(amount => low <= amount <= high)
}

test "overlaps agrees with a search, for all small ranges" {
  var ranges = List<Range>()
  for first in [-30, -5, 0, 4, 10, 20] {
    for step in [-20, -15, -1, 2, 6, 10, 25, 30] {
      for steps in [0, 1, 2, 7] {
        ranges.push(range("{first}e-1", "{first + step * steps}e-1", "{step}e-1"))
      }
    }
  }

  words = ranges.map(each => Set.of(each.spellings().words().map(word => "{word}")))
  for i, a in ranges {
    for j, b in ranges {
      expect (i, j, a.overlaps(b)) == (i, j, words[i].has_any(words[j]))
    }
  }
}

test "overlaps agrees with a search, whatever a range's size" (long: Range, other: Range) {
  short = Range { ..other, size: min(other.size, 20) }
  found = List.filled_by(short.size, i => long.find(short.at(i))).any(index => index is not none)
  expect long.overlaps(short) == found and short.overlaps(long) == found
}

test "huge ranges overlap only where their steps meet" {
  // These first meet at the product of their steps, which are prime.
  multiples = range("1000000007", "9e18", "1000000007")
  expect multiples.overlaps(range("998244353", "998244359987710471", "998244353"))
  expect not multiples.overlaps(range("998244353", "998244359987710470", "998244353"))

  wide = range("-9e18", "9e18", "9e18")
  expect wide.overlaps(range("-9", "9", "3e-18"))
  expect not wide.overlaps(range("-9", "9", "7e-18"))
}
