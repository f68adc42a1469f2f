// What comes after an equals sign: a list of values and ranges, such as `1,2,10..100 by 10`.

part values_rules

import decimal { Unbounded }
import ./count { Count }
import ./fact { Known }
import ./interval { Interval }
import ./range { Range }
import ./rungs { Rungs }
import ./value { Number, Value, looks_like_version }

pub type Item = single(Value) | range(Range)

// An item, and the index that its first value has in the whole list.
type Entry { start: Int, item: Item }

// The entries are the list as it's written, and its ranges are never spelled out. Each entry is
// also filed under `singles` or `ranges`, to save searching a long list.
pub type Values {
  entries: List<Entry>,
  pub readonly size: Count,
  singles: Singles,
  ranges: List<PlacedRange>,
}
  claim are_laid_out(@entries, @size)
  claim lists_singles(@singles.indexes, @entries)
  claim lists_ranges(@ranges, @entries)

// Each single value has its indexes, in order. One that's an amount has its rank too.
type Singles {
  indexes: Map<Value, List<Int>> = Map(),
  ranks: Map<Unbounded, i128> = Map(),
  first_defying_bounds: Value? = none,
}

fn Singles.add(edit self, value: Value, index: Int) {
  @indexes.get_or_insert(value, []).push(index)
  if value.defies_bounds() {
    @first_defying_bounds = @first_defying_bounds else value
  } else if value is :number(number) {
    @ranks[number.amount] = number.rank
  }
}

// A range, the index of its first value, and the ranks of all its values.
type PlacedRange { start: Int, range: Range, ranks: Rungs }

// Returns none if there are no values, or too many to count in an Int.
pub fn Values.of(items: [Item]) -> Values? {
  claim if result is some(values) { values.entries.map(entry => entry.item) == items }

  var entries = List<Entry>(), singles = Singles {}, ranges = List<PlacedRange>(), size = 0
  for at, item in items {
    invariant entries.map(entry => entry.item) == items[..at]
    invariant are_laid_out(entries, size)
    invariant lists_singles(singles.indexes, entries)
    invariant lists_ranges(ranges, entries)

    entries.push(Entry { start: size, item })
    match item {
      :single(value) => {
        singles.add(value, size)
        size = try size.checked_add(1)
      }
      :range(range) => {
        ranges.push(PlacedRange { start: size, range, ranks: range.all_ranks() })
        size = try size.checked_add(range.size)
      }
    }
  }

  Values { entries, size: try Count.of(size), singles, ranges }
}

pub fn Values.at(self, index: Int) -> Value { @get(index) else panic("the index is out of range") }

pub fn Values.get(self, index: Int) -> Value? {
  claim (result is none) == not (0 <= index < @size)
  claim if result is not none {
    any entry in @entries { entry.start <= index < entry.end() }
  }

  claim every entry in @entries {
    if entry.start <= index < entry.end() {
      match entry.item {
        :single(value) => result == value
        :range(range) => result is some(:number(number)) and number == range.at(index - entry.start)
      }
    }
  }

  if not (0 <= index < @size) { return none }

  entry = @entry_at(index)
  match entry.item {
    :single(value) => some(value)
    :range(range) => :number(range.at(index - entry.start))
  }
}

fn Values.entry_at(self, index: Int) -> read Entry {
  from self

  @entries[@entries.partition_point(each => each.start <= index) - 1]
}

// Returns what the values from one index to another have in common, if they're all of one item.
pub fn Values.known_of(self, first: Int, last: Int) -> Known? {
  require 0 <= first <= last < @size

  claim every index in first..=last {
    if result is some(known) and @get(index) is some(value) { known.covers(value) }
  }

  if first == last { return :exactly(@at(first)) }

  entry = @entry_at(first)
  :range(range) = entry.item else return none
  if last - entry.start >= range.size { return none }
  :among(range.ranks(first - entry.start, last - entry.start))
}

// Whether the list has this value. A number may be spelled another way, unless it's a version.
pub fn Values.has_match(self, value: Value) -> Bool {
  :number(number) = value else return @singles.indexes.has(value)
  if number.is_version() { return @singles.indexes.has(value) }
  @singles.ranks.get(number.amount) == number.rank or @ranges.any(own => own.ranks.has(number.rank))
}

// Whether one of the list's ranges is sure to have every number that has one of these ranks.
pub fn Values.matches_all(self, ranks: Rungs) -> Bool {
  claim every number: Number {
    if result and ranks.covers(number) { @has_match(:number(number)) }
  }

  @ranges.any(own => own.ranks.includes(ranks))
}

// Whether the list might match a number of a range that has these ranks.
pub fn Values.may_match(self, ranks: Rungs) -> Bool {
  claim every number: Number {
    if ranks.covers(number) and @has_match(:number(number)) { result }
  }

  @singles.ranks.any((_, rank) => ranks.has(rank))
    or @ranges.any(own => own.ranks.has_between(ranks.low, ranks.high))
}

// Whether the list has one of the range's amounts.
pub fn Values.overlaps(self, range: Range) -> Bool {
  @entries.any(entry => match entry.item {
    :single(value) => value is :number(number) and range.find(number) is not none
    :range(own) => own.overlaps(range)
  })
}

// Whether the list has a number that's in the interval.
pub fn Values.enters(self, interval: Interval) -> Bool {
  @entries.any(entry => match entry.item {
    :single(value) => value is :number(number) and interval.has(number)
    :range(range) => range.enters(interval)
  })
}

// Whether the list has a number that isn't a version.
pub fn Values.has_amounts(self) -> Bool { not (@ranges.is_empty() and @singles.ranks.is_empty()) }

pub fn Values.has_text(self) -> Bool { @singles.indexes.any((value, _) => value is :text(_)) }

// Returns the first value that a bound or a range would misjudge.
pub fn Values.first_defying_bounds(self) -> read Value? {
  from self

  @singles.first_defying_bounds
}

pub fn Values.items(self) -> List<Item> { @entries.map(entry => entry.item) }

// Returns the ranks of the list's amounts, or none if it has a range.
pub fn Values.ranks(self) -> List<i128>? {
  claim every number: Number {
    if result is some(ranks) and @has_match(:number(number)) {
      ranks.has(number.rank) or looks_like_version(number.spelling)
    }
  }

  if @ranges.is_empty() { @singles.ranks.values() } else { none }
}

// Returns the indexes at which an item starts, or a range reaches or leaves one of these ranks.
// They're in no order, and may be repeated.
pub fn Values.cuts(self, thresholds: [i128]) -> List<Int> {
  var cuts = @entries.map(entry => entry.start)
  for PlacedRange { start, range, ranks } in @ranges {
    for rank in thresholds {
      if not (ranks.low <= rank <= ranks.high) { continue }
      cuts.extend([start + range.cut_below(rank), start + range.cut_below(rank + 1)])
    }
  }

  cuts
}

// Whether the list has a value twice, spelled the same way.
pub fn Values.has_repeats(self) -> Bool {
  if @singles.indexes.size + @ranges.size < @entries.size { return true }
  if @ranges.is_empty() { return false }

  @singles.indexes.any((value, _) => @is_in_ranges(value)) or @has_overlapping_ranges()
}

// A rank is much quicker to test than a spelling, and rules out most values.
fn Values.is_in_ranges(self, value: Value) -> Bool {
  value is :number(number)
    and @ranges.any(own => own.ranks.has(number.rank))
    and @find_in_ranges(value, 0) is not none
}

// Each range is compared with just those that start within it.
fn Values.has_overlapping_ranges(self) -> Bool {
  rising = @ranges.sorted_by(own => own.ranks.low)
  for at, earlier in rising {
    for later in rising[at + 1..] {
      if later.ranks.low > earlier.ranks.high { break }
      if earlier.range.overlaps(later.range) { return true }
    }
  }

  false
}

// Returns the list's one value, or none if it has several different ones.
pub fn Values.only(self) -> Value? {
  claim if result is not none {
    every index in 0..@size { @get(index) == result }
  }

  if @ranges.any(own => own.range.size > 1) { return none }
  first = @at(0)
  if @entries.all(entry => @at(entry.start) == first) { first } else { none }
}

// Returns the first index from `start` on that has this value, spelled the same way.
pub fn Values.find(self, value: Value, start: Int) -> Int? {
  claim if result is some(index) { index >= start and @get(index) == value }
  claim every index in start..(result else @size) { @get(index) != value }

  single = @find_single(value, start)
  ranged = @find_in_ranges(value, start) else return single
  min(single else ranged, ranged)
}

fn Values.find_single(self, value: Value, start: Int) -> Int? {
  claim if result is some(index) {
    index >= start and @entries.has(Entry { start: index, item: :single(value) })
  }

  claim every entry in @entries {
    if entry.item == :single(value) and entry.start >= start {
      result is some(index) and index <= entry.start
    }
  }

  indexes = try @singles.indexes.get(value)
  indexes.get(indexes.partition_point(index => index < start))
}

fn Values.find_in_ranges(self, value: Value, start: Int) -> Int? {
  claim if result is some(index) { index >= start and @get(index) == value }
  claim every placed in @ranges {
    every index in max(start, placed.start)..placed.start + placed.range.size {
      if @get(index) == value { result is some(found) and found <= index }
    }
  }

  :number(number) = value else return none
  for PlacedRange { start: offset, range, .. } in @ranges {
    index = range.find(number) else continue
    if offset + index >= start and range.at(index) == number { return offset + index }
  }

  none
}
