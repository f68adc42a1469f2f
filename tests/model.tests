// A slow and plain model of the notation. It lists all of a sweep's cases at once, and shares no
// code with the package.

// A number has its spelling, and its amount in hundredths. A version has no amount.
pub type Word = number(Text, Int) | version(Text) | truth(Bool) | text(Text)

// A range has its first number, its last and its step, in hundredths.
pub type Item = word(Word) | span(Int, Int, Int)

// In a test, a range may have just its ends.
pub type Term = item(Item) | ends(Int, Int)

pub type Pick = (Text, Word)
pub type Row = List<Pick>

// A relation is given by its symbol.
pub type Test =
  | among(Text, List<Term>)
  | outside(Text, List<Term>)
  | bounded(Text, Text, Word)
  | related(Text, Text, Text)
  | negated(Test)
  | both(Test, Test)
  | one(Test, Test)

pub type Tree =
  | list(Text, List<Item>)
  | star(Tree, Tree)
  | zip(Tree, Tree)
  | plus(Tree, Tree)
  | drop(Tree, Test)
  | when(Test, Tree)
  | either(Test, Tree, Tree)

// The only texts in generated sweeps that don't need quotes.
pub const plain_texts: List<Text> = ["x", "if", "default", "1.2.3"]

// How a label shows a value.
pub fn notation(word: Word) -> Text {
  match word {
    :number(spelling, _) | :version(spelling) => spelling
    :truth(truth) => "{truth}"
    :text(text) => if plain_texts.has(text) { text } else { "\"{text}\"" }
  }
}

// The shortest spelling of an amount that has no exponent.
pub fn plainly(hundredths: Int) -> Text {
  sign = if hundredths < 0 { "-" } else { "" }
  (whole, fraction) = (hundredths.abs() / 100, hundredths.abs() % 100)
  if fraction == 0 { return "{sign}{whole}" }
  "{sign}{whole}.{fraction.zero_pad(2).trim_suffix("0")}"
}

fn words(item: Item) -> List<Word> {
  match item {
    :word(word) => [word]
    :span(first, last, step) => {
      var found = List<Word>(), amount = first
      while min(first, last) <= amount <= max(first, last) {
        found.push(:number(plainly(amount), amount))
        amount += step
      }

      found
    }
  }
}

// Every name and value that the tree's lists mention.
pub fn picks(tree: Tree) -> List<Pick> {
  match tree {
    :list(_, _) => rows(tree, []).flat_map(row => row)
    :star(a, b) | :zip(a, b) | :plus(a, b) | :either(_, a, b) => picks(a) + picks(b)
    :drop(a, _) | :when(_, a) => picks(a)
  }
}

// The tree's conditions may test the earlier picks.
pub fn is_allowed(tree: Tree, earlier: [Pick]) -> Bool {
  match tree {
    :list(_, _) => true
    :star(a, b) => is_allowed(a, earlier) and is_allowed(b, earlier + picks(a)) and are_apart(a, b)
    :zip(a, b) => is_allowed(:star(a, b), []) and is_plain(tree) and length(a) == length(b)
    :plus(a, b) => is_allowed(a, earlier) and is_allowed(b, earlier)
    :drop(a, test) => is_allowed(a, earlier) and makes_sense(test, earlier + picks(a))
    :when(test, a) => is_allowed(a, earlier) and makes_sense(test, earlier)
    :either(test, a, b) => is_allowed(:plus(a, b), earlier) and makes_sense(test, earlier)
  }
}

// Whether the test has no name or value that looks like a typo, and puts in order no version, nor
// text that starts like a number.
fn makes_sense(test: Test, earlier: [Pick]) -> Bool {
  match test {
    :among(name, terms) | :outside(name, terms) => terms.all(term => {
      earlier.any(pick => pick.0 == name and has(term, pick.1))
        and (term is :item(:word(_)) or can_order(name, earlier))
    })
    :bounded(name, _, bound) => can_order(name, earlier) and bound is :number(_, _)
    :related(name, symbol, other) =>
      can_compare(name, symbol, earlier) and can_compare(other, symbol, earlier)
    :negated(a) => makes_sense(a, earlier)
    :both(a, b) | :one(a, b) => makes_sense(a, earlier) and makes_sense(b, earlier)
  }
}

fn can_compare(name: Str, symbol: Str, earlier: [Pick]) -> Bool {
  symbol is ("=" | "!=") and earlier.any(pick => pick.0 == name) or can_order(name, earlier)
}

fn can_order(name: Str, earlier: [Pick]) -> Bool {
  own = earlier.filter(pick => pick.0 == name)
  own.any(pick => pick.1 is :number(_, _)) and own.all(pick => match pick.1 {
    :version(_) => false
    :text(text) => not List
      .filled_by(10, digit => digit)
      .any(digit => { text.starts_with("{digit}") or text.starts_with("-{digit}") })
    else => true
  })
}

fn length(tree: Tree) -> Int { rows(tree, []).size }

fn are_apart(a: Tree, b: Tree) -> Bool {
  others = picks(b)
  picks(a).all(((name, _)) => value_in(others, name) is none)
}

fn is_plain(tree: Tree) -> Bool {
  match tree {
    :list(_, _) => true
    :star(a, b) | :zip(a, b) | :plus(a, b) => is_plain(a) and is_plain(b)
    :drop(_, _) | :when(_, _) | :either(_, _, _) => false
  }
}

// All the ways in which the tree can add to a row, repeats included.
fn rows(tree: Tree, row: Row) -> List<Row> {
  match tree {
    :list(name, items) => items.flat_map(words).map(word => row + [(name, word)])
    :star(a, b) => rows(a, row).flat_map(longer => rows(b, longer))
    :zip(a, b) => {
      lefts = rows(a, row)
      rights = rows(b, [])
      List.filled_by(min(lefts.size, rights.size), i => lefts[i] + rights[i])
    }
    :plus(a, b) => rows(a, row) + rows(b, row)
    :drop(a, test) => rows(a, row).filter(longer => not passes(test, longer))
    :when(test, a) => if passes(test, row) { rows(a, row) } else { [row] }
    :either(test, a, b) => if passes(test, row) { rows(a, row) } else { rows(b, row) }
  }
}

fn passes(test: Test, row: Row) -> Bool {
  match test {
    :among(name, terms) =>
      value_in(row, name) is some(value) and terms.any(term => has(term, value))
    :outside(name, terms) =>
      value_in(row, name) is some(value) and terms.all(term => not has(term, value))
    :bounded(name, symbol, bound) =>
      value_in(row, name) is some(value) and relates(value, symbol, bound)
    :related(a, symbol, b) =>
      value_in(row, a) is some(x) and value_in(row, b) is some(y) and relates(x, symbol, y)
    :negated(a) => not passes(a, row)
    :both(a, b) => passes(a, row) and passes(b, row)
    :one(a, b) => passes(a, row) or passes(b, row)
  }
}

fn has(term: Term, value: Word) -> Bool {
  match term {
    :item(item) => words(item).any(word => relates(value, "=", word))
    :ends(low, high) => value is :number(_, amount) and low <= amount <= high
  }
}

fn relates(a: Word, symbol: Str, b: Word) -> Bool {
  if a is :number(_, x) and b is :number(_, y) {
    match symbol {
      "=" => x == y
      "!=" => x != y
      "<" => x < y
      "<=" => x <= y
      ">" => x > y
      else => x >= y
    }
  } else {
    symbol == if a == b { "=" } else { "!=" }
  }
}

fn value_in(row: Row, name: Str) -> Word? { row.first_where(pick => pick.0 == name)?.1 }

pub fn cases(tree: Tree) -> List<Row> {
  var seen = Set<Row>()
  rows(tree, []).filter(row => seen.add(row.sorted_by(pick => pick.0)))
}

fn varying_names(tree: Tree) -> Set<Text> {
  all = cases(tree)
  Set.of(picks(tree).map(pick => pick.0))
    .filter(name => all.any(row => value_in(row, name) != value_in(all[0], name)))
}

pub fn labels(tree: Tree) -> List<Text> {
  varying = varying_names(tree)
  cases(tree).map(row => {
    parts = varying.filter_map(name => "{name}={notation(try value_in(row, name))}")
    if parts.is_empty() { "default" } else { parts.join(" ") }
  })
}

// A `#` stands for a digest, which takes 16 bytes.
pub fn folder_labels(tree: Tree) -> List<Text> {
  (all, varying) = (cases(tree), varying_names(tree).keys())
  wanted = all.map(row => {
    parts = varying.filter_map(name => "{tidy(name)}={tidy(unquoted(try value_in(row, name)))}")
    if parts.is_empty() { "default" } else { parts.join(",") }
  })

  // A label goes to the case with the earliest names, and of those to the first.
  var taken = Set<Text>(), found = wanted
  claimants = List.filled_by(all.size, at => {
    (all[at].filter_map(pick => varying.find(pick.0)).sorted(), at)
  })

  for (_, at) in claimants.sorted() {
    if taken.add(wanted[at]) and wanted[at].size <= 100 { continue }
    ending = ",#,case{at + 1}"
    while found[at].size + (ending.size - 1) + 16 > 100 { _ = found[at].pop() }
    found[at] += ending
  }

  found
}

fn unquoted(word: Word) -> Text {
  if word is :text(text) { text } else { notation(word) }
}

// The only letter in generated sweeps that isn't ASCII is é, and the only mark is an acute accent.
fn tidy(text: Str) -> Text {
  var tidied = ""
  for char in text.chars {
    tidied.push_char(match char {
      'a'..='z' | 'A'..='Z' | 'é' | '0'..='9' | '_' | '-' | '.' | '+' => char
      '\u{301}' if tidied.chars.last() is some('a'..='z' | 'A'..='Z' | 'é' | '\u{301}') => char
      else => '_'
    })
  }

  tidied
}

// The crossed lists that are left with one value by the exclusions that name nothing else.
pub fn lone_picks(tree: Tree) -> List<Pick> {
  (lists, tests) = crossed_parts(tree)
  lists.filter_map(list => {
    left = Set.of(picks(list).filter(pick => {
      not tests.any(test => names(test).all(name => name == pick.0) and passes(test, [pick]))
    }))

    if left.size == 1 { left.keys()[0] } else { none }
  })
}

// The lists that every case takes a value from, and the exclusions that cover every case.
fn crossed_parts(tree: Tree) -> (List<Tree>, List<Test>) {
  match tree {
    :list(_, _) => ([tree], [])
    :star(a, b) => {
      (left, right) = (crossed_parts(a), crossed_parts(b))
      (left.0 + right.0, left.1 + right.1)
    }
    :drop(a, test) => {
      (lists, tests) = crossed_parts(a)
      (lists, tests + alternatives(test))
    }
    else => ([], [])
  }
}

fn alternatives(test: Test) -> List<Test> {
  if test is :one(a, b) { alternatives(a) + alternatives(b) } else { [test] }
}

fn names(test: Test) -> List<Text> {
  match test {
    :among(name, _) | :outside(name, _) | :bounded(name, _, _) => [name]
    :related(a, _, b) => [a, b]
    :negated(a) => names(a)
    :both(a, b) | :one(a, b) => names(a) + names(b)
  }
}
