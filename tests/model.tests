// A slow and plain model of the notation. It lists all of a sweep's cases at once, and shares no
// code with the package.

pub type Pick = (Text, Int)
pub type Row = List<Pick>

pub type Test = equals(Text, Int) | differs(Text, Int) | below(Text, Text) | neither(Test, Test)

// A list's items are ranges, given by their first and last numbers.
pub type Tree =
  | list(Text, List<(Int, Int)>)
  | star(Tree, Tree)
  | zip(Tree, Tree)
  | plus(Tree, Tree)
  | drop(Tree, Test)
  | when(Test, Tree)
  | either(Test, Tree, Tree)

pub fn written(tree: Tree) -> Text {
  match tree {
    :list(name, spans) =>
      "{name}=" + spans.map(((a, b)) => if a == b { "{a}" } else { "{a}..{b}" }).join(",")
    :star(a, b) => "({written(a)} * {written(b)})"
    :zip(a, b) => "({written(a)} & {written(b)})"
    :plus(a, b) => "({written(a)} + {written(b)})"
    :drop(a, test) => "({written(a)} except {written_test(test)})"
    :when(test, a) => "({written(a)} if {written_test(test)})"
    :either(test, a, b) => "({written(a)} if {written_test(test)} else {written(b)})"
  }
}

fn written_test(test: Test) -> Text {
  match test {
    :equals(name, n) => "{name}={n}"
    :differs(name, n) => "{name}!={n}"
    :below(a, b) => "{a}<${b}"
    :neither(a, b) => "not ({written_test(a)} or {written_test(b)})"
  }
}

// Every name and value that the tree's lists mention.
pub fn picks(tree: Tree) -> List<Pick> {
  match tree {
    :list(_, _) => rows(tree, []).flat_map(row => row)
    :star(a, b) | :zip(a, b) | :plus(a, b) | :either(_, a, b) => picks(a) + picks(b)
    :drop(a, _) | :when(_, a) => picks(a)
  }
}

pub fn is_allowed(tree: Tree) -> Bool {
  match tree {
    :list(_, _) => true
    :star(a, b) => is_allowed(a) and is_allowed(b) and are_apart(a, b)
    :zip(a, b) => is_allowed(:star(a, b)) and is_plain(tree) and length(a) == length(b)
    :plus(a, b) | :either(_, a, b) => is_allowed(a) and is_allowed(b)
    :drop(a, _) | :when(_, a) => is_allowed(a)
  }
}

pub fn length(tree: Tree) -> Int { rows(tree, []).size }

fn are_apart(a: Tree, b: Tree) -> Bool {
  others = picks(b)
  picks(a).all(((name, _)) => value_in(others, name) is none)
}

fn is_plain(tree: Tree) -> Bool {
  match tree {
    :list(_, _) => true
    :star(a, b) | :zip(a, b) | :plus(a, b) => is_plain(a) and is_plain(b)
    :drop(_, _) | :when(_, _) | :either(_, _, _) => false
  }
}

// All the ways in which the tree can add to a row, repeats included.
fn rows(tree: Tree, row: Row) -> List<Row> {
  match tree {
    :list(name, spans) =>
      spans.flat_map(((a, b)) => List.filled_by(b - a + 1, i => row + [(name, a + i)]))
    :star(a, b) => rows(a, row).flat_map(longer => rows(b, longer))
    :zip(a, b) => {
      lefts = rows(a, row)
      rights = rows(b, [])
      List.filled_by(min(lefts.size, rights.size), i => lefts[i] + rights[i])
    }
    :plus(a, b) => rows(a, row) + rows(b, row)
    :drop(a, test) => rows(a, row).filter(longer => not passes(test, longer))
    :when(test, a) => if passes(test, row) { rows(a, row) } else { [row] }
    :either(test, a, b) => if passes(test, row) { rows(a, row) } else { rows(b, row) }
  }
}

fn passes(test: Test, row: Row) -> Bool {
  match test {
    :equals(name, n) => value_in(row, name) == n
    :differs(name, n) => value_in(row, name) is some(value) and value != n
    :below(a, b) => value_in(row, a) is some(x) and value_in(row, b) is some(y) and x < y
    :neither(a, b) => not passes(a, row) and not passes(b, row)
  }
}

fn value_in(row: Row, name: Str) -> Int? { row.first_where(pick => pick.0 == name)?.1 }

pub fn cases(tree: Tree) -> List<Row> {
  var seen = Set<Row>()
  rows(tree, []).filter(row => seen.add(row.sorted()))
}

pub fn labels(tree: Tree) -> List<Text> {
  all = cases(tree)
  varying = Set.of(picks(tree).map(pick => pick.0))
    .filter(name => all.any(row => value_in(row, name) != value_in(all[0], name)))

  all.map(row => {
    parts = varying.filter_map(name => "{name}={try value_in(row, name)}")
    if parts.is_empty() { "default" } else { parts.join(" ") }
  })
}
