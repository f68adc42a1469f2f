// Writes a model's tree as text. It leaves out most of the parentheses that README.md's order of
// operators makes needless, and varies the spacing and the quotes.

import random { Rng }
import ./model { Item, Term, Test, Tree, plainly }

pub fn written(edit rng: Rng, tree: Tree) -> Text { write_tree(edit rng, tree, 0) }

// `level` is how tightly the text has to bind, from 0 for `except` to 4 for `&`.
fn write_tree(edit rng: Rng, tree: Tree, level: Int) -> Text {
  (own_level, text) = match tree {
    :list(name, items) => (4, name + spaced(edit rng, "=") + write_items(edit rng, items))
    :zip(a, b) => (4, write_series(edit rng, a, "&", b, 4))
    :when(test, a) => (3, "{write_tree(edit rng, a, 4)} if {write_test(edit rng, test, 0)}")
    :either(test, a, b) => {
      start = "{write_tree(edit rng, a, 4)} if {write_test(edit rng, test, 0)}"
      (3, "{start} else {write_tree(edit rng, b, 3)}")
    }
    :star(a, b) => (2, write_series(edit rng, a, "*", b, 2))
    :plus(a, b) => (1, write_series(edit rng, a, "+", b, 1))
    :drop(a, test) => (0, "{write_tree(edit rng, a, 0)} except {write_test(edit rng, test, 0)}")
  }

  grouped(edit rng, text, own_level < level)
}

fn write_series(edit rng: Rng, a: Tree, symbol: Str, b: Tree, level: Int) -> Text {
  write_tree(edit rng, a, level) + spaced(edit rng, symbol) + write_tree(edit rng, b, level)
}

// Here the levels go from 0 for `or` to 2 for `not`.
fn write_test(edit rng: Rng, test: Test, level: Int) -> Text {
  (own_level, text) = match test {
    :among(name, terms) => (2, name + spaced(edit rng, "=") + write_terms(edit rng, terms))
    :outside(name, terms) => (2, name + spaced(edit rng, "!=") + write_terms(edit rng, terms))
    :bounded(name, symbol, bound) => (2, name + spaced(edit rng, symbol) + model.notation(bound))
    :related(name, symbol, other) => (2, "{name}{spaced(edit rng, symbol)}${other}")
    :negated(a) => (2, "not {write_test(edit rng, a, 2)}")
    :both(a, b) => (1, "{write_test(edit rng, a, 1)} and {write_test(edit rng, b, 1)}")
    :one(a, b) => (0, "{write_test(edit rng, a, 0)} or {write_test(edit rng, b, 0)}")
  }

  grouped(edit rng, text, own_level < level)
}

fn write_items(edit rng: Rng, items: [Item]) -> Text {
  items.map(item => write_item(edit rng, item)).join(spaced(edit rng, ","))
}

fn write_terms(edit rng: Rng, terms: [Term]) -> Text {
  terms.map(term => write_term(edit rng, term)).join(spaced(edit rng, ","))
}

// A test's range keeps its step even if that's 1, since it means something else without it.
fn write_term(edit rng: Rng, term: Term) -> Text {
  match term {
    :ends(low, high) => write_ends(edit rng, low, high)
    :item(:span(first, last, step)) =>
      "{write_ends(edit rng, first, last)} by {write_amount(edit rng, step)}"
    :item(item) => write_item(edit rng, item)
  }
}

fn write_item(edit rng: Rng, item: Item) -> Text {
  match item {
    :word(:text(text)) if rng.below(2) == 0 => "\"{text}\""
    :word(word) => model.notation(word)
    :span(first, last, step) => {
      ends = write_ends(edit rng, first, last)
      is_step_implied = step == 100 and first % 100 == 0 and last % 100 == 0
      if is_step_implied { ends } else { "{ends} by {write_amount(edit rng, step)}" }
    }
  }
}

fn write_ends(edit rng: Rng, first: Int, last: Int) -> Text {
  write_amount(edit rng, first) + spaced(edit rng, "..") + write_amount(edit rng, last)
}

fn write_amount(edit rng: Rng, hundredths: Int) -> Text {
  if rng.below(6) == 0 { "{hundredths}e-2" } else { plainly(hundredths) }
}

fn grouped(edit rng: Rng, text: Str, is_needed: Bool) -> Text {
  if is_needed or rng.below(8) == 0 { "({text})" } else { text }
}

fn spaced(edit rng: Rng, symbol: Str) -> Text {
  match rng.below(8) {
    0 => "\n\t{symbol}"
    1 | 2 => " {symbol} "
    else => symbol
  }
}
