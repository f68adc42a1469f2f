// Grows random sweeps, as the model's trees. Each has few names and values, so that its cases often
// repeat.

import random { Rng }
import ./model { Item, Pick, Term, Test, Tree, Word }

// The values in a group are easily taken for one another.
pub const lookalikes: List<List<Word>> = [
  [
    :number("0", 0),
    :number("-0", 0),
    :number("0.0", 0),
    :number("0e1000", 0),
    :truth(false),
    :text(""),
  ],
  [:number("1", 100), :number("1.0", 100), :number("01", 100), :number("1e+0", 100), :text("1")],
  [:number("0.5", 50), :number(".5", 50), :number("0.50", 50), :number("5e-1", 50), :text("0.5")],
  [:number("-1", -100), :number("1.5", 150), :number("2", 200), :number("10", 1000)],
  [:version("1.50"), :version("1.500"), :number("1.5", 150), :number("01.50", 150), :text("1.50")],
  [:truth(true), :truth(false), :text("true"), :number("1", 100)],
  [:text("x"), :text("x b=x"), :text("if"), :text("default"), :text("1.2.3"), :text("0..1")],
]

// These make folder labels that are the same, or too long.
pub const folder_lookalikes: List<List<Word>> = [
  [:text("x y"), :text("x_y"), :text("x,y"), :text("x=y"), :text("x")],
  [:number("1", 100), :text("1"), :number("0", 0), :text("0"), :text("")],
  [:truth(true), :text("true"), :number("1e+0", 100), :text("1e+0")],
  [:text("é".repeat(22) + "/"), :text("é".repeat(22) + "_"), :text("é".repeat(49)), :text("é")],
  [:text("e\u{301}"), :text("e_"), :text("e \u{301}"), :text("e\u{301}\u{301}"), :text("e__")],
]

const steps: List<Int> = [100, 100, 100, 50, 25, 200, -100, -50]
const symbols: List<Text> = ["<", "<=", ">", ">=", "=", "!="]

// The palette has the items that all of a sweep's lists are drawn from.
pub type Grower { pub rng: Rng, palette: List<Item> }

pub fn Grower.new(seed: u64, groups: [List<Word>]) -> Grower {
  var rng = random.new(seed), palette = List<Item>()
  for _ in 0..1 + rng.below(2) {
    group = groups[rng.below(groups.size)]
    for _ in 0..3 { palette.push(:word(group[rng.below(group.size)])) }
    palette.push(grow_span(edit rng))
  }

  Grower { rng, palette }
}

// Makes a range of up to three numbers, whose last step may fall short of its end.
fn grow_span(edit rng: Rng) -> Item {
  first = [0, 0, 100, 100, 50, -100][rng.below(6)]
  step = steps[rng.below(steps.size)]
  :span(first, first + step * rng.below(3) + step / 2 * (rng.below(4) / 3), step)
}

// Makes a tree that sets some of the names. Its conditions may test the earlier picks.
pub fn Grower.tree(edit self, depth: Int, names: [Text], earlier: [Pick]) -> Tree {
  if depth == 0 { return @list(names) }

  // Now and then the two sides of a star or a pair get a name in common.
  middle = names.size / 2
  first_names = names[..if middle == 0 or @rng.below(20) == 0 { middle + 1 } else { middle }]
  match @rng.below(10) {
    0 | 1 | 2 if middle > 0 => {
      left = @tree(depth - 1, first_names, earlier)
      :star(left, @tree(depth - 1, names[middle..], earlier + model.picks(left)))
    }
    3 | 4 if middle > 0 => @zip(depth - 1, first_names, names[middle..])
    5 | 6 => {
      inner = @tree(depth - 1, names, earlier)
      :drop(inner, @test(earlier + model.picks(inner)))
    }
    7 | 8 if not earlier.is_empty() => {
      test = @test(earlier)
      then = @tree(depth - 1, names, earlier)
      if @rng.below(2) == 0 { return :when(test, then) }
      :either(test, then, @tree(depth - 1, names, earlier))
    }
    else => {
      left = @tree(@rng.below(depth), names, earlier)
      :plus(left, @tree(depth - 1, names, earlier))
    }
  }
}

// Tries several times for a pair that's allowed, and otherwise settles for one that isn't.
fn Grower.zip(edit self, depth: Int, left_names: [Text], right_names: [Text]) -> Tree {
  var tries = 0
  loop {
    left = @tree(@rng.below(depth + 1), left_names, [])
    zip = Tree.zip(left, @tree(@rng.below(depth + 1), right_names, []))
    tries += 1
    if tries == 20 or model.is_allowed(zip, []) { return zip }
  }
}

fn Grower.list(edit self, names: [Text]) -> Tree {
  items = List.filled_by(1 + @rng.below(3), _ => @item())
  :list(names[@rng.below(names.size)], items)
}

fn Grower.item(edit self) -> Item { @palette[@rng.below(@palette.size)] }

fn Grower.pick(edit self, earlier: [Pick]) -> Pick { earlier[@rng.below(earlier.size)] }

fn Grower.test(edit self, earlier: [Pick]) -> Test {
  (name, word) = @pick(earlier)
  match @rng.below(12) {
    0..=3 => :among(name, @terms(word))
    4 => :outside(name, @terms(word))
    5 | 6 if word is (:number(_, _) | :version(_)) => :bounded(name, symbols[@rng.below(4)], word)
    5..=7 => :related(name, symbols[@rng.below(symbols.size)], @pick(earlier).0)
    8 => :negated(@test(earlier))
    9 | 10 => :both(@test(earlier), @test(earlier))
    else => :one(@test(earlier), @test(earlier))
  }
}

// Makes a list that mostly has the word, but may have something that the setting never is.
fn Grower.terms(edit self, word: Word) -> List<Term> {
  step = steps[@rng.below(steps.size)]
  match @rng.below(14) {
    0 => [:item(:word(word)), :item(@item())]
    1 => [:item(grow_span(edit @rng))]
    2 | 3 if word is :number(_, amount) => [:item(:span(amount - step, amount + step, step))]
    4 | 5 | 6 if word is :number(_, amount) => [@ends_near(amount)]
    7 => [:item(:word(word)), @ends_near(100)]
    else => [:item(:word(word))]
  }
}

// Makes a range with no step. Now and then it misses the amount, or runs downward.
fn Grower.ends_near(edit self, amount: Int) -> Term {
  margins = [0, 0, 5, 50, 100, 100, 200, -5]
  :ends(amount - margins[@rng.below(8)], amount + margins[@rng.below(8)])
}

// Changes one of the tree's lists. It gets another name, or gains, loses or swaps a value.
pub fn Grower.edited(edit self, tree: Tree) -> Tree {
  is_left = @rng.below(2) == 0
  match tree {
    :list(name, items) => match @rng.below(4) {
      0 => :list(name.replace("_", "%"), items)
      1 => :list(name, [@item()] + items)
      2 if items.size > 1 => :list(name, items[1..])
      else => :list(name, items[1..] + [@item()])
    }
    :star(a, b) => if is_left { :star(@edited(a), b) } else { :star(a, @edited(b)) }
    :zip(a, b) => if is_left { :zip(@edited(a), b) } else { :zip(a, @edited(b)) }
    :plus(a, b) => if is_left { :plus(@edited(a), b) } else { :plus(a, @edited(b)) }
    :drop(a, test) => :drop(@edited(a), test)
    :when(test, a) => :when(test, @edited(a))
    :either(test, a, b) => :either(test, @edited(a), @edited(b))
  }
}
