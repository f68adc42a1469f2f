// A folder label that ends in a number mustn't pass to another case when its sweep is edited.

import ./helpers { check_not_taken, with_folders }

test "another seed gives no case another's folder" {
  start = "model=meta-llama/Meta-Llama-3.1-8B-Instruct,mistralai/Mistral-7B-Instruct-v0.3"
    + " * dataset=gsm8k,hellaswag * learning_rate=1e-4,3e-4 * batch_size=16,32 * warmup=0,100"

  (before, after) = (with_folders("{start} * seed=1..2"), with_folders("{start} * seed=1..3"))
  expect (before.count(), after.count()) == (64, 96)
  for case in before.cases() { check_not_taken(case, after) }

  (first, second) = (before.case(3).label, after.case(3).label)
  expect first != second
  expect each(first, second).starts_with("model=meta-llama_Meta-Llama-3.1-8B-Instruct,datase")
}

test "nor does a value that looks like the one that it replaces" {
  experiment = with_folders(`tag="a b",a_b`)
  label = experiment.case(2).label
  expect experiment.case(1).label == "tag=a_b"
  expect label.starts_with("tag=a_b,") and experiment.case_labeled(label).number == 2
  expect with_folders(`tag="a b",a/b`).case_labeled(label) fails :unknown_label(label)
}

test "nor does a new value for a setting that labels leave out" {
  label = with_folders(`lr=1 * tag="a b",a_b`).case(2).label
  expect with_folders(`lr=2 * tag="a b",a_b`).case_labeled(label) fails :unknown_label(label)
}

test "a numbered label stays if its case keeps its number and settings, in any order" {
  label = with_folders(`lr=1 * tag="a b",a_b`).case(2).label
  expect with_folders(`tag="a b",a_b,c * lr=1`).case(2).label == label
}

test "a numbered label tells apart any two sets of settings that it doesn't show" {
  hidden = [
    "",
    "a=1",
    "a=1.0",
    `a="1"`,
    "A=1",
    "b=1",
    "a=true",
    `a="true"`,
    `a=""`,
    "a=x/y",
    "a=x_y",
    "a=1 * b=2",
    "a=2 * b=1",
    "a=1 * b=1",
    `a="1 b=2"`,
    `a="1,b=2"`,
    `a="1b=2"`,
    `a="x" * b="y"`,
    `a="x\" b=\"y"`,
    `a="\u{e9}"`,
    `a="e\u{301}"`,
    "a={"x".repeat(200)}1",
    "a={"x".repeat(200)}2",
  ]

  ending = each(`tag="a b",a_b`, "tag=a,{"x".repeat(100)}")
  texts = hidden.map(start => if start.is_empty() { ending } else { "{start} * {ending}" })
  expect Set.of(texts.map(text => with_folders(text).case(2).label)).size == texts.size
}
