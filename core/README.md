# A guide to core/
Callers see only sweep.stet, and this folder does its work. The parser turns a text into a `Plan`, which is a tree. A `Cursor` walks that plan to make the cases in order, a `Seeker` counts them or jumps to one, and a labeler names each. Start with plan.stet, walk.stet and cursor.stet.

The files below come in the order that's easiest to read. Those in parentheses are parts of the module before them. A file that ends in `_rules` has the terms that its module's claims are written in, and one that ends in `_lemmas` has proofs. Neither is compiled.

## Values
| Files | What they hold |
|-|-|
| value (notation_lemmas) | A number, a Bool or a text, and how each is written |
| setting | A name with its value |
| count | A whole number that's at least 1 |
| rank, rungs | An integer that stands in for a number's amount, and the evenly spaced ranks of a range |
| range (range_overlaps, range_lemmas) | Evenly spaced numbers, which are never spelled out |
| values (values_rules) | A list of values and ranges |

## Conditions
| Files | What they hold |
|-|-|
| interval, pattern | The values that an `=` or a `!=` tests for |
| fact | What's known of a setting in a whole group of cases |
| condition (verdicts) | Testing one case, or a whole group at once |

## Reading the text
| Files | What they hold |
|-|-|
| tokens | Names, values and lists |
| parser (condition_parser) | The grammar, and the checks for likely typos |

## The plan
All the others here are parts of plan.stet.

| Files | What they hold |
|-|-|
| plan | The tree, and the functions that build it |
| plan_rules, plan_lemmas, walk_lemmas | Which cases a plan describes, and why a walk gives just those |
| exclusions | Placing each exclusion as early in the tree as it can go |
| rows | Looking up a row of a list or a pair by its index |
| walk | Making one case |
| repeats | Finding a case in the plan, to see whether it has come before |
| skips, dead_ends | Finding a block of runs that has no case, so that it can be passed at once |
| fixed | Finding the settings that don't vary, for labels |
| factors, stretches, listing | Taking a cross apart, for counting |
| blurred_plan | The plan as folder labels show it |

## Walking, counting and fetching
| Files | What they hold |
|-|-|
| odometer | Every series of choices, in order |
| cursor | A place in a walk |
| bundle, outline | A plan that's laid out so that most of it is counted by arithmetic |
| seeker | A place that knows how many cases come before it |
| hand | The case numbers that are dealt to one worker |

## Labels
| Files | What they hold |
|-|-|
| labels (label_lemmas) | Writing and reading an ordinary label |
| blur | The characters that a folder label keeps |
| folders (folder_lemmas) | Writing a folder label |
| folder_reader, originals | Reading one, and the real values that its parts can stand for |
| lookalikes, trail | Finding the case that a label belongs to, and the choices of that search |

## Words
- An **axis** is one setting with its list, a **chain** is a `+`, and a **conditional** is an `if` with its `else`.
- A **row** is one position in a list or a pair, and a **stretch** is some neighboring rows.
- A **factor** is one of the parts that a plan is a cross of.
- A **choice** takes one of several options, such as a row or a side of a chain.
- A **run**, or a **try**, is one pass through a plan. It makes a case, or else it's a **miss**.
- A **route** is all the choices of a run, and a **block** is the neighboring runs that start alike.
- A name or a value is **blurred** once it's written as a folder label has it. Different ones that blur to the same thing are **look-alikes**.
