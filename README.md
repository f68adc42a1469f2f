# sweep
This is a Stet package for running one program with many combinations of settings, as a benchmark, a simulation or a build matrix does. You describe the combinations in one short line, which is called a *sweep*. The package then gives you each combination as a *case*, which has a number, a readable label and its settings. It makes the cases one at a time, so a sweep can have billions of them.

## Running a sweep
Give the line to `sweep.parse`, and loop over its cases. That loop is called a *walk*. This program is demo/cells.stet:

```stet
// Prints each case of a small experiment, with a number that's worked out from its settings.
import local/sweep

const text = "data=mnist * size=1,2,4 * (mode=a,b & depth=3,5) except size=4 and mode=b"

fn main() {
  experiment = sweep.parse(text)
  for case in experiment.cases() {
    Console.print("{case.number}. {case.label} has {case.int("size") * case.int("depth")} cells")
  }
}
```
To run it, give these commands in this folder:

```sh
stet build demo/cells.stet -o tmp/cells
tmp/cells
```
```text
1. size=1 mode=a depth=3 has 3 cells
2. size=1 mode=b depth=5 has 5 cells
3. size=2 mode=a depth=3 has 6 cells
4. size=2 mode=b depth=5 has 10 cells
5. size=4 mode=a depth=3 has 12 cells
```
The `*` makes every combination, the `&` pairs each mode with one depth, and the `except` drops one case. The labels leave out `data`, since it's the same in every case.

To use the package in a project of your own, run `stet add FOLDER local/sweep` there, where FOLDER is this one. Then write `import local/sweep`, as the programs on this page do. Their copies in demo/ say just `import sweep`, since they're inside the package.

To see the cases of any line without writing a program, build demo/main.stet:

    stet build demo/main.stet -o tmp/demo
    tmp/demo 'opt=sgd,adam * momentum=0,0.9 if opt=sgd * seed=1..3'

You don't have to walk the whole sweep. You can count its cases, fetch one by its number or its label, resume from a later case, or give each of several workers its *share* (see Calls). You can also ask for *folder labels*, which can name a folder for each case's results.

## The notation
The operators are listed from the tightest to the loosest, and parentheses group them. Spaces and line breaks between them don't matter.

| Write | To get |
|-|-|
| `size=1,2,4` | A case for each value |
| `n=1..3`, `p=0..1 by 0.25`, `n=9..1 by -4` | A range, which includes its end if a step lands there. Decimals are exact. A list can hold ranges, as in `n=0,10..12` |
| `mode=a,b & depth=3,5` | Pairs by position. The sides must be equally long, and can't contain conditions |
| `opt=sgd,adam * momentum=0,0.9 if opt=sgd` | A setting that's added only where the condition holds. The other cases go without it |
| `opt=sgd,adam * rate=0.1 if opt=sgd else rate=1e-3` | The same, with something else for the other cases |
| `size=1,2 * mode=a,b` | Every combination, with the last setting changing fastest |
| `size=1,2 + mode=a` | One sweep after another. A case that has already come isn't repeated |
| `a=1,2 * b=1,2 except a=2 and b=1` | Only the cases that don't match. It covers all that's before it, back to its opening parenthesis, and may be repeated |

The two sides of a `*` or an `&` can't set the same name. To give it different values in different cases, use `+` or `else`.

## What's proved
The compiler proves the rules in this section for every sweep. The proofs start from the sweep as the parser has read it. Reading the text is only tested, and so is how a condition compares values. The proofs are about calls that return, so they don't rule out a panic or a long wait.

These hold for a walk with `cases()`, and proved.stet states those that are about a whole walk. That counting, fetching, sharing and resuming agree with that walk is only tested.
- The two sides of a pair are equally long, and the pair is as long as each of them. Each case takes the same position from both.
- A range has every step that doesn't pass its end, and no other.
- No case has two settings of the same name.
- Every case is one that the sweep describes. It breaks no exclusion that covers it, and it has the settings of an `if` or an `else` only where that branch applies.
- The shortcuts that pass over excluded values never change which cases come, their order or their numbers.
- When the iterator stops, it has given every case that the sweep describes, once each.
- Cases are numbered consecutively from 1. They come in the order of their lists, with the last changing fastest and the left of a `+` first, and a repeated case comes in its first place.
- No two cases have the same label, whatever their names and values are, and whatever `look_ahead` is (see Labels). That goes for folder labels too. An ordinary label has each of its case's settings that varies.
- Asking for folder labels changes no case's number or settings.

However a case is reached, its folder label has from 1 to 100 bytes, and nothing but letters, their combining marks, digits and `_ - . + = ,`.

These hold for shares and resumed walks:
- Each number up to 2^63 − 1 is dealt to exactly one of the workers, in turn. A share gives its numbers in order, from `start` on, and skips none until it ends. That it doesn't end too soon is only tested.
- They're refused if the worker isn't from 1 to `workers` or the start is below 1, and never otherwise.

`parse` comes to an end for any text. The compiler also checks that parsing and making cases use no clock, randomness or other outside input, so the same text always gives the same cases in the same order.

## What's only tested
Tests check these rules, but no proof covers them:
- The text is read as this page says, and its mistakes are refused. Those include likely typos, and bounds on versions or on text such as `2k`.
- A condition compares values as this page says, versions and ranges included, and a range's numbers are read and spelled correctly.
- A label leaves out the settings that don't vary, and has the others in the right order.
- A folder label has the rest of the form that's given under Folder labels. That covers its settings, the characters that it keeps or replaces, which labels end in a number, and how much a shortened one keeps.
- A label that ends in a number doesn't pass to other settings after an edit.
- The count is a walk's, and a case that's fetched, shared or resumed is the one that a walk gives that number.
- `case_labeled` finds every label that the sweep gives, and counting and fetching fail only when they should.
- The iterators and the other calls always answer, and pass at once over what's listed under Size.
- `case.int`, `float`, `bool` and `text` give the right values.

Thousands of generated sweeps, which use every operator and kind of value, are compared with a slow, plain model, with both kinds of label. They're also counted, fetched and shared, and the answers are compared with a walk. Other generated tests edit a sweep, give it huge ranges, or count the tries that its exclusions save. The scripts in test/ run a million cases, reach the last cases of the largest sweeps, time counts and folder labels against plain walks, and run the three programs on this page. Memory, and the times that this page gives in seconds, were measured by hand.

To prove the claims and run the tests yourself, run `stet prove --thorough` and `stet test --thorough --scripts`.

## What's checked at run time
`case_labeled` never gives a case with another label than the one that you asked for. That's checked on every call, which would otherwise fail with `:unknown_label`.

The package would panic if an index or a sum that isn't proved safe went out of range. It also checks that the iterator meets the same lists whenever it has made the same choices before them, and would panic if it didn't. The proof that no case is missed relies on that check.

## Values and conditions
**Values** are numbers (`8`, `-0.5`, `1e-3`), `true` and `false`, or text (`gcc-12`, `data/a.txt`). Text needs double quotes if it looks like another type, contains `..`, or has anything but letters, digits and `_ - . / : @ %`, even a combining mark. Quoted text has the escapes `\"`, `\\`, `\n`, `\t` and `\u{hex}`. A number keeps its spelling, so `python=3.1,3.10` is two cases.

**Conditions** are tests such as `mode=a,b`, `mode!=a`, `n=1..5`, `n<4` (also `<=`, `>` and `>=`) and `low>=$high`, where `$` names another setting. Combine them with `not`, `and`, `or` and parentheses.
- They can test the settings to their left. A name or a value that isn't there is refused, since it's likely a typo. So is a range that has none of the setting's values.
- They compare numbers by amount, so `rate=1e-3` matches `0.001`. Versions are the exception.
- A range with no `by` matches every number between its ends, both included. Its ends may have decimals, and the lower comes first. A range with a `by` matches just its steps. So `rate=1..2` matches 1.5, and `rate=1..2 by 1` doesn't.
- A test of a setting that the case doesn't have is false, even with `!=`.

**Versions** are numbers such as `3.10` and `1.20`. They have no sign or exponent, their whole part and their fraction each begin with a digit from 1 to 9, and the fraction ends in 0. So `1.0`, `2.00` and `0.10` aren't versions.
- A version equals only its own spelling, so `go=1.2,1.20 except go=1.2` keeps 1.20. A program still reads it from a case as a number.
- It's refused as a bound or as an end of a range. So is a bound or a range that tests a setting with a version among its values. List the versions, or drop the zero if it's an amount.
- Nothing shows that `3.9` and `3.11` are versions, so 3.9 is still greater than 3.11, and `python=3.9,3.11,3.12 except python>3.11` drops 3.9. List those too.

**Text that starts like a number,** such as `2k`, `-1k`, `1.2.3` or `"7"`, has no amount. So a bound or a range is refused if it tests a setting with such a value, as in `size=512,2k except size>1000`. List the values, or write them as plain numbers.
- That goes for text that begins with a digit from 0 to 9, or with a minus and such a digit.
- Any other text is accepted, and no bound or range ever matches it. So `jobs=auto,1,8 except jobs>4` keeps `auto`, and `size=.5k,1,8 except size>4` keeps `.5k`.

## Calls
| Call | What it does |
|-|-|
| `sweep.parse(text)` | Returns a Sweep, or fails with a ParseError that has a `message`, a `line` and a `column` |
| `sweep.parse(text, folder_labels: true)` | The same, with labels that can name a folder |
| `experiment.cases()` | Returns an iterator, for a `for` loop or for `next()`, `count()` and `list()` |
| `experiment.count()` | Returns how many cases there are, after exclusions and repeats. It may be 0 |
| `experiment.case(number)` | Returns the case that has this number |
| `experiment.case_labeled(label)` | Returns the case that has this label, written exactly as the sweep gives it, `default` included |
| `experiment.share(worker, workers)` | Returns an iterator over one worker's cases. Worker K of W gets the numbers K, K+W, K+2W and so on, and may get none |
| `experiment.cases_from(start)`, `experiment.share(worker, workers, start)` | Returns an iterator over just those cases whose numbers are `start` or higher. There may be none |
| `case.number`, `case.label` | Its number, counted from 1, and its label |
| `case.settings` | All its settings, each with a `name` and a `value` |
| `case.int(name)`, `float`, `bool`, `text` | Returns a setting, or fails with a SettingError if it's missing or isn't of that type. `text` takes any type |
| `case.get(name)` | Returns a Value, which is `:number`, `:bool` or `:text`, or none if the case doesn't have it |

However you reach a case, it has the number, label and settings that `cases()` gives it. The calls that count, fetch, share or resume may fail with a CaseError:

| Failure | When |
|-|-|
| `:number_below_one(number)` | A case's number is below 1 |
| `:past_the_end(number, count)` | It's past the last case |
| `:unknown_label(label)` | No case has this label |
| `:no_such_worker(worker, workers)` | The worker isn't from 1 to `workers` |
| `:start_below_one(start)` | A start is below 1 |
| `:too_large` | The count, or the number of the case with this label, is above the limit |

**The largest case number is 2^63 − 1,** which is 9,223,372,036,854,775,807. The earlier cases of a larger sweep can still be fetched and shared, and a share or a resumed walk ends with the last number that fits.

## A job array
Tell the scheduler the count, and give each job its number. If there are too many cases for that, give each job a share. This program is demo/job.stet:

```stet
// Prints the count, or runs the case with a number or a label, or runs one worker's share.
import local/sweep { Case }

// Every worker needs this same text.
const text = "opt=sgd,adam * seed=1..3 * momentum=0,0.9 if opt=sgd"

fn run(case: Case) { Console.print("{case.number}. {case.label}") }

fn main() -> u8 {
  experiment = sweep.parse(text)
  arguments = Env.args()
  match arguments.map(argument => argument.to_int()) {
    [] => Console.print("{experiment.count()}")
    [some(number)] => run(experiment.case(number))
    [none] => run(experiment.case_labeled(arguments[0].utf8_lossy()))
    [some(worker), some(workers), some(start)] => for case in experiment.share(
      worker, workers, start,
    ) {
      run(case)
    }
    else => {
      Log.line("give nothing, a number, a label, or WORKER WORKERS START")
      return 2
    }
  }

  0
}
```
```sh
stet build demo/job.stet -o tmp/job
for number in $(seq "$(tmp/job)"); do tmp/job "$number"; done  # One job for each case.
tmp/job 'opt=adam seed=2'  # A failure, run again from the label in its log.
tmp/job 2 3 4              # Worker 2 of 3, resuming from case 4.
```
```text
1. opt=sgd seed=1 momentum=0
2. opt=sgd seed=1 momentum=0.9
3. opt=sgd seed=2 momentum=0
4. opt=sgd seed=2 momentum=0.9
5. opt=sgd seed=3 momentum=0
6. opt=sgd seed=3 momentum=0.9
7. opt=adam seed=1
8. opt=adam seed=2
9. opt=adam seed=3
8. opt=adam seed=2
5. opt=sgd seed=3 momentum=0
8. opt=adam seed=2
```
A scheduler takes the loop's place, as in `sbatch --array=1-"$(tmp/job)" --wrap 'tmp/job $SLURM_ARRAY_TASK_ID'`.

**Editing the text can renumber the cases, so all workers need the same text.** So does a run that's resumed. Even one more seed here would move every case of `opt=adam`. An edit or another `look_ahead` can change the labels too.

## Limits
These may surprise you:
- **A range's values are amounts, and not versions.** So `go=1.18..1.22 by 0.01` has 1.2, and doesn't have 1.20. List your versions one by one.
- **A condition takes 0.10 to be 0.1.** So `v=0.1,0.9,0.10 except v=0.1` leaves only 0.9.
- **A backslash in a quoted Windows path has to be doubled,** as in `dir="C:\\temp"`. Otherwise it starts an escape, so `dir="C:\temp\new"` is accepted, with a tab and a line break in it.
- **The error for a bad escape is garbled when it's printed.** It spells `\u{hex}` as `\u{5c}u{hex}`, though its `message` doesn't.
- **A value such as `g++` needs quotes,** since `+` is an operator. Write `cc="g++","clang++"`.
- **A name can't have combining marks,** so `नाम=1,2` is refused. A value can have them if it's quoted.
- **A shortened folder label loses its last settings, which change fastest.** Neighboring cases may then differ only in their digests and numbers.
- **`parse` is slow if a long list excludes the start of a range.** It took 45 seconds for `seed=1..1e6 except seed=1,2,…,200000`, with that list written out. A range avoids the wait, as in `except seed=1..200000`.
- **The look-ahead can be slow.** That's the search that `parse` makes for settings that don't vary (see Labels). It took 27 seconds for 5,000 exclusions like `m=a and seed=7` in `m=a,b * seed=1..1e6`, and 4 seconds for 100 flags whose neighbors exclude each other. A smaller `look_ahead` shortens the wait, but may leave such a setting in the labels.

## Labels
A label lists the settings that aren't the same in every case, in the order they were first written, as in `size=2 mode=a`. A case with none of those is called `default`.

If conditions leave a setting with just one value, it's left out too. That holds at any size for a list that's crossed with the rest of the sweep, and is left with one value by the exclusions that name only its setting. So `mode=a,b * seed=1..1e9 except mode=a or seed=3` starts with `seed=1`. Conditions that are joined by `or` count separately, and an exclusion inside an `if` or an `else` also names the settings that the `if` tests.

To find any other such setting, `parse` tries up to 100,000 combinations, or as many as its `look_ahead` argument says. This is the *look-ahead*. If the sweep has more, such a setting stays in the labels. A stretch that's passed at once (see Size) counts as just the tries that it took. A list that no condition tests doesn't add to that count, unless it's in a `+` or an `else` whose sides set the same name, or is paired with a list that's tested, or with a setting that has one value and only some cases get.

## Folder labels
`sweep.parse(text, folder_labels: true)` gives labels that can name a folder. They're then that sweep's only labels: in a walk, a share or a fetched case, and for `case_labeled`. No case's number or settings change.

A folder label has the ordinary label's settings, in the same order, and `default` stays as it is.
- The settings are joined by commas, as in `size=2,mode=a`, and values have no quotes or escapes.
- Names and values keep their letters and decimal digits, in any script, and `_ - . +`. They also keep a combining mark that follows a letter or a mark that's kept, so `city="दिल्ली"` gives `city=दिल्ली`. A `_` stands in for each other character.
- If several cases would have the same label, the first keeps it. Each of the others ends in a digest and its number, so `tag="a b",a_b` gives `tag=a_b` and `tag=a_b,9ded536de4878c8c,case2`. Where it's names that look alike, such as `a/b` and `a_b`, the case with the names that were written first keeps the label.
- A label has at most 100 bytes in UTF-8. One that would be longer is cut between characters, keeps at least its first 56 bytes, and ends in a digest and its number in the same way. So it's the last settings that are lost.
- The digest is 16 hex digits that come from all of the case's settings, shown or not. So in another sweep, a label that ends in a number fetches a case with the same settings, or fails as unknown. The chance that other settings have the same digest is about 1 in 2^64.

This program is demo/folders.stet:

```stet
// Runs each case in a folder of its own, or runs again just the cases whose folders it's given.
import io
import local/sweep { Case }

const text = `data=sets/train.txt,sets/test.txt * tag="first try",first_try`

fn run(case: Case) {
  io.make_folders("results/{case.label}")
  io.save("results/{case.label}/log", "{case.text("data")} with {case.text("tag")}\n")
}

fn main() {
  experiment = sweep.parse(text, folder_labels: true)
  names = Env.args()
  if names.is_empty() {
    for case in experiment.cases() { run(case) }
  }

  for name in names { run(experiment.case_labeled(name.utf8_lossy())) }
}
```
```sh
stet build demo/folders.stet -o tmp/folders
tmp/folders && LC_ALL=C ls results
rm results/data=sets_test.txt,tag=first_try/log
tmp/folders data=sets_test.txt,tag=first_try  # One case, run again from its folder's name.
cat results/data=sets_test.txt,tag=first_try/log
```
```text
data=sets_test.txt,tag=first_try
data=sets_test.txt,tag=first_try,21bf59c9d41bd3f6,case4
data=sets_train.txt,tag=first_try
data=sets_train.txt,tag=first_try,2cad7fa1172e017a,case2
sets/test.txt with first try
```
**Keep the text with its results.** A label with no number can pass to another case, if an edit changes a setting that it doesn't show, or which of two look-alikes comes first. A label with a number doesn't, but its case gets a new one if an edit renumbers it.

**Some disks take two labels for one folder,** if they differ only in case, as `mode=a` and `mode=A` do, or only in how an accent is typed, as `é` and an `e` with a combining accent do. Such labels get no number, so on those disks their cases would overwrite each other's results.

## Size
Cases are made one at a time and aren't remembered, so `a=1..1e18 * b=1..1e18` starts at once. The demo printed a million cases of five settings in about a second and under 15 MB.

An exclusion is tested as soon as the last setting that it names has a value, and skips all that would have followed. So `mode=a,b * seed=1..1e9 except mode=a` starts at once too. Conditions that are joined by `or` count as separate exclusions, unless they're inside an `and` or a `not`.

After 200 tries in a row that make no case, the iterator looks for a way past the rest. Whatever the size of the ranges, it passes at once over:
- A stretch of a range that a bound or a range with no `by` excludes, as in `seed=1..1e18 except seed<1e18`.
- A stretch of a pair, as in `(mode=a,b * seed=1..1e9) & id=1..2e9 except mode=a`.
- The lists before one that has nothing left, as in `seed=1..1e9 * mode=a,b except mode=a,b`.
- The lists before a `+`, an `if` or an `else` whose branches are excluded, as in `mode=a,b * seed=1..1e9 * (k=1 except mode=a) if mode=a`.

These are still tried value by value. That usually goes at some millions a second, but it can be far slower if a condition is long (see Limits).
- A stretch that only ranges with a `by` exclude between them, as in `n=1..1e9 except n=1..1e9 by 2 or n=2..1e9 by 2`. If such a list is crossed with the rest of the sweep, `parse` waits too, until it has found two of its values for the labels.
- A `$` test of settings that change together, as in `a=1..1e9 & b=1..1e9 except a=$b`.
- A list that leads to no case only because of how two later lists combine, as in `seed=1..1e9 * a=x,y * b=x,y except a=$b or a!=$b`. A list under an `if` combines with those that the `if` tests.
- A stretch of a pair that's excluded only by way of a list that keeps starting again in it, as in `(seed=1..1e9 * m=a,b + k=1) & id=0..2e9 except m=a,b`.
- Repeated values.

Long texts take longer too. Each case is checked against the earlier parts of a `+`, the earlier ranges of a list, and the earlier rows of a pair whose lists all repeat their values. That time grows with the square of their number. A chain of 10,000 parts took from 1 to 25 seconds, a list of 5,000 ranges took 2, and ten paired lists of 20,000 values took 5.

### Counting, fetching, sharing and resuming
These add next to nothing to the time, however long they are, however many there are, and wherever they are in the cross:
- A list that's crossed with the rest of the sweep, repeats no value, and is tested by no condition. So too a pair that no condition tests, if one of its sides is a list that repeats no value.
- Such a list, if it's tested only by exclusions that name just its setting, with single values, bounds or ranges with no `by`.

So `opt=sgd,adam * seed=1..1e9 * momentum=0,0.9 if opt=sgd except seed=13` is counted at once, and any of its cases is fetched at once.

Such tests may also decide what follows a crossed range, as they do in an `if`, in one side of a `+`, or in an exclusion that names other settings too. Then the range takes one try for each stretch between the numbers in those tests, and several such ranges multiply their stretches.

The rest is tried one by one, in every combination, and isn't held in memory:
- A list that's tested with a `$`, or by a range with a `by`. Counting `a=1..1000 * b=1..1000 except a>=$b` took 0.2 seconds.
- A list that repeats a value, or a pair whose sides all do.
- The lists inside a `+`, an `if` or an `else`. So `seed=1..1e9 * (a=1 + b=1)` is quick, and `seed=1..1e9 * a=1 + seed=1..1e9 * b=1` isn't.
- A pair with a `*` or a `+` inside it, if a condition tests a setting of that side.

Even then, these calls pass over what a walk passes over, and go no further than the case that you asked for. So apart from a first pass, reaching a case never takes much longer than walking to it, nor a whole share than a whole walk.

Each call makes that first pass through the sweep's lists and conditions, which took 0.2 seconds for 20,000 exclusions, and 0.5 for a list of 5,000 interleaved ranges. A list that's written out has each of its values tested in that pass. That's quick if its exclusions just list values, but thousands of bounds, ranges or tests that are joined by `and` make it take about as long as a walk of the whole list. For many cases, use one iterator.

### With folder labels
Each label is read back as it's made, to see whether another case has it, so a walk or a share takes up to about three times as long. No condition is tested for that, unless one of the label's names or values looks like another. No cases are remembered, and a range's length doesn't matter. A label that ends in a number takes as long to fetch, or to refuse, as that number does.

A label that has a look-alike needs a search, which tests the sweep's conditions once more. That can slow a share more than a walk, since a share may not have tested them for each case. Values or names that look alike are tried one by one only where a condition rules some of them out, or where alike names share a label. That's done again for each case: with 1,998 of 2,000 alike values excluded, a case took a millisecond. Several such lists multiply their tries if the same condition tests them, or if they're in one pair. The parts of a `+` are tried in turn if their conditions test such a setting.
