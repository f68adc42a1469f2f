# Notes

## Rules that must always hold
1. Lists that I pair are equally long, or I'm told that they aren't. None is cut to fit.
2. No case gives one setting two values.
3. I get every case that I described, and never one that I excluded. A conditional setting is there only when its condition holds.
4. The same text always gives me the same cases, in the same order, with the same numbers and settings. It makes no difference how I reach them, which excluded values are passed over, or whether I ask for folder labels. The count is how many cases a walk gives.
5. Each case has one label, which is the same every time and however I reach it. No other case has it, and it fetches its own case. If I ask for folder labels, they're the sweep's only labels.
6. A label has just the settings that vary. The one exception is a setting that only conditions keep from varying: it stays in the labels if finding that out takes more than `look_ahead` tries. That never goes for a crossed list that's left with one value by exclusions that name only its setting (README.md, Labels).
7. A folder label has from 1 to 100 bytes, and nothing but letters, their marks, digits and `_ - . + = ,`.
8. A label that ends in a number doesn't pass to a case with other settings when I edit the sweep, except by a chance of at most one in a billion.
9. Between them, the shares of any number of workers have every case exactly once.
10. A count or a case's number is never cut or wrapped. Past 2^63 − 1 it fails as too large, and a share or a resumed walk ends.
11. I can start on a huge sweep without waiting for all its cases, or holding them in memory. An exclusion doesn't make me wait for the lists that come after the settings it names, which include those that an `if` around it tests. Nor do I wait for a stretch of a range that a bound, or a range with no `by`, excludes by itself, or for a sweep that's crossed with a list that has nothing left. Harder conditions and repeated values may be tried one by one (README.md, Size).
12. Once a call has made its first pass through the lists, reaching a case never takes much longer than walking to it, nor a whole share than a whole walk. A crossed list that repeats no value adds next to nothing, if no condition tests it, or only its own plain exclusions do (README.md, Size). That promise doesn't cover an exclusion that decides what follows a range, as in `seed=1..1e9 * ((k=1 except seed=13) + k=2)`.

## Other rules
### Reading the text
- Empty text is refused. A sweep whose cases are all excluded isn't.
- Parentheses, `not` and `else` can nest 100 deep, so that no text can overflow the stack.
- A name starts with a letter or `_`, and goes on like text without quotes. It can't be `and`, `by`, `else`, `except`, `if`, `not` or `or`, though a value can.
- Names and text are compared exactly, with no folding of case or accents.
- A word whose exponent is beyond about 2^55 is text, since its amount couldn't be compared exactly.

### Lists and ranges
- A range that gives a setting its values steps by 1 unless it says otherwise. One with a fraction at either end needs a step, and so does one that counts down.
- A range's step is always an amount, so `by 1.50` is accepted.
- A range's values are spelled plainly, so `01..03` gives `1`, `2` and `3`.
- A range's values have to fit in an Int when counted in units of their last decimal place, of which there can be 18. That doesn't limit the ends of a condition's range that has no `by`.
- A list, or a side of a pair, can have as many values as an Int can count. A whole sweep has no limit.
- A repeated value keeps its position for pairing. Repeated cases are dropped afterward.

### Conditions
- Only numbers are less or greater than anything, and such a test is refused for a setting that's never a number.
- A bound such as `n>7` is accepted even if no value passes it, since it names no value.
- A condition is checked against the lists that it can test as they're written, before any exclusion. So it may name a value that's been excluded, and an excluded version, or text that starts like a number, still gets a bound refused. The message names the first such value.

### Folder labels
- A case that's excluded, or that only has a value like another's, puts no number on another case's label.
- A shortened label may be cut between a letter and its marks.
- For rule 8, settings are the same if they have the same names, types and spellings, in any order. So `1`, `1.0` and `"1"` give three digests.

### Failures
- If both a worker and a start are wrong, the worker is reported.
- A label that no case has fails as unknown, and never as too large, however large the sweep is.
