# Notes

## Open questions
- **Does rule 12 cover the pass that each call first makes through the lists?** A list that's written out has all its values tested then. So if it has thousands of bounds, ranges or tests that are joined by `and`, fetching case 1 takes about as long as walking the whole list, and not as long as walking to case 1 (README.md, Size).

## Rules that must always hold
1. Lists that I pair are equally long, or I'm told that they aren't. None is cut to fit.
2. No case gives one setting two values.
3. I never get a case that I excluded, and a conditional setting is there only when its condition holds.
4. I get every other case that I described.
5. The same text always gives me the same cases, in the same order.
6. No two cases have the same label, whether it's an ordinary one or a folder label, and a label has just the settings that vary. The one exception is a setting that only conditions keep from varying: it stays in the labels if finding that out takes more than `look_ahead` tries. That never goes for a crossed list that's left with one value by exclusions that name only its setting (README.md, Labels).
7. I can start on a huge sweep without waiting for all its cases, or holding them in memory. An exclusion doesn't make me wait for the lists that come after the settings it names. Nor do I wait for a stretch of a range that a bound, or a range with no `by`, excludes by itself, or for a sweep that's crossed with a list that has nothing left. Harder conditions and repeated values may be tried one by one (README.md, Size).
8. Passing over excluded values never changes which cases I get, their order or their numbers.
9. Between them, the shares of any number of workers have every case exactly once.
10. However I reach a case, it has the same number, label and settings, and the count is how many cases a walk gives.
11. A count or a case's number is never cut or wrapped. Past 2^63 − 1 it fails as too large, and a share or a resumed walk ends.
12. Reaching a case never takes much longer than walking to it, nor a whole share than a whole walk. A crossed list that repeats no value adds next to nothing, if no condition tests it, or only its own plain exclusions do (README.md, Size). That promise doesn't cover an exclusion that decides what follows a range, as in `seed=1..1e9 * ((k=1 except seed=13) + k=2)`.
13. A folder label has from 1 to 100 bytes, and nothing but letters, their marks, digits and `_ - . + = ,`.
14. Asking for folder labels changes no case's number or settings. They're then the sweep's only labels, however I reach a case, and each one fetches its own case.
15. A label that ends in a number doesn't pass to a case with other settings when I edit the sweep, except by a chance of at most one in a billion.

## Other rules
- Rule 6 outranks the form of a folder label. Where cases would share one, the first keeps it, and the others end in their numbers, as every shortened label does. A case that's excluded, or that only has a value like another's, causes no number.
- If such cases have different names, as `a/b=1 + a_b=1` do, the label goes to the names that were written first, even if their case comes later.
- Folder labels that differ only in case, or only in how an accent is typed, are different labels, and get no number.
- A shortened label may be cut between a letter and its marks.
- For rule 15, settings are the same if they have the same names, types and spellings, in any order. So `1`, `1.0` and `"1"` give three digests.
- `parse` never gives up on a crossed list that its own exclusions may leave with one value, since steady labels are worth that rare wait. So it tries every value of `n=1..1e9 except n=2..1e9 by 2 or n=3..1e9 by 2` before the first case.
- A later start is a case's number in the whole sweep, and not a position in a share.
- If both a worker and a start are wrong, the worker is reported.
- A label that no case has fails as unknown, and never as too large, however large the sweep is.
- A name starts with a letter or `_`, and goes on like text without quotes. It can't be `and`, `by`, `else`, `except`, `if`, `not` or `or`, though a value can.
- Names and text are compared exactly, with no folding of case or accents.
- A word whose exponent is beyond about 2^55 is text, since its amount couldn't be compared exactly.
- One list may mix types, as in `jobs=auto,1,8`. Only numbers are less or greater than anything, and such a test is refused for a setting that's never a number.
- A range's step is always an amount, so `by 1.50` is accepted. A version, or text that starts like a number, counts among a setting's values if it's in a list that the condition can test, even one that's been excluded. The message names the first such value.
- For rules 6 and 7, an exclusion inside an `if` or an `else` also names the settings that the `if` tests.
- A bound such as `n>7` is accepted even if no value passes it, since it names no value. A condition's values are looked for in the lists as they're written, before any exclusion.
- A range that gives a setting its values steps by 1 unless it says otherwise. One with a fraction at either end needs a step, and so does one that counts down.
- A range's values are spelled plainly, so `01..03` gives `1`, `2` and `3`. They have to fit in an Int when counted in units of their last decimal place, of which there can be 18. That doesn't limit the ends of a condition's range that has no `by`.
- A list, or a side of a pair, can have as many values as an Int can count. A whole sweep has no limit.
- A case that the text gives twice, as `a=1,2 + a=2,3` does, comes once, in its first place, since two such cases couldn't have different labels.
- A number keeps its spelling, so `1` and `1.0` are two values, even though a condition matches both.
- A condition inside a pair is refused, since dropping a case from one side would shift its partners. It can go after the pair.
- A repeated value keeps its position for pairing. Repeated cases are dropped afterward.
- Parentheses, `not` and `else` can nest 100 deep, so that no text can overflow the stack.
- A very long text may take the times that README.md gives under Size.
- Empty text is refused. A sweep whose cases are all excluded isn't, and yields nothing.
