# Reviews

## 2027-01-09, at d0ad7d8
I found no wrong answer and no panic. There are two bugs, both in the speed of folder labels.

### What I tried
All of it went through a built caller that isn't committed.
- About 54,000 generated sweeps against a model that I wrote from README.md, with both kinds of label: the walk, the count, a share, and fetching by number, by label and by made-up labels. They had every operator, repeats, names and values that look alike, and long labels. None differed.
- About 1,900 sweeps with up to three ranges of up to 2^63 − 1 values. Their first 300 cases matched a share's, and their last cases were fetched by number and by label. Four more didn't give those first cases within a second. I read two of them, and README.md lists their kind as slow.
- About 58,000 damaged texts, odd numbers and quoted text, ranges at the ends of an Int, 100 levels of nesting and 5,000 settings.
- The same long sweeps with and without folder labels, to compare the times.

### Bugs
For both, the right answer is the same cases in about three times the ordinary walk's time, as README.md says under "With folder labels". Its only exception is for values or names that look alike, and these sweeps have none.

**1. With folder labels, a long exclusion makes a walk take minutes.** Leave out 5,000 seeds that have already been run, and walk the 250,000 cases that are left:

    opt=sgd,adam * lr=0.1,0.01,0.001,0.0001,0.00001 * seed=1..30000 except seed=3,6,9,…,15000

The list is written out, as `seq -s, 3 3 15000` prints it. The walk took **114 seconds** with `folder_labels: true`, and 0.2 without. As many cases with folder labels and no exclusion (`seed=1..25000`) took 0.4. Shares are slowed too, as are lists of text and tests that are joined by `or`:

| Input | Ordinary | Folder |
|-|-|-|
| `seed=1..20000 except seed=3,6,…,3000` | 0.02 s | 1.5 s |
| `seed=1..20000 except seed=3,6,…,15000` | 0.02 s | 7.1 s |
| `seed=1..20000 except seed=3 or seed=6 or … or seed=3000` | 0.23 s | 4.9 s |
| `file=data/f1.txt,…,data/f10000.txt * seed=1..10`, except the 5,000 even files | 0.06 s | 13 s |
| Worker 1 of 100 in `seed=1..1e6 except seed=3,6,…,15000` | 0.05 s | 4.7 s |

**2. With folder labels, a long `+` whose parts have conditions takes up to 50 times as long.** This is the lesser one, since it takes hundreds of parts. Join `(a=1..1000 * b=1..3 except a!=K)` by `+`, for K from 1 to 1,000, and walk its 3,000 cases. That took **24 seconds** with folder labels, and 0.5 without. `m=1..1000 * (lr=1,2 if m=1 + … + lr=1,2 if m=1000)` took 7.6 seconds, and 0.65 without.

### For the owner to decide
README.md or NOTES.md names each of these, so I don't count them as bugs. I saw each one, and each could hurt a user.
1. **After an edit, a folder's name can belong to another case, with no warning.** Let X be 95 letters `x`. In `data=X1,X2 * seed=1..2`, the folder `data=xx…x,case3` is X2 with seed 1. With `seed=1..3`, the same name is X1 with seed 3, so running again overwrites another case's results. Short labels do it too: `op=_` fetches `<` in `op="<",">"`, and `=` in `op="=","<",">"`. Should such a label end in something that comes from its settings, and not in its number?
2. **`mode=a,A` gives `mode=a` and `mode=A`.** On a disk that ignores case, the two cases would write in one folder. This is an open question in NOTES.md.
3. **Words with combining marks lose them.** `word="की","का","को"` gives `word=क_`, `word=क_,case2` and `word=क_,case3`, so item 1 applies to ordinary Hindi words. This is the other open question.
4. **Some versions are silently taken as amounts.** `python=3.9,3.11,3.12 except python>3.11` drops 3.9, and `v=0.1,0.9,0.10 except v=0.1` drops 0.10.
5. **More seeds can rename every folder.** `mode=a,b * seed=1..1000 except mode=b and seed>0` starts with `seed=1`. With `seed=1..200000`, it starts with `mode=a,seed=1`, since the look-ahead gives up.
6. **With many tested settings, the first case is slow to come.** Cross `a1=true,false` to `a100=true,false`, and exclude `a1=true and a2=true`, and so on for each two neighbors. The first case took 5 seconds with ordinary labels, and 25 with 300 settings. Every job of an array would wait that long. README.md allows `parse` 100,000 tries, but doesn't say that they can take so long.

## 2027-01-09, at 287187d
I looked where the review above didn't, and found no wrong case and no panic. There are three bugs: two long waits with ordinary labels, and a garbled message. The code hasn't changed since that review, so its bugs are still open too.

### What I tried
All of it went through built callers that aren't committed.
- 40,000 generated sweeps whose numbers have odd spellings, up to 30 decimal places, or are near the ends of an Int, against exact fractions. They agreed on which texts are refused, about half of them, and on the cases of the rest.
- About 14,000 generated sweeps with ranges of hundreds or thousands of values, which is enough to set off the shortcuts. Counts, fetches and shares matched a walk, with both kinds of label, and none took much longer than a whole walk.
- The time to parse, to reach case 1 and to walk, with long lists, pairs and exclusions, and with exclusions inside deep `else` and `+` branches.
- `case.int`, `float`, `bool` and `text` at their edges, and the wording and positions of errors.
- A separate project that gets the package by `stet add`, with 16 tasks that share one sweep, and iterators that are copied midway or used past their end.

### Bugs
**1. If a range is paired with a list that has a long exclusion, fetching case 1 takes a minute.** Give 50,000 files an id each, and leave out the 25,000 that have been run. Both lists are written out:

    id=1..50000 & file=data/f1.txt,…,data/f50000.txt except file=data/f2.txt,data/f4.txt,…,data/f50000.txt

`case(1)` should come about as soon as a walk gives it, by rule 12 in NOTES.md: "Reaching a case never takes much longer than walking to it, nor a whole share than a whole walk." It gave the right case after **66 seconds**, though the whole walk takes 0.03. `count`, `case_labeled` and `share` wait as long, so every job of an array would. README.md allows each call a pass through the lists and conditions, but gives 0.2 seconds for 20,000 exclusions.

| Input, with every other value of the list excluded | Whole walk | `case(1)` |
|-|-|-|
| The above, with 10,000 files | 0.006 s | 2.5 s |
| The above, with 20,000 files | 0.015 s | 11 s |
| `id=1..20000 & lr=7,14,…,140000` | 0.012 s | 17 s |
| 20,000 files, with the ids written out and not as a range | 0.011 s | 0.008 s |

**2. `parse` takes most of a minute if a long list excludes the start of a range.** This is a lesser one, since it takes a megabyte of text, and a range would avoid it.

    seed=1..1e6 except seed=1,2,3,…,200000

It should start in under a second, as it does if the list is `3,4,…,200002`. `parse` took **50 seconds**, and 11 with 100,000 seeds. Walking all 800,000 cases then took 0.3. NOTES.md lets `parse` try such a list's values one by one, but README.md says that goes "at some millions a second", and this is 4,000.

**3. The message for a bad escape is garbled.** This is only a nuisance. For `dir="C:\data"`, printing the error as `"{error}"` should list the escapes as README.md does, ending in `\u{hex}`. Its `message` field does, but this is what's printed:

    expected one of the escapes \" \\ \n \t or \u{5c}u{hex}, on line 1, column 9

The demo logs the same list as `\x5c\x22 \x5c\x5c \x5cn \x5ct or \x5cu{5c}u{hex}`.

### For the owner to decide
README.md or NOTES.md gives the rule behind each of these, so I don't count them as bugs. I saw each one, and none is in the list above.
1. **A range of versions silently gives a wrong one.** `go=1.18..1.22 by 0.01` gives 1.18, 1.19, **1.2**, 1.21 and 1.22, so a build matrix would run Go 1.2 and never 1.20.
2. **A bound silently keeps values that only look like numbers.** `size=512,1k,2k,4096 except size>1000` keeps `2k`, and `v=1.2.3,1.9,2.1 except v<2` keeps `1.2.3`. A bound is refused only if the setting is never a number.
3. **Excluding many single cases makes `parse` slow.** Take `m=a,b * seed=1..1e6 except m=a and seed=7 or m=a and seed=14 or …`. `parse` took 3 seconds with 1,000 such cases, 28 with 5,000 and 113 with 20,000. This is the look-ahead of item 6 above, but with just two settings.
4. **A walk can take long where a share of the same cases doesn't.** `n=1..1e7 * gpus=1,2,4 * batch=32,64 except n>100 and gpus<8 and batch>16` has 600 cases. `cases()` took 21 seconds to end, and `share(1, 1)` under a millisecond. README.md lists two later lists that combine as slow.
5. **A Windows path can silently change.** `dir="C:\temp\new"` is accepted, with a tab and a line break in it.
