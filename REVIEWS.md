# Reviews

## 2027-01-09, at d0ad7d8
I found no wrong answer and no panic. There are two bugs, both in the speed of folder labels.

### What I tried
All of it went through a built caller that isn't committed.
- About 54,000 generated sweeps against a model that I wrote from README.md, with both kinds of label: the walk, the count, a share, and fetching by number, by label and by made-up labels. They had every operator, repeats, names and values that look alike, and long labels. None differed.
- About 1,900 sweeps with up to three ranges of up to 2^63 − 1 values. Their first 300 cases matched a share's, and their last cases were fetched by number and by label. Four more didn't give those first cases within a second. I read two of them, and README.md lists their kind as slow.
- About 58,000 damaged texts, odd numbers and quoted text, ranges at the ends of an Int, 100 levels of nesting and 5,000 settings.
- The same long sweeps with and without folder labels, to compare the times.

### Bugs
For both, the right answer is the same cases in about three times the ordinary walk's time, as README.md says under "With folder labels". Its only exception is for values or names that look alike, and these sweeps have none.

**1. With folder labels, a long exclusion makes a walk take minutes.** Leave out 5,000 seeds that have already been run, and walk the 250,000 cases that are left:

    opt=sgd,adam * lr=0.1,0.01,0.001,0.0001,0.00001 * seed=1..30000 except seed=3,6,9,…,15000

The list is written out, as `seq -s, 3 3 15000` prints it. The walk took **114 seconds** with `folder_labels: true`, and 0.2 without. As many cases with folder labels and no exclusion (`seed=1..25000`) took 0.4. Shares are slowed too, as are lists of text and tests that are joined by `or`:

| Input | Ordinary | Folder |
|-|-|-|
| `seed=1..20000 except seed=3,6,…,3000` | 0.02 s | 1.5 s |
| `seed=1..20000 except seed=3,6,…,15000` | 0.02 s | 7.1 s |
| `seed=1..20000 except seed=3 or seed=6 or … or seed=3000` | 0.23 s | 4.9 s |
| `file=data/f1.txt,…,data/f10000.txt * seed=1..10`, except the 5,000 even files | 0.06 s | 13 s |
| Worker 1 of 100 in `seed=1..1e6 except seed=3,6,…,15000` | 0.05 s | 4.7 s |

**2. With folder labels, a long `+` whose parts have conditions takes up to 50 times as long.** This is the lesser one, since it takes hundreds of parts. Join `(a=1..1000 * b=1..3 except a!=K)` by `+`, for K from 1 to 1,000, and walk its 3,000 cases. That took **24 seconds** with folder labels, and 0.5 without. `m=1..1000 * (lr=1,2 if m=1 + … + lr=1,2 if m=1000)` took 7.6 seconds, and 0.65 without.

### For the owner to decide
README.md or NOTES.md names each of these, so I don't count them as bugs. I saw each one, and each could hurt a user.
1. **After an edit, a folder's name can belong to another case, with no warning.** Let X be 95 letters `x`. In `data=X1,X2 * seed=1..2`, the folder `data=xx…x,case3` is X2 with seed 1. With `seed=1..3`, the same name is X1 with seed 3, so running again overwrites another case's results. Short labels do it too: `op=_` fetches `<` in `op="<",">"`, and `=` in `op="=","<",">"`. Should such a label end in something that comes from its settings, and not in its number?
2. **`mode=a,A` gives `mode=a` and `mode=A`.** On a disk that ignores case, the two cases would write in one folder. This is an open question in NOTES.md.
3. **Words with combining marks lose them.** `word="की","का","को"` gives `word=क_`, `word=क_,case2` and `word=क_,case3`, so item 1 applies to ordinary Hindi words. This is the other open question.
4. **Some versions are silently taken as amounts.** `python=3.9,3.11,3.12 except python>3.11` drops 3.9, and `v=0.1,0.9,0.10 except v=0.1` drops 0.10.
5. **More seeds can rename every folder.** `mode=a,b * seed=1..1000 except mode=b and seed>0` starts with `seed=1`. With `seed=1..200000`, it starts with `mode=a,seed=1`, since the look-ahead gives up.
6. **With many tested settings, the first case is slow to come.** Cross `a1=true,false` to `a100=true,false`, and exclude `a1=true and a2=true`, and so on for each two neighbors. The first case took 5 seconds with ordinary labels, and 25 with 300 settings. Every job of an array would wait that long. README.md allows `parse` 100,000 tries, but doesn't say that they can take so long.
