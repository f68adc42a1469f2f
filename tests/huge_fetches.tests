// Counting and fetching in sweeps that would take years to walk.

import sweep
import ./helpers { fetched, title }
import ./long_texts { multiples, numbers, series }

const last = Int.max_value()

fn count(text: Str) -> Int { sweep.parse(text).count() }

test "a list that no condition tests isn't walked" {
  text = "opt=sgd,adam * seed=1..1e9 * momentum=0,0.9 if opt=sgd"
  expect count(text) == 3_000_000_000
  expect fetched(sweep.parse(text), 2_000_000_000) == "opt=sgd seed=1000000000 momentum=0.9"
  expect fetched(sweep.parse(text), 2_000_000_007) == "opt=adam seed=7"
  expect sweep.parse(text).case(last) fails :past_the_end(last, 3_000_000_000)

  digits = "a=0..99 * b=0..99 * c=0..99 * d=0..99 * e=0..99 * f=0..99"
  expect count(digits) == 1_000_000_000_000
  expect fetched(sweep.parse(digits), 123_456_789_012) == "a=12 b=34 c=56 d=78 e=90 f=11"
}

test "nor is a pair, if one of its sides repeats no value" {
  text = "(id=1..1e9 & port=1e9..1 by -1) * m=a,b"
  expect count(text) == 2_000_000_000
  expect fetched(sweep.parse(text), 1_999_999_999) == "id=1000000000 port=1 m=a"
  expect count("(n=1..1e9 + n=1..1e9) & (m=a,b * seed=1..1e9)") == 2_000_000_000
}

test "nor is a list of several ranges and values that don't meet" {
  expect count("n=x,0,1.0,1..1e12 by 2,2..1e12 by 2,0.5..1e12 by 1") == 2_000_000_000_003
}

test "such lists may be anywhere among the ones that are tested" {
  text = "x=1..1e4 * a=1..10 * (y=1..1e4 * b=1..10 except a>=$b) * z=1..1e9"
  expect count(text) == 45 * 100_000_000_000_000_000
  expect fetched(sweep.parse(text), 45 * 100_000_000_000_000_000)
    == "x=10000 a=9 y=10000 b=10 z=1000000000"
  expect count("x=1..1e18 * a=x,y * y=1..1e18 * b=x,y except a=$b or a!=$b") == 0
}

test "there may be any number of them" {
  (xs, ys) = (series("x#=0,1", numbers(0, 19), " * "), series("y#=0,1", numbers(0, 29), " * "))
  text = "{xs} * a=1..30 * {ys} * b=1..30 except a>=$b"
  expect count(text) == 435 * (1 << 50)
  expect sweep.parse(text).case(435 * (1 << 50)).int("a") == 29

  wide = sweep.parse(series("x#=0..1e18", numbers(0, 499), " * "))
  expect wide.count() fails :too_large
  expect wide.case(last).int("x498") == 9
}

test "a range isn't walked if only its own plain exclusions test it" {
  text = "seed=1..1e9 * (model=s * rate=1,2 + model=s,l * rate=2) except seed=13 or seed>9e8"
  expect count(text) == 2_699_999_997
  expect fetched(sweep.parse(text), 37) == "seed=14 model=s rate=1"
  expect sweep.parse(text).cases_from(2_699_999_997).map(case => case.label)
    == ["seed=900000000 model=l rate=2"]

  expect count("n=1e18..1 by -1 except n!=5..1e17 or (n>9 and not n>=20) or n=7,21.0")
    == 100_000_000_000_000_000 - 16

  expect count("p=0..1 by 1e-18 except p=1e-30..0.4999999999999999995") == 500_000_000_000_000_002
  expect count("n=x,1..1e18,-1e18..0 except n<=-7") == 1_000_000_000_000_000_008
  expect count("id=1..1e18 & port=1e18..1 by -1 except id<=9 or port=5")
    == 1_000_000_000_000_000_000 - 10
  expect count("a=1..1e9 * b=1..1e9 * n=1..1e18 except a=$b or n<5 or n>=5") == 0
}

test "there may be any number of those ranges, and of their exclusions" {
  holes = series(" except x#=2,4", numbers(0, 38), "")
  expect count(series("x#=1..5", numbers(0, 38), " * ") + holes) == 3.pow(39)

  excluded = series("#", multiples(1000, 3_000_000), each(",", " except seed="))
  text = "seed=1..1e18 except seed={excluded}"
  expect count(text) == 1_000_000_000_000_000_000 - 3000
  expect fetched(sweep.parse(text), 999 * 2000 + 1) == "seed=2000001"
}

test "one test may have thousands of ranges" {
  ranges = series("#001..#010", numbers(0, 4999))
  expect count("seed=1..1e18 except seed={ranges}") == 1_000_000_000_000_000_000 - 50_000
  expect count("seed=1..1e18 except seed!={ranges}") == 50_000
}

test "a list that's paired with a range may have a long exclusion" {
  files = series("data/f#.txt", numbers(1, 50_000))
  done = series("data/f#.txt", multiples(2, 50_000))
  experiment = sweep.parse("id=1..50000 & file={files} except file={done}")
  expect experiment.case(1).label == "id=1 file=data/f1.txt"
  expect experiment.count() == 25_000
  expect experiment.case_labeled("id=49999 file=data/f49999.txt").number == 25_000
  expect experiment.share(2, 100).count() == 250

  (rates, tried) = (series("#", multiples(7, 140_000)), series("#", multiples(14, 140_000)))
  expect sweep.parse("id=1..20000 & lr={rates} except lr={tried}").case(1).label == "id=1 lr=7"
}

test "or it may have thousands of exclusions of one value each" {
  files = series("f#", numbers(1, 60_000))
  done = series("file=f#", multiples(2, 60_000), each(" or ", " except "))
  text = "id=1..60000 & file={files} except id=3..4 or {done} or id=1 or file=f5 and id=5"
  expect sweep.parse(text, look_ahead: 0).case(1).label == "id=7 file=f7"
}

test "a range that decides what follows it takes one try for each stretch" {
  text = "seed=1..1e18 * ((k=1 except seed=13) + k=2) except seed>9e17"
  expect count(text) == 1_799_999_999_999_999_999
  expect fetched(sweep.parse(text), 1_799_999_999_999_999_998) == "seed=900000000000000000 k=1"

  expect count("n=1..1e18 * m=a,b if n<=100") == 1_000_000_000_000_000_100
  expect count("a=1..1e9 * b=1..1e9 except a>5 and b=3..7") == 999_999_995_000_000_025
}

test "a count that's too large fails, but the earlier cases can be fetched and shared" {
  experiment = sweep.parse("a=1..1e18 * b=1..1e18")
  expect experiment.count() fails :too_large
  expect experiment.case(1_000_000_000_000_000_001).label == "a=2 b=1"
  expect experiment.share(2, 1_000_000_000_000_000_000).map(case => case.label)
    == List.filled_by(10, i => "a={i + 1} b=2")

  expect experiment.cases_from(last).map(title) == ["{last}. a=10 b=223372036854775807"]
  expect count("a=1..1e18 * b=1..1e18 * m=x except m=x") == 0
}

test "a label fails as too large just if its case's number would be" {
  experiment = sweep.parse("a=1..1e18 * b=1..1e18" + each("", " * k=1 if a<20", " except a=50"))
  ending = experiment.case(1).label.trim_prefix("a=1 b=1")
  expect experiment.case_labeled("a=10 b=1{ending}").number == 9_000_000_000_000_000_001
  expect experiment.case_labeled("a=10 b=223372036854775807{ending}").number == last
  expect experiment.case_labeled("a=10 b=223372036854775808{ending}") fails :too_large
  expect experiment.case_labeled("a=11 b=1{ending}") fails :too_large
  expect experiment.case_labeled("a=11 b=0{ending}") fails :unknown_label(_)
}

test "so it does when the lists that are too long come last" {
  experiment = sweep.parse("m=x,y,x * a=1..1e18 * b=1..1e18")
  expect experiment.case_labeled("m=x a=2 b=1").number == 1_000_000_000_000_000_001
  expect experiment.case_labeled("m=y a=1 b=1") fails :too_large
}

test "the count may be the largest number, and no more" {
  expect count(each("n=1..{last}", "a=1..7 * b=1..{last / 7}")) == last
  expect count("a=1..7 * b=1..{last / 7} * k=1 if a=1") == last

  experiment = sweep.parse("a=1,2 * b=1..{1 << 62}" + each("", " * k=1 if a=1"))
  expect experiment.count() fails :too_large
  expect experiment.cases_from(last - 1).map(case => case.number) == [last - 1, last]
}

test "a count fails as soon as it's known to be too large" {
  free = each("a=1..1e18 * b=1..1e18", "a=1..1e18")
  expect count("c=1..1e9 * d=1..1e9 * {free} except c=$d") fails :too_large
}

test "an early case doesn't wait for a count that would be slow" {
  text = "a=1..1e9 * b=1..1e9 except a=$b"
  expect fetched(sweep.parse(text), 3) == "a=1 b=4"
  expect fetched(sweep.parse("seed=1..1e9 * {text}"), 3) == "seed=1 a=1 b=4"

  var share = sweep.parse(text).share(2, 3)
  expect List.filled_by(2, _ => share.next()?.label else "") == ["a=1 b=3", "a=1 b=6"]
}

test "what a walk passes at once is passed at once" {
  expect count("a=1,2 * b=1..1e18 except b>$a") == 3
  expect count("a=1..1e9 * b=1..1e9 * m=x,x except a=$b or m=x") == 0
  expect fetched(sweep.parse("(m=a,b * seed=1..1e9) & id=1..2e9 except m=a"), 2)
    == "m=b seed=2 id=1000000002"
}

test "the rest is tried one by one" {
  set_time_limit(120s)
  text = "a=1..1000 * b=1..1000 except a>=$b"
  expect count(text) == 499_500
  expect fetched(sweep.parse(text), 499_500) == "a=999 b=1000"
}
