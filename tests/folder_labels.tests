// Labels that can name a folder.

import sweep
import ./helpers { masked, sample, title, with_folders }

// Returns the labels of a walk, once each has led back to its case.
fn folders(text: Str) -> List<Text> {
  experiment = with_folders(text)
  experiment.cases().map(case => {
    expect experiment.case_labeled(case.label) == case
    masked(case.label)
  })
}

test "a sweep has folder labels if it asks for them, and then no others" {
  (folder, ordinary) = ("size=2,mode=b,depth=5", "size=2 mode=b depth=5")
  expect with_folders(sample).count() == 5 and with_folders(sample).case(4).label == folder
  expect with_folders(sample).case_labeled(folder).number == 4
  expect with_folders(sample).case_labeled(ordinary) fails :unknown_label(ordinary)

  expect sweep.parse(sample).case_labeled(ordinary).number == 4
  expect sweep.parse(sample).case_labeled(folder) fails :unknown_label(folder)
}

test "a folder label fetches the values as they were written" {
  text = `data=sets/train.txt,sets/test.txt * tag="first try",final`
  expect folders(text) == [
    "data=sets_train.txt,tag=first_try",
    "data=sets_train.txt,tag=final",
    "data=sets_test.txt,tag=first_try",
    "data=sets_test.txt,tag=final",
  ]

  case = with_folders(text).case_labeled("data=sets_test.txt,tag=first_try")
  expect (case.number, case.text("data"), case.text("tag")) == (3, "sets/test.txt", "first try")
}

test "names and values keep their letters, their digits and `_ - . +`" {
  builds = folders(`cc="g++",clang * rate=1e-3,-0.5 * batch_size=32,64 * os=linux`)
  expect builds[0] == "cc=g++,rate=1e-3,batch_size=32"
  expect builds[7] == "cc=clang,rate=-0.5,batch_size=64"

  images = folders(`image=ubuntu:22.04,"" * net/depth=2,4`)
  expect images[0] == "image=ubuntu_22.04,net_depth=2" and images[3] == "image=,net_depth=4"

  expect folders(`city=Zürich,"São Paulo"`) == ["city=Zürich", "city=São_Paulo"]
  expect folders(`flags=-O2,"-DN=1,2"`) == ["flags=-O2", "flags=-DN_1_2"]
  expect folders(`名=東京,"٤٢","a🙂\n\"²","u\u{308}",1e+3,true,"../.."`)
    == ["名=東京", "名=٤٢", "名=a____", "名=u\u{308}", "名=1e+3", "名=true", "名=.._.."]
}

test "a letter keeps its combining marks, and any other mark is blurred" {
  expect folders(`city="दिल्ली","กรุงเทพ"`) == ["city=दिल्ली", "city=กรุงเทพ"]
  expect folders(`word="की","का","को"`) == ["word=की", "word=का", "word=को"]
  expect with_folders(`word="की","का","को"`).case_labeled("word=को").number == 3
  expect folders(`w="a \u{301}",b`) == ["w=a__", "w=b"]
}

test "such values still need their quotes, which their ordinary labels have" {
  expect sweep.parse("word=की,का") fails sweep.ParseError { .. }
  expect sweep.parse(`word="की","का"`).case(1).label == `word="की"`
}

test "labels that differ only in case, or in how an accent is typed, get no number" {
  expect folders("mode=a,A") == ["mode=a", "mode=A"]
  expect folders(`w="\u{e9}","e\u{301}"`) == ["w=\u{e9}", "w=e\u{301}"]
}

test "a folder label has the ordinary label's settings, in its order" {
  expect folders("a=1,2 except a=1") == ["default"]
  expect folders(`a=1,"1" except a=1`) == ["default"]
  expect folders(`a="x y" + a="x y" * b=default`) == ["default", "b=default"]
  expect folders("a=1 * b=1 + b=2 * a=2") == ["a=1,b=1", "a=2,b=2"]
  expect folders("a/b=1 * a_b=1,2") == ["a_b=1", "a_b=2"]
}

test "a label of more than 100 bytes is shortened, and ends in its number" {
  (x, e) = ("x".repeat(95), "é".repeat(150))
  text = "note=short,{x},{e}"
  expect folders(text) == ["note=short", "note={x}", "note={"é".repeat(36)},#,case3"]
  expect with_folders(text).case_labeled(with_folders(text).case(3).label).text("note") == e
  expect with_folders(text).case_labeled("note={e}") fails :unknown_label(_)

  start = "note={"x".repeat(72)}"
  expect folders("note={x}a,{x}b") == ["{start},#,case1", "{start},#,case2"]
  expect folders("{x}{x}=1,2") == ["{"x".repeat(77)},#,case1", "{"x".repeat(77)},#,case2"]
}

test "it may be cut between a letter and its mark" {
  experiment = with_folders("w=a,\"{"की".repeat(17)}\"")
  label = "w={"की".repeat(12)}क,d20c9c248439981c,case2"
  expect experiment.case(2).label == label and label.size == 100
  expect experiment.case_labeled(label).number == 2
}

test "of the cases that would share a label, all but the first end in their numbers" {
  expect folders(`tag="a b",a_b,a/b,c`)
    == ["tag=a_b", "tag=a_b,#,case2", "tag=a_b,#,case3", "tag=c"]
  expect folders(`a=1..2,"2",true,"true"`)
    == ["a=1", "a=2", "a=2,#,case3", "a=true", "a=true,#,case5"]
  expect folders("a/b=1 + a_b=1,2") == ["a_b=1", "a_b=1,#,case2", "a_b=2"]
  expect folders("a/b=2 + a_b=1 + a/b=1") == ["a_b=2", "a_b=1,#,case2", "a_b=1"]
}

test "a digest depends on the type and the spelling of a setting that isn't shown" {
  (k, digest) =
    each(("1", "9fd5fa6aead36add"), ("1.0", "a341994908e3df66"), (`"1"`, "3e172abe8a079d2e"))

  expect with_folders("k={k} * " + `tag="a b",a_b`).case(2).label == "tag=a_b,{digest},case2"
}

test "a look-alike that's excluded leaves its label to the next" {
  experiment = with_folders(`tag="a b",a_b * n=1..3 except tag="a b" and n=2`)
  expect experiment.cases().map(case => case.label) == [
    "tag=a_b,n=1",
    "tag=a_b,n=3",
    "tag=a_b,n=1,1c594a9f3f3a156f,case3",
    "tag=a_b,n=2",
    "tag=a_b,n=3,070e090f399d2658,case5",
  ]

  expect experiment.share(2, 2, start: 3).map(title) == ["4. tag=a_b,n=2"]
}

test "a label that has just enough room for its settings is shortened for its number" {
  x = "x".repeat(97)
  expect folders("a={x}/,{x}_") == ["a={x}_", "a={"x".repeat(75)},#,case2"]
}

test "values that look alike need no number if their cases' labels differ" {
  expect folders(`a="x y",x_y & b=1,2`) == ["a=x_y,b=1", "a=x_y,b=2"]
  expect folders(`a="x y",x_y,z except a="x y"`) == ["a=x_y", "a=z"]
  expect folders(`a="x y",x_y * b=1 if a=x_y`) == ["a=x_y", "a=x_y,b=1"]
  expect folders("a/b=1,2 * a_b=1,2")
    == ["a_b=1,a_b=1", "a_b=1,a_b=2", "a_b=2,a_b=1", "a_b=2,a_b=2"]
}

test "a setting can't be mistaken for a case's number" {
  expect folders(`a=1,"1" + a=1 * case2="" + a="1,case2"`)
    == ["a=1", "a=1,#,case2", "a=1,case2=", "a=1_case2"]
}

test "a folder label that's written in any other way is unknown" {
  digest = "72084f572e40811a"  // This is xxHash64 of `n=1 os=linux tag=a_b`.
  label = each(
    "tag=a b,n=1",
    "tag=\"a_b\",n=1",
    "n=1,tag=a_b",
    "tag=a_b",
    "tag=a_b,n=1,",
    "tag=a_b,n=1.0",
    "tag=a_b,n=1,n=1",
    "os=linux,tag=a_b,n=1",
    "tag=a_b,n=1,{digest},case1",
    "tag=a_b,n=2,{digest},case3",
    "tag=a_b,n=1,{digest},case03",
    "tag=a_b,n=1,{digest},case+3",
    "tag=a_b,n=1,{digest},case0",
    "tag=a_b,n=1,{digest},case5",
    "tag=a_b,n=1,{digest},case99999999999999999999",
    "tag=a_b,n=1,0123456789abcdef,case3",
    "tag=a_b,n=1,{digest}",
    "tag=a_b,n=1,case3",
    "{digest},case3",
    "case3",
    ",case3",
    "default",
    "",
  )

  experiment = with_folders(`os=linux * tag="a b",a_b * n=1,2`)
  expect experiment.case_labeled("tag=a_b,n=1,{digest},case3").number == 3
  expect experiment.case_labeled(label) fails :unknown_label(label)
  expect with_folders("a=1,2 except a=1,2")
    .case_labeled(each("default", "a=1")) fails :unknown_label(_)
}

test "a share and a resumed walk have the same folder labels" {
  expect with_folders("opt=sgd,adam * momentum=0,0.9 if opt=sgd")
      .share(1, 2)
      .map(case => case.label)
    == ["opt=sgd,momentum=0", "opt=adam"]

  expect with_folders(`a=1,"1",2`).cases_from(2).map(title)
    == ["2. a=1,3d946842ad2e4570,case2", "3. a=2"]
}

test "a huge sweep starts at once, and its labels are fetched at once" {
  experiment = with_folders("opt=sgd,adam * seed=1..1e9 * momentum=0,0.9 if opt=sgd")
  expect experiment.cases().first()?.label == "opt=sgd,seed=1,momentum=0"
  expect experiment.case_labeled("opt=adam,seed=7").number == 2_000_000_007
}
