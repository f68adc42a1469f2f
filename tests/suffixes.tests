// Text such as `2k` looks like an amount, but has none. A bound or a range mustn't quietly miss it.

import ./helpers { labels, refusal }

// Returns the value that the text is refused for.
fn culprit(text: Str) -> Text {
  ending = " is text that starts like a number, so it can't be used with a bound or a range"
    + " (list the values, or write them as plain numbers)"

  message = refusal(text)
  (message.cut_text(": ").1 else message).trim_suffix(ending)
}

test culprit {
  "size=512,1k,2k,4096 except size>1000"       => "1k"
  "size=512,2k,4096 except size>1000"          => "2k"
  "size=512,2k,4096 except size=1000..5000"    => "2k"
  "size=512,1k * direct=true if size>=1024"    => "1k"
  "size=512,1k * cap=600,800 except cap<$size" => "1k"
  "v=1.2.3,1.9,2.1 except v<2"                 => "1.2.3"
  "offset=-1k,0,512 except offset<0"           => "-1k"
}

test "such values can be listed, and other text and settings can be bounded" {
  expect labels("size=512,1k,2k,4096 except size=2k,4096") == ["size=512", "size=1k"]
  expect labels("jobs=auto,1,8 except jobs>4") == ["jobs=auto", "jobs=1"]
  expect labels("size=1k,2k * n=1,2 except n>1") == ["size=1k", "size=2k"]
}

// Each has a `#` among the values that a bound or a range tests.
const bounded: List<Text> = [
  "n=1,# except n<2",
  "n=#,1 * k=1 if n>=1",
  "n=1,# except n=0..2",
  "n=1,# except n!=1..3 by 2",
  "n=1,# except not (n=1 or n<=0)",
  "n=1 + n=# except n>0",
  "n=1,# & k=1,2 except n>0",
  "n=1,# * k=1,2 except n<$k",
  "n=1,# * k=1,2 except k>$n",
  "k=1,2 * n=1 if k=1 else n=# except n>0",
  "(n=1,# except n=#) except n>0",
  "n=1,# * (k=1 + (k=2 except n>0))",
]

test "wherever a version is refused, so is just the text that starts like a number" {
  text = bounded[each(0..bounded.size)]
  expect refusal(text.replace("#", "3.10")).contains("3.10 is a version")

  for digit in 0..=9 {
    for value in ["{digit}k", "-{digit}k", "\"{digit}\"", "{digit}:00"] {
      expect culprit(text.replace("#", value)) == value
    }
  }

  for value in ["auto", "k2", "-O2", "-", "--1", ".5k", `"+1k"`, `" 1"`, `""`, `"٤k"`, "true"] {
    expect (value, refusal(text.replace("#", value))) == (value, "accepted")
  }
}

test "a setting that has only such text is refused for it too" {
  expect culprit("size=1k,2k except size>1000") == "1k"
}

test "a refusal names the first value that can't be bounded" {
  expect refusal("n=1,3.10,2k except n>0").contains(": 3.10 is a version")
  expect culprit(each("n=1,2k,3.10 except n>0", "n=1 + n=2k + n=3.10 except n>0")) == "2k"
}
