// Text such as `2k` looks like an amount, but has none. A bound or a range mustn't quietly miss it.

import ./helpers { labels, refusal }

// Returns the value that the text is refused for.
fn culprit(text: Str) -> Text {
  ending = " is text that starts like a number, so it can't be used with a bound or a range"
    + " (list the values, or write them as plain numbers)"

  message = refusal(text)
  (message.cut_text(": ").1 else message).trim_suffix(ending)
}

test culprit {
  "size=512,1k,2k,4096 except size>1000"       => "1k"
  "size=512,2k,4096 except size>1000"          => "2k"
  "size=512,2k,4096 except size=1000..5000"    => "2k"
  "size=512,1k * direct=true if size>=1024"    => "1k"
  "size=512,1k * cap=600,800 except cap<$size" => "1k"
  "v=1.2.3,1.9,2.1 except v<2"                 => "1.2.3"
  "offset=-1k,0,512 except offset<0"           => "-1k"
}

test "such values can be listed, and other text and settings can be bounded" {
  expect labels("size=512,1k,2k,4096 except size=2k,4096") == ["size=512", "size=1k"]
  expect labels("jobs=auto,1,8 except jobs>4") == ["jobs=auto", "jobs=1"]
  expect labels("size=1k,2k * n=1,2 except n>1") == ["size=1k", "size=2k"]
}
