import ./value { Number }

type Digit = Int where 0 <= it <= 5
type Written = digit(Digit) | padded(Digit) | span(Digit, Digit)

fn span(first: Int, last: Int) -> Item {
  numbers = [first, last, 1].map(n => Number.read("{n}") else panic("not a number"))
  :range(Range.new(numbers[0], numbers[1], numbers[2]))
}

test "a list with ranges acts like one that's spelled out" (list: [Written], wanted: Digit) {
  var items = List<Item>(), words = List<Text>()
  for written in list {
    match written {
      :digit(n) => {
        items.push(:single(Value.of_word("{n}")))
        words.push("{n}")
      }
      :padded(n) => {
        items.push(:single(Value.of_word("{n}.0")))
        words.push("{n}.0")
      }
      :span(first, more) => {
        items.push(span(first, first + more))
        for n in first..=first + more { words.push("{n}") }
      }
    }
  }

  values = Values.of(items) else {
    expect words.is_empty()
    return
  }

  expect List.filled_by(values.size, i => "{values.at(i)}") == words
  expect values.has_repeats() == (Set.of(words).size < words.size)
  for word in ["{wanted}", "{wanted}.0"] {
    for start in 0..=words.size {
      expect values.find(Value.of_word(word), start)
        == words[start..].find(word).map(i => start + i)
    }
  }
}

test "a list that's too long to count is refused" {
  longest = span(1, Int.max_value())
  expect Values.of([longest])?.size == Int.max_value()
  expect Values.of([longest, :single(:bool(true))]) is none
}
