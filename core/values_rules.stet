// The terms that a list's claims are written in. None of this is compiled.

part of values

// The entries cover the indexes from 0 up to `size`, with no gaps or overlaps.
spec fn are_laid_out(entries: [Entry], size: Int) -> Bool {
  (every i, entry in entries {
    entry.start == end_of(entries, i) and 0 <= entry.start and entry.end() <= size
  })
    and (every j, later in entries {
      every i in 0..j { entries[i].end() <= later.start }
    })
    and size == end_of(entries, entries.size)
}

// The index that comes after the first few entries.
spec fn end_of(entries: [Entry], count: Int) -> Int {
  previous = entries.get(count - 1) else return 0
  previous.end()
}

spec fn Entry.end(self) -> Int {
  @start + if @item is :range(range) { range.size } else { 1 }
}

// Each single value has just its own indexes, in order.
spec fn lists_singles(singles: Map<Value, List<Int>>, entries: [Entry]) -> Bool {
  (every entry in entries {
    if entry.item is :single(value) {
      singles.get(value) is some(indexes) and indexes.has(entry.start)
    }
  })
    and every value: Value {
      if singles.get(value) is some(indexes) {
        (every j in 0..indexes.size {
          every i in 0..j { indexes[i] < indexes[j] }
        }) and every index in indexes { entries.has(Entry { start: index, item: :single(value) }) }
      }
    }
}

// The ranges are just those of the entries, in order.
spec fn lists_ranges(ranges: [PlacedRange], entries: [Entry]) -> Bool {
  (every entry in entries {
    if entry.item is :range(range) {
      any placed in ranges { placed.start == entry.start and placed.range == range }
    }
  })
    and (every placed in ranges {
      entries.has(Entry { start: placed.start, item: :range(placed.range) })
    })
    and every j, later in ranges {
      every i in 0..j { ranges[i].start + ranges[i].range.size <= later.start }
    }
}
