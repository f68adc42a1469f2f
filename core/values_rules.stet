// The terms that a list's claims are written in. None of this is compiled.

part of values

// The runs cover the indexes from 0 up to `size`, with no gaps or overlaps.
spec fn are_laid_out(runs: [Run], size: Int) -> Bool {
  (every i, run in runs {
    run.start == end_of(runs, i) and 0 <= run.start and run.end() <= size
  })
    and (every j, later in runs {
      every i in 0..j { runs[i].end() <= later.start }
    })
    and size == end_of(runs, runs.size)
}

// The index that comes after the first few runs.
spec fn end_of(runs: [Run], count: Int) -> Int {
  previous = runs.get(count - 1) else return 0
  previous.end()
}

spec fn Run.end(self) -> Int {
  @start + if @item is :range(range) { range.size } else { 1 }
}

// Each single value has just its own indexes, in order.
spec fn lists_singles(singles: Map<Value, List<Int>>, runs: [Run]) -> Bool {
  (every run in runs {
    if run.item is :single(value) {
      singles.get(value) is some(indexes) and indexes.has(run.start)
    }
  })
    and every value: Value {
      if singles.get(value) is some(indexes) {
        (every j in 0..indexes.size {
          every i in 0..j { indexes[i] < indexes[j] }
        }) and every index in indexes { runs.has(Run { start: index, item: :single(value) }) }
      }
    }
}

// The ranges are just those of the runs, in order.
spec fn lists_ranges(ranges: [(Int, Range)], runs: [Run]) -> Bool {
  (every run in runs {
    if run.item is :range(range) { ranges.has((run.start, range)) }
  })
    and (every entry in ranges { runs.has(Run { start: entry.0, item: :range(entry.1) }) })
    and every j, later in ranges {
      every i in 0..j { ranges[i].0 + ranges[i].1.size <= later.0 }
    }
}
