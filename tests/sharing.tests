// Dealing a sweep's cases to workers, and resuming a run.

import sweep { Share }
import ./helpers { sample }

fn numbers(take share: Share) -> List<Int> { (take share).map(case => case.number) }

test "a walk can start from any number" {
  expect numbers(sweep.parse(sample).cases_from(4)) == [4, 5]
  expect numbers(sweep.parse(sample).cases_from(each(6, Int.max_value()))).is_empty()
}

test "cases are dealt in turn" {
  expect numbers(sweep.parse(sample).share(1, 2)) == [1, 3, 5]
  expect numbers(sweep.parse(sample).share(1, 2, start: 2)) == [3, 5]
  expect numbers(sweep.parse(sample).share(2, 2)) == [2, 4]
  expect numbers(sweep.parse(sample).share(7, 8)).is_empty()
}

test "a start below 1 is refused" {
  start = each(0, Int.min_value())
  expect sweep.parse(sample).cases_from(start) fails :start_below_one(start)
  expect sweep.parse(sample).share(1, 2, start) fails :start_below_one(start)
}

test "a worker that isn't one of the workers is refused" {
  (worker, workers) = each((0, 2), (3, 2), (1, 0), (-1, -1))
  expect sweep.parse(sample).share(worker, workers, each(0, 1)) fails :no_such_worker(
    worker, workers,
  )
}

test "a share that has ended stays that way" {
  var share = sweep.parse(sample).share(2, 2)
  expect List.filled_by(5, _ => share.next()?.number else 0) == [2, 4, 0, 0, 0]
}

test "a share makes each case only when it's asked for" {
  // It would take years to find that there's no second case.
  text = "first=1 + (a=1..1e18 & b=1..1e18 except a=$b)"
  expect sweep.parse(text).share(1, each(1, 2)).first()?.label == "first=1"
  expect sweep.parse(text).case(1).label == "first=1"
}
