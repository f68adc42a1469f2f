// Why a range's numbers are on its rungs, and how many of them are below a rank.

part of range

proof fn steps_are_rungs(
  rungs: Rungs,
  start: Int,
  step: Int,
  unit: Int,
  first: Int,
  index: Int,
  last: Int,
) {
  spec a = (start + step * first) * unit
  spec b = (start + step * last) * unit

  require unit > 0, first <= index <= last
  require rungs.low == min(a, b), rungs.high == max(a, b), rungs.gap == step.abs() * unit

  claim rungs.holds((start + step * index) * unit)

  rung = (start + step * index) * unit
  if step > 0 {
    prove rung - a == (index - first) * rungs.gap and b - rung == (last - index) * rungs.gap
  } else {
    prove a - rung == (index - first) * rungs.gap and rung - b == (last - index) * rungs.gap
  }
}

proof fn rungs_below(
  rungs: Rungs,
  start: Int,
  step: Int,
  unit: Int,
  size: Int,
  index: Int,
  rank: Int,
  below: Int,
) {
  spec a = start * unit
  spec b = (start + step * (size - 1)) * unit
  spec height = if step > 0 { index } else { size - 1 - index }

  require unit > 0, 0 <= index < size
  require rungs.low == min(a, b), rungs.high == max(a, b), rungs.gap == step.abs() * unit
  require below
    == if rank <= rungs.low {
      0
    } else if rank > rungs.high {
      size
    } else {
      (rank - 1 - rungs.low) / rungs.gap + 1
    }

  claim ((start + step * index) * unit < rank) == (height < below)

  prove (start + step * index) * unit == rungs.low + height * rungs.gap
}
