// Prints each case of a small experiment, with a number that's worked out from its settings.
import sweep

const text = "data=mnist * size=1,2,4 * (mode=a,b & depth=3,5) except size=4 and mode=b"

fn main() {
  experiment = sweep.parse(text)
  for case in experiment.cases() {
    Console.print("{case.number}. {case.label} has {case.int("size") * case.int("depth")} cells")
  }
}
