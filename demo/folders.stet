// Runs each case in a folder of its own, or runs again just the cases whose folders it's given.
import io
import sweep { Case }

const text = `data=sets/train.txt,sets/test.txt * tag="first try",first_try`

fn run(case: Case) {
  io.make_folders("results/{case.label}")
  io.save("results/{case.label}/log", "{case.text("data")} with {case.text("tag")}\n")
}

fn main() {
  experiment = sweep.parse(text, folder_labels: true)
  names = Env.args()
  if names.is_empty() {
    for case in experiment.cases() { run(case) }
  }

  for name in names { run(experiment.case_labeled(name.utf8_lossy())) }
}
