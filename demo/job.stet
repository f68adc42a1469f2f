// Prints the count, or runs the case with a number or a label, or runs one worker's share.
import sweep { Case }

// Every worker needs this same text.
const text = "opt=sgd,adam * seed=1..3 * momentum=0,0.9 if opt=sgd"

fn run(case: Case) { Console.print("{case.number}. {case.label}") }

fn main() -> u8 {
  experiment = sweep.parse(text)
  arguments = Env.args()
  match arguments.map(argument => argument.to_int()) {
    [] => Console.print("{experiment.count()}")
    [some(number)] => run(experiment.case(number))
    [none] => run(experiment.case_labeled(arguments[0].utf8_lossy()))
    [some(worker), some(workers), some(start)] => for case in experiment.share(
      worker, workers, start,
    ) {
      run(case)
    }
    else => {
      Log.line("give nothing, a number, a label, or WORKER WORKERS START")
      return 2
    }
  }

  0
}
