// Prints the cases of the sweep that it's given, or of a sample: each one's number and label, and
// then all its settings as the flags that a program might take.
import sweep

const sample = "data=mnist * size=1,2,4 * (mode=a,b & depth=3,5) except size=4 and mode=b"

fn main() -> u8 {
  arguments = Env.args()
  text: Text = match arguments {
    [] => sample
    [argument] if argument.utf8() is some(given) => given
    else => {
      Log.line("give one sweep, in quotes and in UTF-8")
      return 2
    }
  }

  experiment = sweep.parse(text) catch error {
    Log.line("{error}")
    return 1
  }

  for case in experiment.cases() {
    flags = case.settings.map(setting => "--{setting.name}={setting.value.notation()}")
    Console.print("{case.number}. {case.label}: {flags.join(" ")}")
  }

  0
}
