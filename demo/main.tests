import system { FakeEnv, FakeLog, FakeStdout }

// Returns the exit code and what was printed.
fn run(arguments: List<Text>) -> (u8, Text) {
  var stdout = FakeStdout.new()
  code = with Console = edit stdout, Log = FakeLog.new(), Env = FakeEnv { arguments } { main() }
  (code, stdout.out.utf8_lossy())
}

test "it prints each case of a sweep that uses all of the notation" {
  text =
    `(n=1..2 & s="a\tb",x + n=1e+3) * r=0.5..1 by 0.5 if n=2 else f=true except r>=$n or not n!=1`
  expected = """
    1. n=2 s=x r=0.5: --n=2 --s=x --r=0.5
    2. n=2 s=x r=1: --n=2 --s=x --r=1
    3. n=1e+3 f=true: --n=1e+3 --f=true

    """

  expect run([text]) == (0, expected)
}

test "it has a sample, and refuses a bad sweep" {
  expect run([]).1.lines().size == 5
  expect run(["a=1,2 & b=1"]) == (1, "")
  expect run(["a=1", "b=1"]) == (2, "")
}
