// What's common to both commands. The other tests of the whole tool are beside the modules that
// they're about.
import system { FakeEnv, FakeLog, FakeStdout }
import server/scenarios { run_command }

// Lets `run_command` run the real main on a simulated machine, where computing takes no time.
pub fn with_tool(scene: fn()) { scenarios.run(main, autostart: false, scene) }

test "a bad command line is refused" with scenarios {
  arguments = each(
    "",
    "matrix",
    "factor 6 -q -v",
    "factor 6 --sieve-digits 101",
    "matrix 0",
    "matrix x",
    "matrix 1000001",
    "matrix 9 --table-width 13",
  )
  with_tool(() => {
    outcome = run_command(arguments)
    expect outcome.exit_code == 2 and outcome.stdout == "" and outcome.stderr != ""
  })
}

test "a run stops at whichever line is the first to be lost, and says so once"
    with Stdout, Console = FakeStdout.new(), Env = FakeEnv.new(), Log = FakeLog.new() {
  command = each(
    "factor 103082360856",
    "factor 4295229443 --verbose --search-digits 0",
    "factor 4295229443 --sieve-digits 9 --search-digits 0",
    "factor 4295229443 --sieve-digits 9 --search-digits 0 --quiet",
    "factor 4295229443",
    "factor 343001029 --known 1000003,7",
    "factor 853973422267569663238536474907 --sieve-digits 9 --search-digits 6",
    "matrix 100",
    "matrix 8 --weight 3 --verbose --no-plain",
  )

  Env.arguments = command.words().map(word => "{word}")
  expect main() <= 1 and Log.lines.is_empty()

  // The same run again, on a disk that's full after some of those prints.
  whole = Console.print.calls.map(call => call.args.t)
  kept = each(0..whole.size)
  for _ in 0..kept { Stdout.flush.answer_next(:done) }
  Stdout.flush.answer_next(:failed(:full))

  expect main() == 101
  expect Console.print.calls.map(call => call.args.t) == whole + whole[..kept + 1]
  expect Log.lines == ["qsieve: the report couldn't be written: the disk is full"]
}
