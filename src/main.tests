// These tests run the real main on a simulated machine, where computing takes no time.
import server/scenarios { CommandResult, run_command }

fn with_tool(scene: fn()) { scenarios.run(main, autostart: false, scene) }

test "a matrix trial reports each stage" with scenarios {
  with_tool(() => {
    expect run_command("matrix 100").stdout == """
      Matrix trial with seed 1
        Matrix          100 rows by 100 columns, with 4,994 bits set
        Four Russians   rank 99, in 0.000 s
        Plain           rank 99, in 0.000 s
      The ranks agree.

      """
  })
}

test "a bad command line is refused" with scenarios {
  arguments =
    each("", "matrix", "matrix 0", "matrix x", "matrix 1000001", "matrix 9 --table-width 13")
  with_tool(() => {
    outcome = run_command(arguments)
    expect outcome.exit_code == 2 and outcome.stdout == "" and outcome.stderr != ""
  })
}
