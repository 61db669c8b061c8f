// These tests run the real main on a simulated machine, where computing takes no time.
import server/scenarios { CommandResult, run_command }

fn with_tool(scene: fn()) { scenarios.run(main, autostart: false, scene) }

test "a matrix trial reports each stage" with scenarios {
  with_tool(() => {
    expect run_command("matrix 100").stdout == """
      Matrix trial with seed 1
        Matrix          100 rows by 100 columns, with 4,994 bits set
        Plain           rank 99, in 0.000 s

      """
  })
}

test "a bad command line is refused" with scenarios {
  arguments = each("", "matrix", "matrix 0", "matrix x", "matrix 1000001")
  with_tool(() => {
    outcome = run_command(arguments)
    expect outcome.exit_code == 2 and outcome.stdout == "" and outcome.stderr != ""
  })
}
