import server/scenarios { CommandResult, run_command }
import ./main { with_tool }

test "a matrix trial reports each stage" with scenarios {
  with_tool(() => {
    expect run_command("matrix 100").stdout == """
      Matrix trial with seed 1
        Matrix          100 rows by 100 columns, with 4,994 bits set
        Pruning         removed 0 rows in 0 rounds, leaving 100 rows by 100 columns
        Four Russians   rank 99, in 0.000 s
        Dependencies    1 independent, 1 extracted and checked
        Plain           rank 99, in 0.000 s
      The ranks agree.

      """
  })
}

test "a sparse trial is pruned, and can list its rows and dependencies" with scenarios {
  with_tool(() => {
    expect run_command("matrix 8 --weight 3 --verbose --no-plain").stdout == """
      Matrix trial with seed 1
        Matrix          8 rows by 8 columns, with 18 bits set
          row 1: 4
          row 2: 1 2 4
          row 3: 1 2 6
          row 4: 3 7 8
          row 5: 3 4 7
          row 6: 1 2 7
          row 7: 2
          row 8: 3
        Pruning         removed 2 rows in 1 round, leaving 6 rows by 5 columns
        Four Russians   rank 7, in 0.000 s
        Dependencies    1 independent, 1 extracted and checked
          dependency 1: rows 2 5 6 8

      """
  })
}

test "a trial of more than 100,000 rows is refused without --huge" with scenarios {
  size = each(100_001, 1_000_000)
  options = each("", "--weight 20", "--weight 1 --no-plain", "-v --table-width 1 --seed 2")
  with_tool(() => {
    expect run_command("matrix {size} {options}") == CommandResult {
      exit_code: 2,
      stderr: "qsieve: a trial of more than 100,000 rows may use up memory, "
        + "and --huge runs it anyway (see --help)\n",
    }
  })
}

test "--huge doesn't allow more than a million rows" with scenarios {
  with_tool(() => {
    outcome = run_command("matrix 1000001 --huge")
    expect outcome.exit_code == 2 and outcome.stdout == "" and outcome.stderr.contains("1000000")
  })
}

test "--huge changes nothing in a small trial" with scenarios {
  trial = each("matrix 100", "matrix 8 --weight 3 --verbose --no-plain")
  with_tool(() => { expect run_command("{trial} --huge") == run_command(trial) })
}

test "the help gives the limit that --huge lifts" with scenarios {
  with_tool(() => {
    help = run_command(each("--help", "matrix --help")).stdout
    expect help.lines().any(line => line.contains("--huge") and line.contains("100,000"))
  })
}

test "a weight of more than 10,000 is refused" with scenarios {
  with_tool(() => {
    outcome = run_command("matrix 10 --weight 10001")
    expect outcome.exit_code == 2 and outcome.stdout == "" and outcome.stderr.contains("--weight")
  })
}
