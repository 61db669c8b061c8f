// These tests run the real main on a simulated machine, where computing takes no time.
import server/scenarios { CommandResult, run_command }

fn with_tool(scene: fn()) { scenarios.run(main, autostart: false, scene) }

test "small factors, a power and a prime are each reported" with scenarios {
  with_tool(() => {
    expect run_command("factor 103082360856").stdout == """
      Factoring 103082360856 (12 digits)
         0.000 s  Trial division  by the primes below 65,536 found 2^3 * 3

      Piece 4295098369 (10 digits)
         0.000 s  Prime test      composite
         0.000 s  Power test      65537^2

      Piece 65537 (5 digits)
         0.000 s  Prime test      prime

      103082360856 =
          2^3      (prime)
        * 3        (prime)
        * 65537^2  (prime)

      """
  })
}

test "a quiet run prints only the factors, with their labels" with scenarios {
  with_tool(() => {
    expect run_command("factor -q 1") == CommandResult { stdout: "1 has no prime factors\n" }
    expect run_command("factor -q 36893488147419103258") == CommandResult {
      stdout: """
        36893488147419103258 =
            2                     (prime)
          * 18446744073709551629  (probable prime)

        """,
    }
  })
}

test "an unsplit piece is labelled, and sets the exit code" with scenarios {
  with_tool(() => {
    expect run_command("factor -q 4295229443") == CommandResult {
      exit_code: 1,
      stdout: "4295229443 =\n    4295229443  (composite, unsplit)\n",
    }
  })
}

test "a number has to be positive and in digits" with scenarios {
  number = each("0", "000", "-7", "1.5", "12x", "''")
  with_tool(() => {
    outcome = run_command("factor {number}")
    expect outcome.exit_code == 2
      and outcome.stdout == ""
      and outcome.stderr.starts_with("qsieve: ")
  })
}

test "a matrix trial reports each stage" with scenarios {
  with_tool(() => {
    expect run_command("matrix 100").stdout == """
      Matrix trial with seed 1
        Matrix          100 rows by 100 columns, with 4,994 bits set
        Pruning         removed 0 rows in 0 rounds, leaving 100 rows by 100 columns
        Four Russians   rank 99, in 0.000 s
        Dependencies    1 independent, 1 extracted and checked
        Plain           rank 99, in 0.000 s
      The ranks agree.

      """
  })
}

test "a sparse trial is pruned, and can list its rows and dependencies" with scenarios {
  with_tool(() => {
    expect run_command("matrix 8 --weight 3 --verbose --no-plain").stdout == """
      Matrix trial with seed 1
        Matrix          8 rows by 8 columns, with 18 bits set
          row 1: 4
          row 2: 1 2 4
          row 3: 1 2 6
          row 4: 3 7 8
          row 5: 3 4 7
          row 6: 1 2 7
          row 7: 2
          row 8: 3
        Pruning         removed 2 rows in 1 round, leaving 6 rows by 5 columns
        Four Russians   rank 7, in 0.000 s
        Dependencies    1 independent, 1 extracted and checked
          dependency 1: rows 2 5 6 8

      """
  })
}

test "a bad command line is refused" with scenarios {
  arguments =
    each("", "matrix", "matrix 0", "matrix x", "matrix 1000001", "matrix 9 --table-width 13")
  with_tool(() => {
    outcome = run_command(arguments)
    expect outcome.exit_code == 2 and outcome.stdout == "" and outcome.stderr != ""
  })
}
