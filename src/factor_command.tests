import server/scenarios { CommandResult, run_command }
import ./main { with_tool }

test "a number has to be positive and in digits" with scenarios {
  number = each("0", "000", "-7", "1.5", "12x", "''")
  with_tool(() => {
    outcome = run_command("factor {number}")
    expect outcome.exit_code == 2
      and outcome.stdout == ""
      and outcome.stderr.starts_with("qsieve: ")
  })
}

test "a search can be from 0 to 40 digits, and the help gives its default" with scenarios {
  with_tool(() => {
    expect run_command("factor 6 --search-digits {each(0, 40)}").exit_code == 0
    outcome = run_command("factor 6 --search-digits {each("41", "-1", "2.5", "x", "")}")
    expect outcome.exit_code == 2
      and outcome.stdout == ""
      and outcome.stderr.contains("--search-digits")

    help = run_command("factor --help").stdout
    expect help.lines()
      .any(line => line.contains("--search-digits") and line.contains("20 by default"))
  })
}

test "the seed picks another search" with scenarios {
  with_tool(() => {
    first = run_command("factor 4295229443").stdout
    expect first.contains("ECM") and run_command("factor 4295229443 --seed 1").stdout == first
    expect run_command("factor 4295229443 --seed 2").stdout != first
  })
}

test "the seed picks another sieve" with scenarios {
  command = "factor 18446743979220271189 --search-digits 0"
  with_tool(() => {
    first = run_command(command).stdout
    expect run_command("{command} --seed 1").stdout == first
    expect run_command("{command} --seed 2").stdout != first
  })
}

test "zeros in front of a number are dropped" with scenarios {
  with_tool(() => {
    expect run_command("factor -q 001") == CommandResult { stdout: "1 has no prime factors\n" }
    expect run_command("factor 000")
      == CommandResult { exit_code: 2, stderr: "qsieve: 0 has no factorization (see --help)\n" }

    // Its primes are the last below 2^64 and the first above.
    expect run_command("factor -q 00340282366920938462614824380041128836353") == CommandResult {
      stdout: """
        340282366920938462614824380041128836353 =
            18446744073709551557  (prime)
          * 18446744073709551629  (probable prime)

        """,
    }
  })
}
