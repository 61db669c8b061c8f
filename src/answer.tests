import server/scenarios { CommandResult, run_command }
import /test/made_numbers { power_of, product }
import ./main { with_tool }
import ./natural { Natural }
import ./numbers { number }

test "a quiet run prints only the factors, with their labels" with scenarios {
  with_tool(() => {
    expect run_command("factor -q 1") == CommandResult { stdout: "1 has no prime factors\n" }
    expect run_command("factor -q 36893488147419103258") == CommandResult {
      stdout: """
        36893488147419103258 =
            2                     (prime)
          * 18446744073709551629  (probable prime)

        """,
    }
  })
}

test "an unsplit piece is labelled, and sets the exit code" with scenarios {
  with_tool(() => {
    expect run_command("factor -q 4295229443 --sieve-digits 9 --search-digits 0") == CommandResult {
      exit_code: 1,
      stdout: "4295229443 =\n    4295229443  (composite, unsplit)\n",
    }
  })
}

test "powers of nearly ten thousand digits are factored" with scenarios {
  (digits, factors) = each(
    (Natural(65_537).to_power(1999), "    65537^1999  (prime)\n"),
    (
      number("618970019642690137449562111").to_power(360),
      """
            618970019642690137449562111^360  (probable prime)

        """,
    ),
    (
      product([power_of(12), power_of(65_537, 1000), power_of(65_539, 1000)]),
      """
            2^2         (prime)
          * 3           (prime)
          * 65537^1000  (prime)
          * 65539^1000  (prime)

        """,
    ),
  )

  with_tool(() => {
    expect run_command("factor -q {digits}") == CommandResult { stdout: "{digits} =\n{factors}" }
  })
}

test "a long factor doesn't move the labels of short ones" with scenarios {
  prime = "1" + "0".repeat(97) + "267"
  with_tool(() => {
    expect run_command("factor -q {prime}0").stdout
      == "{prime}0 =\n    2  (prime)\n  * 5  (prime)\n  * {prime}  (probable prime)\n"
  })
}

test "factors of 56 digits still have their labels in one column" with scenarios {
  p = number("78494357649248590430518052141531048893357129995409025551")
  q = number("160496002632742888098764882447269773346246590838592530447")
  digits = p.times(q).times_word(7)
  with_tool(() => {
    expect run_command("factor -q {digits} --known {q}") == CommandResult {
      stdout: """
        {digits} =
            7{" ".repeat(55)}  (prime)
          * {p}  (probable prime)
          * {q}  (probable prime)

        """,
    }
  })
}
