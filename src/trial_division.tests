import server/scenarios { CommandResult, run_command }
import ./main { with_tool }

test "a number of 1,001 digits needs no search or sieve for primes of six" with scenarios {
  digits = "{999_979 * 999_983}{"0".repeat(989)}"
  with_tool(() => {
    expect run_command("factor -q {digits} --search-digits 0 --sieve-digits 0") == CommandResult {
      stdout: """
        {digits} =
            2^989   (prime)
          * 5^989   (prime)
          * 999979  (prime)
          * 999983  (prime)

        """,
    }
  })
}

test "trial division goes further from 1,001 digits" with scenarios {
  (tens, line) = each(
    (994, "by the primes below 65,536 found 2^994 * 5^994\n"),
    (995, "by the primes below 1,000,000 found 2^995 * 5^995 * 999983\n"),
  )

  with_tool(() => {
    expect run_command("factor 00999983{"0".repeat(tens)}").stdout.contains(line)
  })
}
