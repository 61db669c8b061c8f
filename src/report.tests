import server/scenarios { CommandResult, run_command }
import /test/made_numbers { power_of, product }
import ./main { with_tool }

test "small factors, a power and a prime are each reported, and the power gets no prime test"
    with scenarios {
  with_tool(() => {
    expect run_command("factor 103082360856").stdout == """
      Factoring 103082360856 (12 digits)
         0.000 s  Trial division  by the primes below 65,536 found 2^3 * 3

      Piece 4295098369 (10 digits)
         0.000 s  Power test      65537^2

      Piece 65537 (5 digits)
         0.000 s  Power test      not a perfect power
         0.000 s  Prime test      prime

      103082360856 =
          2^3      (prime)
        * 3        (prime)
        * 65537^2  (prime)

      """
  })
}

test "a long piece that's nearly a power is unsplit with no search, after both tests"
    with scenarios {
  digits = product([power_of(65_537, 17), power_of(65_539)])
  with_tool(() => {
    expect run_command("factor -q {digits} --search-digits 0")
      == CommandResult { exit_code: 1, stdout: "{digits} =\n    {digits}  (composite, unsplit)\n" }

    expect run_command("factor {digits}").stdout.contains("""
      Piece {digits} (87 digits)
         0.000 s  Power test      not a perfect power
         0.000 s  Prime test      composite

      """)
  })
}

test "a search shows each depth, what it found, and how deep an unsplit piece went" with scenarios {
  with_tool(() => {
    outcome = run_command(
      "factor 853973428245383619111524117576755324349 --sieve-digits 0 --search-digits 9"
    )
    expect outcome.exit_code == 1
    expect outcome.stdout == """
      Factoring 853973428245383619111524117576755324349 (39 digits)
         0.000 s  Trial division  by the primes below 65,536 found no factor

      Piece 853973428245383619111524117576755324349 (39 digits)
         0.000 s  Power test      not a perfect power
         0.000 s  Prime test      composite
         0.000 s  Search          to 5 digits: 32 curves with B1 = 30 and B2 = 1815 found nothing
         0.000 s  Search          to 6 digits: 32 curves with B1 = 30 and B2 = 1815 found nothing
         0.000 s  Search          to 7 digits: 32 curves with B1 = 30 and B2 = 1815 found nothing
         0.000 s  Search          to 8 digits: 32 curves with B1 = 30 and B2 = 1815 found nothing
         0.000 s  Search          found 1000000007 in stage 2 of ECM, with Suyama's sigma = 2131790529, B1 = 80 and B2 = 4830
         0.000 s  Split           1000000007 * 853973422267569663238536474907

      Piece 1000000007 (10 digits)
         0.000 s  Power test      not a perfect power
         0.000 s  Prime test      prime

      Piece 853973422267569663238536474907 (30 digits)
         0.000 s  Power test      not a perfect power
         0.000 s  Prime test      composite
         0.000 s  Search          to 9 digits: 32 curves with B1 = 80 and B2 = 4830 found nothing
         0.000 s  Search          stopped at 9 digits, and may have missed a factor
         0.000 s  Sieve           skipped, since --sieve-digits is 0

      853973428245383619111524117576755324349 =
          1000000007                      (prime)
        * 853973422267569663238536474907  (composite, unsplit)

      """
  })
}

test "a prime that's left in both parts of a split is gathered" with scenarios {
  digits = product([power_of(65_537, 17), power_of(65_539)])
  with_tool(() => {
    expect run_command("factor -q {digits}")
      == CommandResult { stdout: "{digits} =\n    65537^17  (prime)\n  * 65539     (prime)\n" }

    expect run_command("factor 2305863761863034697752089985446736677").stdout.contains("""
      Split           1000006000009 * 2305849926742721592081853
         0.000 s  Regrouped       1000003^3 * 2305843009213693951, since those two have a common divisor

      """)
  })
}

test "a sieved number shows every stage" with scenarios {
  with_tool(() => {
    expect run_command("factor 18446743979220271189 --search-digits 0").stdout == """
      Factoring 18446743979220271189 (20 digits)
         0.000 s  Trial division  by the primes below 65,536 found no factor

      Piece 18446743979220271189 (20 digits)
         0.000 s  Power test      not a perfect power
         0.000 s  Prime test      composite
         0.000 s  Factor base     97 primes up to 937, and one large prime below 18,740
         0.000 s  Polynomials     multiplier 21, with 2,048 positions each
         0.000 s  Sieve           130 of 130 relations (61 paired, 235 waiting) from 4 polynomials
         0.000 s  Matrix          130 rows by 98 columns, with 1,222 bits set
         0.000 s  Pruning         removed 10 rows in 3 rounds, leaving 120 rows by 86 columns
         0.000 s  Four Russians   rank 93
         0.000 s  Dependencies    37 independent, 32 extracted and checked
         0.000 s  Dependency 1    x^2 = y^2 modulo the piece, from 41 relations
                                  x = 9799623874706682052
                                  y = 9799623874706682052
                                  gcd(x - y, piece) = 18446743979220271189, which doesn't split it
         0.000 s  Dependency 2    x^2 = y^2 modulo the piece, from 41 relations
                                  x = 17195529442664158195
                                  y = 8121336499739992069
                                  gcd(x - y, piece) = 4294967291
         0.000 s  Split           4294967291 * 4294967279

      Piece 4294967291 (10 digits)
         0.000 s  Power test      not a perfect power
         0.000 s  Prime test      prime

      Piece 4294967279 (10 digits)
         0.000 s  Power test      not a perfect power
         0.000 s  Prime test      prime

      18446743979220271189 =
          4294967279  (prime)
        * 4294967291  (prime)

      """
  })
}

test "it says why a piece wasn't sieved" with scenarios {
  with_tool(() => {
    too_long = run_command("factor 4295229443 --sieve-digits 9 --search-digits 0").stdout
    expect too_long.contains("Sieve           skipped, since --sieve-digits is 9\n")

    // This is 65537 * (10^60 + 7).
    lucky = run_command("factor 65537{"0".repeat(54)}458759 --search-digits 0").stdout
    expect lucky.contains("Factor base     ran into the divisor 65537\n")
  })
}
