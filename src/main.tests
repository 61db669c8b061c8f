// These tests run the real main on a simulated machine, where computing takes no time.
import big
import system { FakeEnv, FakeLog, FakeStdout }
import server/scenarios { CommandResult, run_command }
import /test/made_numbers { hard, power_of, product }
import ./natural { Natural }
import ./numbers { number }

fn with_tool(scene: fn()) { scenarios.run(main, autostart: false, scene) }

test "small factors, a power and a prime are each reported" with scenarios {
  with_tool(() => {
    expect run_command("factor 103082360856").stdout == """
      Factoring 103082360856 (12 digits)
         0.000 s  Trial division  by the primes below 65,536 found 2^3 * 3

      Piece 4295098369 (10 digits)
         0.000 s  Power test      65537^2

      Piece 65537 (5 digits)
         0.000 s  Power test      not a perfect power
         0.000 s  Prime test      prime

      103082360856 =
          2^3      (prime)
        * 3        (prime)
        * 65537^2  (prime)

      """
  })
}

test "a power gets no prime test, and its base gets both tests" with scenarios {
  with_tool(() => {
    expect run_command("factor 4295098369").stdout.contains("""
      Piece 4295098369 (10 digits)
         0.000 s  Power test      65537^2

      Piece 65537 (5 digits)
         0.000 s  Power test      not a perfect power
         0.000 s  Prime test      prime

      """)
  })
}

test "a sieved number shows every stage" with scenarios {
  with_tool(() => {
    expect run_command("factor 18446743979220271189 --search-digits 0").stdout == """
      Factoring 18446743979220271189 (20 digits)
         0.000 s  Trial division  by the primes below 65,536 found no factor

      Piece 18446743979220271189 (20 digits)
         0.000 s  Power test      not a perfect power
         0.000 s  Prime test      composite
         0.000 s  Factor base     97 primes up to 937, and one large prime below 18,740
         0.000 s  Polynomials     multiplier 21, with 2,048 positions each
         0.000 s  Sieve           130 of 130 relations (61 paired, 235 waiting) from 4 polynomials
         0.000 s  Matrix          130 rows by 98 columns, with 1,222 bits set
         0.000 s  Pruning         removed 10 rows in 3 rounds, leaving 120 rows by 86 columns
         0.000 s  Four Russians   rank 93
         0.000 s  Dependencies    37 independent, 32 extracted and checked
         0.000 s  Dependency 1    x^2 = y^2 modulo the piece, from 41 relations
                                  x = 9799623874706682052
                                  y = 9799623874706682052
                                  gcd(x - y, piece) = 18446743979220271189, which doesn't split it
         0.000 s  Dependency 2    x^2 = y^2 modulo the piece, from 41 relations
                                  x = 17195529442664158195
                                  y = 8121336499739992069
                                  gcd(x - y, piece) = 4294967291
         0.000 s  Split           4294967291 * 4294967279

      Piece 4294967291 (10 digits)
         0.000 s  Power test      not a perfect power
         0.000 s  Prime test      prime

      Piece 4294967279 (10 digits)
         0.000 s  Power test      not a perfect power
         0.000 s  Prime test      prime

      18446743979220271189 =
          4294967279  (prime)
        * 4294967291  (prime)

      """
  })
}

// A relation as it was printed, with the exponent of each factor.
data Printed { root: big.Integer, exponents: Map<Int, Int> }

fn integer(digits: Str) -> big.Integer { big.Integer.parse_decimal(digits) else panic("no number") }

fn int(digits: Str) -> Int {
  digits.trim_chars(ascii_set("()")).to_int() else panic("no number")
}

// Reads "7: 41^2 = (-1) * 2^5".
fn read_relation(text: Str) -> Printed {
  words = text.words().list()
  var exponents = Map<Int, Int>()
  for at in 3..words.size by 2 {
    (base, exponent) = words[at].cut('^')
    exponents.get_or_insert(int(base), 0) += int(exponent else "1")
  }

  Printed { root: integer(words[1].trim_suffix("^2")), exponents }
}

// This can't be the tests' usual `product`, which is in the program's own arithmetic.
fn big_product(exponents: Map<Int, Int>) -> big.Integer {
  var total = big.Integer.from_int(1)
  for base, exponent in exponents { total = total.mul(big.Integer.from_int(base).pow(exponent)) }
  total
}

fn is_congruent(a: big.Integer, b: big.Integer, modulus: big.Integer) -> Bool {
  a.sub(b).div_rem_floor(modulus) is some(division) and division.remainder.is_zero()
}

// This reads only what's printed, and uses none of the program's arithmetic.
test "every printed relation is true, and each dependency's exponents are even" with scenarios {
  digits = each("4295229443", "18446743979220271189", "853973422267569663238536474907")
  with_tool(() => {
    output = run_command("factor {digits} --verbose --search-digits 0 --seed {each(1, 2)}").stdout
    lines = output.lines().map(line => line.trim())
    relations = lines.filter_map(line => line.strip_prefix("relation ")).map(read_relation)
    for relation in relations {
      expect is_congruent(relation.root.pow(2), big_product(relation.exponents), integer(digits))
    }

    expect lines.any(line => line.starts_with("relations "))
    for at, line in lines {
      picked = (line.strip_prefix("relations ") else continue).words().map(int)
      expect picked.size > 0 and Set.of(picked).size == picked.size

      var sums = Map<Int, Int>(), roots = big.Integer.from_int(1)
      for relation in picked.map(number => relations[number - 1]) {
        roots = roots.mul(relation.root)
        for base, exponent in relation.exponents { sums.get_or_insert(base, 0) += exponent }
      }

      expect sums.all((_, sum) => sum % 2 == 0)
      x = integer(lines[at + 1].trim_prefix("x = "))
      y = integer(lines[at + 2].trim_prefix("y = "))
      expect is_congruent(x, roots, integer(digits))
      expect is_congruent(y.pow(2), big_product(sums), integer(digits))
    }
  })
}

test "a quiet run prints only the factors, with their labels" with scenarios {
  with_tool(() => {
    expect run_command("factor -q 1") == CommandResult { stdout: "1 has no prime factors\n" }
    expect run_command("factor -q 36893488147419103258") == CommandResult {
      stdout: """
        36893488147419103258 =
            2                     (prime)
          * 18446744073709551629  (probable prime)

        """,
    }
  })
}

test "an unsplit piece is labelled, and sets the exit code" with scenarios {
  with_tool(() => {
    expect run_command("factor -q 4295229443 --sieve-digits 9 --search-digits 0") == CommandResult {
      exit_code: 1,
      stdout: "4295229443 =\n    4295229443  (composite, unsplit)\n",
    }
  })
}

test "powers of nearly ten thousand digits are factored" with scenarios {
  (digits, factors) = each(
    (Natural(65_537).to_power(1999), "    65537^1999  (prime)\n"),
    (
      number("618970019642690137449562111").to_power(360),
      """
            618970019642690137449562111^360  (probable prime)

        """,
    ),
    (
      product([power_of(12), power_of(65_537, 1000), power_of(65_539, 1000)]),
      """
            2^2         (prime)
          * 3           (prime)
          * 65537^1000  (prime)
          * 65539^1000  (prime)

        """,
    ),
  )

  with_tool(() => {
    expect run_command("factor -q {digits}") == CommandResult { stdout: "{digits} =\n{factors}" }
  })
}

test "trial division goes further from 1,001 digits" with scenarios {
  (tens, line) = each(
    (994, "by the primes below 65,536 found 2^994 * 5^994\n"),
    (995, "by the primes below 1,000,000 found 2^995 * 5^995 * 999983\n"),
  )

  with_tool(() => {
    expect run_command("factor 00999983{"0".repeat(tens)}").stdout.contains(line)
  })
}

test "a long piece that's nearly a power is unsplit with no search, after both tests"
    with scenarios {
  digits = product([power_of(65_537, 17), power_of(65_539)])
  with_tool(() => {
    expect run_command("factor -q {digits} --search-digits 0")
      == CommandResult { exit_code: 1, stdout: "{digits} =\n    {digits}  (composite, unsplit)\n" }

    expect run_command("factor {digits}").stdout.contains("""
      Piece {digits} (87 digits)
         0.000 s  Power test      not a perfect power
         0.000 s  Prime test      composite

      """)
  })
}

test "it says why a piece wasn't sieved" with scenarios {
  with_tool(() => {
    too_long = run_command("factor 4295229443 --sieve-digits 9 --search-digits 0").stdout
    expect too_long.contains("Sieve           skipped, since --sieve-digits is 9\n")

    // This is 65537 * (10^60 + 7).
    lucky = run_command("factor 65537{"0".repeat(54)}458759 --search-digits 0").stdout
    expect lucky.contains("Factor base     ran into the divisor 65537\n")
  })
}

test "a search shows each depth, what it found, and how deep an unsplit piece went" with scenarios {
  with_tool(() => {
    outcome = run_command(
      "factor 853973428245383619111524117576755324349 --sieve-digits 0 --search-digits 9"
    )
    expect outcome.exit_code == 1
    expect outcome.stdout == """
      Factoring 853973428245383619111524117576755324349 (39 digits)
         0.000 s  Trial division  by the primes below 65,536 found no factor

      Piece 853973428245383619111524117576755324349 (39 digits)
         0.000 s  Power test      not a perfect power
         0.000 s  Prime test      composite
         0.000 s  Search          to 5 digits: 32 curves with B1 = 30 and B2 = 1815 found nothing
         0.000 s  Search          to 6 digits: 32 curves with B1 = 30 and B2 = 1815 found nothing
         0.000 s  Search          to 7 digits: 32 curves with B1 = 30 and B2 = 1815 found nothing
         0.000 s  Search          to 8 digits: 32 curves with B1 = 30 and B2 = 1815 found nothing
         0.000 s  Search          found 1000000007 in stage 2 of ECM, with Suyama's sigma = 2131790529, B1 = 80 and B2 = 4830
         0.000 s  Split           1000000007 * 853973422267569663238536474907

      Piece 1000000007 (10 digits)
         0.000 s  Power test      not a perfect power
         0.000 s  Prime test      prime

      Piece 853973422267569663238536474907 (30 digits)
         0.000 s  Power test      not a perfect power
         0.000 s  Prime test      composite
         0.000 s  Search          to 9 digits: 32 curves with B1 = 80 and B2 = 4830 found nothing
         0.000 s  Search          stopped at 9 digits, and may have missed a factor
         0.000 s  Sieve           skipped, since --sieve-digits is 0

      853973428245383619111524117576755324349 =
          1000000007                      (prime)
        * 853973422267569663238536474907  (composite, unsplit)

      """
  })
}

test "a prime that's left in both parts of a split is gathered" with scenarios {
  digits = product([power_of(65_537, 17), power_of(65_539)])
  with_tool(() => {
    expect run_command("factor -q {digits}")
      == CommandResult { stdout: "{digits} =\n    65537^17  (prime)\n  * 65539     (prime)\n" }

    expect run_command("factor 2305863761863034697752089985446736677").stdout.contains("""
      Split           1000006000009 * 2305849926742721592081853
         0.000 s  Regrouped       1000003^3 * 2305843009213693951, since those two have a common divisor

      """)
  })
}

test "a search can be from 0 to 40 digits, and the help gives its default" with scenarios {
  with_tool(() => {
    expect run_command("factor 6 --search-digits {each(0, 40)}").exit_code == 0
    outcome = run_command("factor 6 --search-digits {each("41", "-1", "2.5", "x", "")}")
    expect outcome.exit_code == 2
      and outcome.stdout == ""
      and outcome.stderr.contains("--search-digits")

    help = run_command("factor --help").stdout
    expect help.lines()
      .any(line => line.contains("--search-digits") and line.contains("20 by default"))
  })
}

test "the seed picks another search" with scenarios {
  with_tool(() => {
    first = run_command("factor 4295229443").stdout
    expect first.contains("ECM") and run_command("factor 4295229443 --seed 1").stdout == first
    expect run_command("factor 4295229443 --seed 2").stdout != first
  })
}

test "the seed picks another sieve" with scenarios {
  command = "factor 18446743979220271189 --search-digits 0"
  with_tool(() => {
    first = run_command(command).stdout
    expect run_command("{command} --seed 1").stdout == first
    expect run_command("{command} --seed 2").stdout != first
  })
}

test "known factors are each shown once, in rising order, before any piece" with scenarios {
  known = each("1000003,7,007", "7,1000003", "1000003 --known 7")
  with_tool(() => {
    expect run_command("factor 343001029 --known {known}") == CommandResult {
      stdout: """
        Factoring 343001029 (9 digits)
           0.000 s  Known           7^3
           0.000 s  Known           1000003
           0.000 s  Trial division  by the primes below 65,536 found 7^3

        Piece 1000003 (7 digits)
           0.000 s  Power test      not a perfect power
           0.000 s  Prime test      prime

        343001029 =
            7^3      (prime)
          * 1000003  (prime)

        """,
    }
  })
}

const rsa_p = "37975227936943673922808872755445627854565536638199"
const rsa_q = "40094690950920881030683735292761468389214899724061"

fn rsa_100() -> Natural { number(rsa_p).times(number(rsa_q)) }

test "RSA-100 needs no search or sieve once a factor is known" with scenarios {
  with_tool(() => {
    expect run_command("factor --sieve-digits 100 --known {rsa_p} {rsa_100()}") == CommandResult {
      stdout: """
        Factoring {rsa_100()} (100 digits)
           0.000 s  Known           {rsa_p}
           0.000 s  Trial division  by the primes below 65,536 found no factor

        Piece {rsa_p} (50 digits)
           0.000 s  Power test      not a perfect power
           0.000 s  Prime test      probable prime

        Piece {rsa_q} (50 digits)
           0.000 s  Power test      not a perfect power
           0.000 s  Prime test      probable prime

        {rsa_100()} =
            {rsa_p}  (probable prime)
          * {rsa_q}  (probable prime)

        """,
    }
  })
}

test "a known factor is divided out as often as it goes" with scenarios {
  digits = rsa_100().times(number(rsa_p).to_power(2)).times_word(12)
  with_tool(() => {
    expect run_command("factor {digits} -q --known {rsa_p},3,00{rsa_p} --search-digits 0")
      == CommandResult {
        stdout: """
          {digits} =
              2^2                                                   (prime)
            * 3                                                     (prime)
            * {rsa_p}^3  (probable prime)
            * {rsa_q}    (probable prime)

          """,
      }
  })
}

test "a known factor that's composite is taken apart, and may be the number" with scenarios {
  digits = hard.to_power(2).times(rsa_100())
  with_tool(() => {
    expect run_command("factor {digits} -q --known {hard} --search-digits 0") == CommandResult {
      exit_code: 1,
      stdout: """
        {digits} =
            48514814308861679881^2  (probable prime)
          * 98271930908280733543^2  (probable prime)
          * {rsa_100()}  (composite, unsplit)

        """,
    }

    expect run_command("factor {hard} -q --known {hard}") == CommandResult {
      stdout: """
        {hard} =
            48514814308861679881  (probable prime)
          * 98271930908280733543  (probable prime)

        """,
    }
  })
}

test "a wrong known factor is refused, and named in full" with scenarios {
  mistyped = "40094690950920881030683735292761468389214899724063"
  long = "7".repeat(5000)
  (arguments, message) = each(
    (
      "{rsa_100()} --known {rsa_p},{mistyped}",
      "the entry \"{mistyped}\" of --known doesn't divide NUMBER",
    ),
    ("15 --known {long}", "the entry \"{long}\" of --known doesn't divide NUMBER"),
    ("15 --known 04 --known 3", "the entry \"04\" of --known doesn't divide NUMBER"),
    ("1 --known 2", "the entry \"2\" of --known doesn't divide NUMBER"),
    ("15 --known 3,1", "the entry \"1\" of --known is less than 2"),
    ("15 -q --known 0,x", "the entry \"0\" of --known is less than 2"),
    ("15 --known -x,3", "the entry \"-x\" of --known isn't written in digits alone"),
    ("15 --known 3,,5", "an entry of --known is empty"),
    ("15 --known 3,", "an entry of --known is empty"),
    ("15 --known=", "an entry of --known is empty"),
  )

  with_tool(() => {
    expect run_command("factor {arguments}")
      == CommandResult { exit_code: 2, stderr: "qsieve: {message} (see --help)\n" }
  })
}

test "the help gives --known" with scenarios {
  with_tool(() => {
    expect run_command("factor --help").stdout.contains("--known LIST")
  })
}

test "a long factor doesn't move the labels of short ones" with scenarios {
  prime = "1" + "0".repeat(97) + "267"
  with_tool(() => {
    expect run_command("factor -q {prime}0").stdout
      == "{prime}0 =\n    2  (prime)\n  * 5  (prime)\n  * {prime}  (probable prime)\n"
  })
}

test "a number has to be positive and in digits" with scenarios {
  number = each("0", "000", "-7", "1.5", "12x", "''")
  with_tool(() => {
    outcome = run_command("factor {number}")
    expect outcome.exit_code == 2
      and outcome.stdout == ""
      and outcome.stderr.starts_with("qsieve: ")
  })
}

test "a matrix trial reports each stage" with scenarios {
  with_tool(() => {
    expect run_command("matrix 100").stdout == """
      Matrix trial with seed 1
        Matrix          100 rows by 100 columns, with 4,994 bits set
        Pruning         removed 0 rows in 0 rounds, leaving 100 rows by 100 columns
        Four Russians   rank 99, in 0.000 s
        Dependencies    1 independent, 1 extracted and checked
        Plain           rank 99, in 0.000 s
      The ranks agree.

      """
  })
}

test "a sparse trial is pruned, and can list its rows and dependencies" with scenarios {
  with_tool(() => {
    expect run_command("matrix 8 --weight 3 --verbose --no-plain").stdout == """
      Matrix trial with seed 1
        Matrix          8 rows by 8 columns, with 18 bits set
          row 1: 4
          row 2: 1 2 4
          row 3: 1 2 6
          row 4: 3 7 8
          row 5: 3 4 7
          row 6: 1 2 7
          row 7: 2
          row 8: 3
        Pruning         removed 2 rows in 1 round, leaving 6 rows by 5 columns
        Four Russians   rank 7, in 0.000 s
        Dependencies    1 independent, 1 extracted and checked
          dependency 1: rows 2 5 6 8

      """
  })
}

test "a trial of more than 100,000 rows is refused without --huge" with scenarios {
  size = each(100_001, 1_000_000)
  options = each("", "--weight 20", "--weight 1 --no-plain", "-v --table-width 1 --seed 2")
  with_tool(() => {
    expect run_command("matrix {size} {options}") == CommandResult {
      exit_code: 2,
      stderr: "qsieve: a trial of more than 100,000 rows may use up memory, "
        + "and --huge runs it anyway (see --help)\n",
    }
  })
}

test "--huge doesn't allow more than a million rows" with scenarios {
  with_tool(() => {
    outcome = run_command("matrix 1000001 --huge")
    expect outcome.exit_code == 2 and outcome.stdout == "" and outcome.stderr.contains("1000000")
  })
}

test "--huge changes nothing in a small trial" with scenarios {
  trial = each("matrix 100", "matrix 8 --weight 3 --verbose --no-plain")
  with_tool(() => { expect run_command("{trial} --huge") == run_command(trial) })
}

test "the help gives the limit that --huge lifts" with scenarios {
  with_tool(() => {
    help = run_command(each("--help", "matrix --help")).stdout
    expect help.lines().any(line => line.contains("--huge") and line.contains("100,000"))
  })
}

test "a bad command line is refused" with scenarios {
  arguments = each(
    "",
    "matrix",
    "factor 6 -q -v",
    "factor 6 --sieve-digits 101",
    "matrix 0",
    "matrix x",
    "matrix 1000001",
    "matrix 9 --table-width 13",
  )
  with_tool(() => {
    outcome = run_command(arguments)
    expect outcome.exit_code == 2 and outcome.stdout == "" and outcome.stderr != ""
  })
}

test "a run stops at whichever line is the first to be lost, and says so once"
    with Stdout, Console = FakeStdout.new(), Env = FakeEnv.new(), Log = FakeLog.new() {
  command = each(
    "factor 103082360856",
    "factor 4295229443 --verbose --search-digits 0",
    "factor 4295229443 --sieve-digits 9 --search-digits 0",
    "factor 4295229443 --sieve-digits 9 --search-digits 0 --quiet",
    "factor 4295229443",
    "factor 343001029 --known 1000003,7",
    "factor 853973422267569663238536474907 --sieve-digits 9 --search-digits 6",
    "matrix 100",
    "matrix 8 --weight 3 --verbose --no-plain",
  )

  Env.arguments = command.words().map(word => "{word}")
  expect main() <= 1 and Log.lines.is_empty()

  // The same run again, on a disk that's full after some of those prints.
  whole = Console.print.calls.map(call => call.args.t)
  kept = each(0..whole.size)
  for _ in 0..kept { Stdout.flush.answer_next(:done) }
  Stdout.flush.answer_next(:failed(:full))

  expect main() == 101
  expect Console.print.calls.map(call => call.args.t) == whole + whole[..kept + 1]
  expect Log.lines == ["qsieve: the report couldn't be written: the disk is full"]
}
