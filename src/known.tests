import server/scenarios { CommandResult, run_command }
import /test/made_numbers { hard }
import ./main { with_tool }
import ./numbers { number }

expect entries([]) == []
expect entries([""]) == [""]
expect entries(["3,,5,", "07"]) == ["3", "", "5", "", "07"]

test "the numbers come out in rising order, each once" (drawn: List<(u8, u8)>) {
  // 55,440 has 120 divisors, of 1 to 5 digits.
  divisors = List.filled_by(55_439, at => at + 2).filter(divisor => 55_440 % divisor == 0)
  picked = drawn.map(((at, _)) => divisors[Int(at) % divisors.size])
  typed = List.filled_by(drawn.size, at => "0".repeat(Int(drawn[at].1 % 3)) + "{picked[at]}")
  expect read(typed, Natural(55_440))
    == divisors.filter(divisor => picked.has(divisor)).map(divisor => Natural(u64(divisor)))
}

test "the first wrong entry is refused, whatever is wrong with a later one" {
  wrong: List<Refusal> = [
    Refusal { entry: "", flaw: :empty },
    Refusal { entry: "+3", flaw: :not_digits },
    Refusal { entry: " 3", flaw: :not_digits },
    Refusal { entry: "3^1", flaw: :not_digits },
    Refusal { entry: "٣", flaw: :not_digits },
    Refusal { entry: "00", flaw: :too_small },
    Refusal { entry: "01", flaw: :too_small },
    Refusal { entry: "09", flaw: :not_divisor },
    Refusal { entry: "30", flaw: :not_divisor },
  ]

  (first, later) = (wrong[each(0..wrong.size)], wrong[each(0..wrong.size)])
  expect read(["5", first.entry, "3", later.entry], Natural(15)) fails Refusal {
    entry: first.entry,
    flaw: first.flaw,
  }
}

test "known factors are each shown once, in rising order, before any piece" with scenarios {
  known = each("1000003,7,007", "7,1000003", "1000003 --known 7")
  with_tool(() => {
    expect run_command("factor 343001029 --known {known}") == CommandResult {
      stdout: """
        Factoring 343001029 (9 digits)
           0.000 s  Known           7^3
           0.000 s  Known           1000003
           0.000 s  Trial division  by the primes below 65,536 found 7^3

        Piece 1000003 (7 digits)
           0.000 s  Power test      not a perfect power
           0.000 s  Prime test      prime

        343001029 =
            7^3      (prime)
          * 1000003  (prime)

        """,
    }
  })
}

const rsa_p = "37975227936943673922808872755445627854565536638199"
const rsa_q = "40094690950920881030683735292761468389214899724061"

fn rsa_100() -> Natural { number(rsa_p).times(number(rsa_q)) }

test "RSA-100 needs no search or sieve once a factor is known" with scenarios {
  with_tool(() => {
    expect run_command("factor --sieve-digits 100 --known {rsa_p} {rsa_100()}") == CommandResult {
      stdout: """
        Factoring {rsa_100()} (100 digits)
           0.000 s  Known           {rsa_p}
           0.000 s  Trial division  by the primes below 65,536 found no factor

        Piece {rsa_p} (50 digits)
           0.000 s  Power test      not a perfect power
           0.000 s  Prime test      probable prime

        Piece {rsa_q} (50 digits)
           0.000 s  Power test      not a perfect power
           0.000 s  Prime test      probable prime

        {rsa_100()} =
            {rsa_p}  (probable prime)
          * {rsa_q}  (probable prime)

        """,
    }
  })
}

test "a known factor is divided out as often as it goes" with scenarios {
  digits = rsa_100().times(number(rsa_p).to_power(2)).times_word(12)
  with_tool(() => {
    expect run_command("factor {digits} -q --known {rsa_p},3,00{rsa_p} --search-digits 0")
      == CommandResult {
        stdout: """
          {digits} =
              2^2                                                   (prime)
            * 3                                                     (prime)
            * {rsa_p}^3  (probable prime)
            * {rsa_q}    (probable prime)

          """,
      }
  })
}

test "a known factor that's composite is taken apart, and may be the number" with scenarios {
  digits = hard.to_power(2).times(rsa_100())
  with_tool(() => {
    expect run_command("factor {digits} -q --known {hard} --search-digits 0") == CommandResult {
      exit_code: 1,
      stdout: """
        {digits} =
            48514814308861679881^2  (probable prime)
          * 98271930908280733543^2  (probable prime)
          * {rsa_100()}  (composite, unsplit)

        """,
    }

    expect run_command("factor {hard} -q --known {hard}") == CommandResult {
      stdout: """
        {hard} =
            48514814308861679881  (probable prime)
          * 98271930908280733543  (probable prime)

        """,
    }
  })
}

test "two known factors that overlap give three primes, with no search or sieve" with scenarios {
  p = number("101064948108032232350284862469590777178466187")
  q = number("272340201834713701449415943934063718518794761")
  r = number("848820315425536481624413096775919545792289497")
  (first, second) = (p.times(r), q.times(r).times(r))
  digits = p.times(second)
  options = "--known {first} --known {second} --search-digits 0 --sieve-digits 0"
  with_tool(() => {
    expect run_command("factor -q {digits} {options}") == CommandResult {
      stdout: """
        {digits} =
            {p}    (probable prime)
          * {q}    (probable prime)
          * {r}^2  (probable prime)

        """,
    }
  })
}

test "a known factor that's too long is left unsplit, and the rest is sieved" with scenarios {
  digits = "1230275227494026782852702416053827390234250497148248596124273"
  known = "4577797304019619297061463827597"
  options = "--sieve-digits 30 --search-digits 0 --table-width 12 --seed 7"
  with_tool(() => {
    expect run_command("factor -q {digits} --known {known} {options}") == CommandResult {
      exit_code: 1,
      stdout: """
        {digits} =
            288568358974673                  (prime)
          * 931315884818533                  (prime)
          * {known}  (composite, unsplit)

        """,
    }
  })
}

test "a wrong known factor is refused, and named in full" with scenarios {
  mistyped = "40094690950920881030683735292761468389214899724063"
  long = "7".repeat(5000)
  (arguments, message) = each(
    (
      "{rsa_100()} --known {rsa_p},{mistyped}",
      "the entry \"{mistyped}\" of --known doesn't divide NUMBER",
    ),
    ("15 --known {long}", "the entry \"{long}\" of --known doesn't divide NUMBER"),
    ("15 --known 04 --known 3", "the entry \"04\" of --known doesn't divide NUMBER"),
    ("1 --known 2", "the entry \"2\" of --known doesn't divide NUMBER"),
    ("15 --known 3,1", "the entry \"1\" of --known is less than 2"),
    ("15 -q --known 0,x", "the entry \"0\" of --known is less than 2"),
    ("15 --known -x,3", "the entry \"-x\" of --known isn't written in digits alone"),
    ("15 --known 3,,5", "an entry of --known is empty"),
    ("15 --known 3,", "an entry of --known is empty"),
    ("15 --known=", "an entry of --known is empty"),
  )

  with_tool(() => {
    expect run_command("factor {arguments}")
      == CommandResult { exit_code: 2, stderr: "qsieve: {message} (see --help)\n" }
  })
}

test "the help gives --known" with scenarios {
  with_tool(() => {
    expect run_command("factor --help").stdout.contains("--known LIST")
  })
}
