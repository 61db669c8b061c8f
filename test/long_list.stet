// A long list of known factors takes under 30 s, if it leaves nothing to find.
import error
import exec { any_argument }
import random
import /src/powers { Power }
import ./made_numbers { primes_from, product }
import ./timed { expect_factors, output_of, program }

fn main() {
  expect_pieces_in_order()

  primes = primes_from(1_000_000_000, 10_000)
  factors = primes.map(base => Power { base, exponent: 1 })
  lines = expect_factors("10,000 known primes", factors, 30, primes.reversed())
  shown = lines.filter_map(line => line.cut_text(" s Known ").1)
  if shown.join(",") != primes.map(prime => prime.decimal()).join(",") {
    fail error.other("wrong Known lines")
  }

  var generator = random.new(1), shuffled = primes_from(1_000_000, 10_000)
  repeated = shuffled.map(base => Power { base, exponent: generator.between(1, 3) })
  generator.shuffle(edit shuffled)
  _ = expect_factors("repeated primes", repeated, 30, shuffled)

  // Each of these has primes from all over the list.
  long = shuffled.chunks(100).map(some_primes => {
    product(some_primes.map(base => Power { base, exponent: 1 }))
  })

  _ = expect_factors("primes, and long products of them", repeated, 30, shuffled + long)

  // No entry is a prime, but each has one in common with the next.
  pairs = List.filled_by(shuffled.size - 1, at => shuffled[at].times(shuffled[at + 1]))
  _ = expect_factors("overlapping pairs", repeated, 30, pairs)
}

// The first 500 primes after a long number's trial division are in one list, from the largest down.
fn expect_pieces_in_order() {
  primes = primes_from(1_000_000, 500)
  rising = primes.map(prime => prime.decimal())
  digits = product(primes.map(base => Power { base, exponent: 1 })).decimal()
  list = rising.reversed().join(",")
  command: Command = "{program()} factor --known {any_argument(list)} {any_argument(digits)}"
  report = output_of("500 known primes", command, 60, timeout: 60s)

  lines = report.lines()
  known = lines.filter_map(line => line.cut_text(" s  Known ").1?.trim())
  pieces = lines.filter_map(line => line.strip_prefix("Piece ")?.cut(' ').0)
  factors = lines.filter_map(line => {
    (line.strip_prefix("    ") else line.strip_prefix("  * "))?.strip_suffix("  (prime)")
  })

  for shown in [known, pieces, factors] {
    if shown.join(",") != rising.join(",") { fail error.other("500 known primes: wrong lines") }
  }
}
