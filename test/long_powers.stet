// A power of a prime of up to 100 digits takes under 30 s, and of one below 65,536 under 5 s.
import error
import exec { any_argument }
import random
import /src/powers { Power }
import /src/small_primes
import ./made_numbers { power_of, product, random_prime }
import ./timed { expect_factors, max_bits, output_of, program }

fn main() {
  expect_no_prime_test()
  expect_long_base(power_of(1_000_000_007, 10_007))
  expect_long_base(power_of(65_537, 20_011))
  expect_short_base(power_of(2, 430_000))

  // A prime exponent is the last to be tried.
  var generator = random.new(1)
  for bits in [21, 65, 332] {
    exponent = small_primes.below(max_bits / bits).reversed()[0]
    expect_long_base(Power { base: random_prime(bits, 2, edit generator), exponent })
  }

  // One with many factors takes many roots.
  for (bits, exponent) in [(22, 128 * 9 * 17), (332, 16 * 81)] {
    expect_long_base(Power { base: random_prime(bits, 2, edit generator), exponent })
  }

  for bits in [2, 3, 6, 11, 16] {
    base = random_prime(bits, 2, edit generator)
    expect_short_base(Power { base, exponent: max_bits / bits })
  }
}

// This power has 9,629 digits, so a prime test of it would take half a minute.
fn expect_no_prime_test() {
  digits = product([power_of(65_537, 1999)]).decimal()
  command: Command = "{program()} factor --quiet {any_argument(digits)}"
  if output_of("65537^1999", command, 10, timeout: 10s) != "{digits} =\n    65537^1999  (prime)\n" {
    fail error.other("65537^1999: wrong factors")
  }
}

fn expect_long_base(power: Power) { _ = expect_factors(title(power), [power], 30) }

fn expect_short_base(power: Power) {
  _ = expect_factors(title(power), [power], 5)
  lines = expect_factors("{title(power)} with --known", [power], 5, [power.base])
  if not lines[1].ends_with(" s Known {title(power)}") {
    fail error.other("{title(power)}: wrong Known line")
  }
}

fn title(power: Power) -> Text { "{power.base}^{power.exponent}" }
