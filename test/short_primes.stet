// Primes of up to six digits add under 30 s to a run, however long the number is.
import error
import random
import /src/powers { Power }
import /src/small_primes
import ./made_numbers { power_of }
import ./timed { expect_factors, max_bits }

fn main() {
  for limit in [100_000, 300_000] {
    primes = small_primes.below(limit).map(prime => power_of(prime))
    _ = expect_factors("the primes below {limit}", primes, 30)
  }

  _ = expect_factors("C(140000, 70000)", central_binomial(70_000), 30)
  _ = expect_factors("65537^2000 * 65539", [power_of(65_537, 2000), power_of(65_539)], 30)

  // Each mix has more primes than the last, and repeats them less often.
  var generator = random.new(1)
  short = small_primes.below(1_000_000)
  for count in [2, 150, 10_000] {
    most = max_bits / 20 / count
    mix = generator.sample(short, count)
      .sorted()
      .map(prime => power_of(prime, generator.between(most / 2, most)))

    _ = expect_factors("a mix of {count} primes", mix + [power_of(1_000_003)], 30)
  }

  // These are the last to be found, and the number is at its longest until then.
  largest = short.last_items(max_bits / 20).map(prime => power_of(prime))
  _ = expect_factors("the largest primes of six digits", largest, 30)

  for batch in short.chunks(10_000) {
    title = "the primes from {batch[0]}"
    lines = expect_factors(title, batch.map(prime => power_of(prime)), 30)
    if lines.any(line => line.starts_with("Piece")) {
      fail error.other("{title}: trial division missed one")
    }
  }
}

// Returns the factors of C(2 * half, half), by Legendre's formula.
fn central_binomial(half: Size) -> List<Power> {
  small_primes.below(2 * half).filter_map(prime => {
    var exponent = 0, power: Int = prime
    while power <= 2 * half {
      exponent += 2 * half / power - 2 * (half / power)
      power *= prime
    }

    if exponent > 0 { power_of(prime, exponent) } else { none }
  })
}
