// Primes of up to six digits add under 30 s to a run, however long the number is.
import /src/powers { Power }
import /src/small_primes
import ./timed { expect_factors, power_of }

fn main() {
  for limit in [100_000, 300_000] {
    primes = small_primes.below(limit).map(prime => power_of(prime))
    _ = expect_factors("the primes below {limit}", primes, 30)
  }

  _ = expect_factors("C(140000, 70000)", central_binomial(70_000), 30)
  _ = expect_factors("65537^2000 * 65539", [power_of(65_537, 2000), power_of(65_539)], 30)
}

// Returns the factors of C(2 * half, half), by Legendre's formula.
fn central_binomial(half: Size) -> List<Power> {
  small_primes.below(2 * half).filter_map(prime => {
    var exponent = 0, power: Int = prime
    while power <= 2 * half {
      exponent += 2 * half / power - 2 * (half / power)
      power *= prime
    }

    if exponent > 0 { power_of(prime, exponent) } else { none }
  })
}
