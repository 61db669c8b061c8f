// Builds numbers for the scripts here, and for the tests in src/.
import random
import /src/natural { Natural }
import /src/powers { Power }
import /src/primality

// Its two primes have 20 digits each. That's too long for the tests' searches, whatever their seed,
// and short enough for a quick sieve.
pub const hard: Natural =
  Natural.parse("4767644479788524513103359497637924948383") else panic("not a number")

pub fn power_of(base: Int, exponent: Size = 1) -> Power {
  Power { base: Natural(u64(base)), exponent }
}

// It multiplies by halves, which is quicker for a long list.
pub fn product(powers: [Power]) -> Natural {
  match powers {
    [] => Natural(1)
    [power] => power.base.to_power(power.exponent)
    else => product(powers[..powers.size / 2]).times(product(powers[powers.size / 2..]))
  }
}

// Returns the first prime that's at least `start`.
pub fn prime_from(start: Natural) -> Natural {
  var candidate = copy start
  while not primality.passes(candidate) { candidate = candidate.plus(Natural(1)) }
  candidate
}

pub fn primes_from(start: u64, count: Size) -> List<Natural> {
  var primes = List<Natural>(), next = Natural(start)
  for _ in 0..count {
    prime = prime_from(next)
    next = prime.plus(Natural(1))
    primes.push(prime)
  }

  primes
}

// Returns a prime with `length` digits in this radix, the first of which is the highest there is.
pub fn random_prime(length: Size, radix: Size, edit generator: random.Rng) -> Natural {
  loop {
    var candidate = Natural(u64(radix - 1))
    for _ in 1..length {
      candidate = candidate.times_word(u64(radix)).plus(Natural(u64(generator.below(radix))))
    }

    if primality.passes(candidate) { return candidate }
  }
}
