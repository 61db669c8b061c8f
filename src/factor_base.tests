import ./numbers { number }

// These are 3, 5, 7 and 1 modulo 8, and have no small factor.
test "the base has just the odd primes modulo which the scaled number is a square" {
  value = number(
    each("4295229443", "4296409109", "4295491591", "340282366920938463463374607431768211457")
  )
  base = FactorBase(value, 96)
  expect base.scaled == value.times_word(u64(base.multiplier)) and residue(base.scaled, 8) == 1

  expected = small_primes.below(base.largest_prime() + 1)[1..].filter(prime => {
    prime.any_below(root => root * root % prime == residue(base.scaled, prime))
  })

  expect base.primes.size == 96 and base.primes == expected.map(prime => u32(prime))
  for at, prime in expected {
    expect Int(base.square_roots[at]).pow(2) % prime == residue(base.scaled, prime)
  }
}

test "a prime that divides the number is reported" {
  expect FactorBase(Natural(65_537 * 1_000_003), 4000) fails LuckyDivisor { prime: 65_537 }
}

// This is a square modulo each odd prime up to 53, so any multiplier would only spoil it.
expect best_multiplier(Natural(22_000_801)) == 1

expect odd_prime_squares == [9, 25, 49, 121, 169]
