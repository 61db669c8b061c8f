// Why the sieve of Eratosthenes leaves just the primes, and facts about divisors and remainders.
part of small_primes

spec fn strikes(divisor: Int, number: Int) -> Bool {
  divisor >= 2 and divisor * divisor <= number and number % divisor == 0
}

// Says whether a divisor that's below `end` strikes the number out.
spec fn is_struck(number: Int, end: Int) -> Bool {
  any divisor in 2..end { strikes(divisor, number) }
}

proof fn struck_with_its_divisor(number: Int, divisor: Int, end: Int) {
  claim if strikes(divisor, number) and is_struck(divisor, end) { is_struck(number, end) }
}

proof fn unstruck_is_prime(number: Int) {
  require number >= 2, not is_struck(number, number)
  claim is_prime(number)

  prove every divisor in 2..number { number % divisor != 0 } by {
    smaller_divisor_strikes(number, divisor)
  }
}

proof fn smaller_divisor_strikes(number: Int, divisor: Int) {
  require 2 <= divisor < number
  claim if number % divisor == 0 { is_struck(number, number) }

  if number % divisor == 0 {
    other = number / divisor
    if divisor <= other { prove strikes(divisor, number) } else { prove strikes(other, number) }
  }
}

// Returns the first divisor from `start` up, if none is below that.
pub spec fn least_divisor(number: Int, start: Int) -> Int {
  require 2 <= start <= number, every divisor in 2..start { number % divisor != 0 }
  decreases number - start
  claim 2 <= result <= number and number % result == 0 and is_prime(result)

  if number % start == 0 { start } else { least_divisor(number, start + 1) }
}

proof fn one_more_bit(base: Int, exponent: Int, modulus: Int) {
  require base >= 0, exponent >= 0, modulus > 0

  spec half = base.power(exponent / 2) % modulus
  claim base.power(exponent) % modulus
    == if exponent % 2 == 1 {
      half * half % modulus * base % modulus
    } else {
      half * half % modulus
    }

  power_of_sum(base, exponent / 2, exponent / 2)
  power_of_remainder(base, exponent / 2, modulus)
  product_of_remainders(base.power(exponent / 2), base.power(exponent / 2), modulus)
  product_of_remainders(base.power(exponent / 2 * 2), base, modulus)
}

proof fn product_of_remainders(a: Int, b: Int, modulus: Int) {
  require a >= 0, b >= 0, modulus > 0
  claim a % modulus * b % modulus == a * b % modulus
  claim a % modulus * (b % modulus) % modulus == a * b % modulus
}
