// Facts about roots, perfect powers, and the powers that divide a number.
part of powers

proof fn no_higher_power_divides(rest: Int, base: Int, exponent: Int) {
  require rest >= 0, base > 0, exponent >= 0, not divides(base, rest)
  claim not divides(base.power(exponent + 1), rest * base.power(exponent))
}

// A power's curve is never below its tangent at the guess.
proof fn above_tangent(x: Int, guess: Int, degree: Int) {
  require x >= 0, guess >= 0, degree >= 1
  claim x.power(degree) >= guess.power(degree - 1) * (degree * x - (degree - 1) * guess)

  if degree > 1 {
    above_tangent(x, guess, degree - 1)
    lower = guess.power(degree - 2)
    mul_nonnegative(lower * (degree - 1), (x - guess) * (x - guess))
  }
}

proof fn step_is_bounded(number: Int, degree: Int, guess: Int, quotient: Int, next: Int) {
  require degree >= 2, guess >= 0, quotient >= 0, next >= 0
  require quotient * guess.power(degree - 1) <= number < (quotient + 1) * guess.power(degree - 1)
  require next * degree <= guess * (degree - 1) + quotient < (next + 1) * degree
  claim number < (next + 1).power(degree)
  claim if next >= guess { guess.power(degree) <= number }

  above_tangent(next + 1, guess, degree)
}

proof fn only_the_root(number: Int, exponent: Int, base: Int) {
  require base >= 0, base.power(exponent) < number < (base + 1).power(exponent)
  claim not has_exponent(number, exponent)

  prove every other in 0..=number { other.power(exponent) != number } by {
    if other <= base {
      power_grows_with_base(other, base, exponent)
    } else {
      power_grows_with_base(base + 1, other, exponent)
    }
  }
}

proof fn has_prime_exponent(base: Int, exponent: Int, min_bits: Int, width: Int) {
  require exponent >= 2,
    min_bits >= 1,
    width >= 0,
    base >= 1 << min_bits,
    base.power(exponent) < 1 << width
  claim any prime in 2..width.ceil_div(min_bits) {
    small_primes.is_prime(prime) and has_exponent(base.power(exponent), prime)
  }

  shift_is_power(width)
  power_grows_with_base(2.power(min_bits), base, exponent)
  power_of_power(2, min_bits, exponent)
  power_grows_with_exponent(2, width, min_bits * exponent)
  prove exponent < width.ceil_div(min_bits)
  prime = small_primes.least_divisor(exponent, 2)
  power_of_power(base, exponent / prime, prime)
}

proof fn remainder_rules_out(number: Int, exponent: Int, k: Int) {
  spec prime = k * exponent + 1

  require number >= 0, exponent >= 1, k >= 0, small_primes.is_prime(prime)
  require (number % prime).power(k + 1) % prime != number % prime

  claim not has_exponent(number, exponent)

  power_of_remainder(number, k + 1, prime)
  prove every base in 0..=number { base.power(exponent) != number } by {
    power_of_power(base, exponent, k + 1)
    small_primes.fermat(base, prime)
  }
}
