// Primes that fit in 31 bits, and arithmetic modulo them. The product of two residues fits an Int.
part proofs/fermat, proofs/small_primes

import ./natural { Natural }

pub type SmallModulus = Int where 1 <= it < 1 << 31

pub spec fn is_prime(number: Int) -> Bool {
  number >= 2 and every divisor in 2..number { number % divisor != 0 }
}

// Uses the sieve of Eratosthenes.
pub fn below(limit: Size) -> List<SmallModulus> {
  claim every prime in result { is_prime(prime) }
  claim every number in 2..limit {
    if is_prime(number) {
      any prime in result { prime == number }
    }
  }

  claim every at in 1..result.size { result[at - 1] < result[at] }

  var is_crossed = List.filled(limit, false), primes = List<SmallModulus>()
  for candidate in 2..limit {
    invariant every number in 0..limit { is_crossed[number] == is_struck(number, candidate) }
    invariant every prime in primes { is_prime(prime) and prime < candidate }

    if is_crossed[candidate] {
      prove every number in 0..limit {
        is_struck(number, candidate + 1) == is_struck(number, candidate)
      } by {
        struck_with_its_divisor(number, candidate, candidate)
      }

      continue
    }

    proof unstruck_is_prime(candidate)
    primes.push(candidate)
    for multiple in candidate * candidate..limit by candidate {
      invariant multiple % candidate == 0 and multiple >= candidate * candidate
      invariant every number in 0..limit {
        is_crossed[number]
          == (is_struck(number, candidate) or (number < multiple and strikes(candidate, number)))
      }

      is_crossed[multiple] = true
    }
  }

  primes
}

pub fn passes_trial_division(number: SmallModulus) -> Bool {
  claim result == is_prime(number)

  var divisor = 2
  while divisor * divisor <= number {
    if number % divisor == 0 { return false }
    divisor += 1
  }

  if number < 2 { return false }
  proof unstruck_is_prime(number)
  true
}

pub fn residue(number: Natural, modulus: SmallModulus) -> Int {
  Int(number.modulo_word(u64(modulus)))
}

// Returns the Jacobi symbol. For a prime, that's 1 if `value` is a square modulo it, -1 if it
// isn't, and 0 if the prime divides it.
pub fn jacobi(value: Int, modulus: SmallModulus) -> Int {
  require modulus % 2 == 1

  var top = value.floor_mod(modulus), bottom: Int = modulus, sign = 1
  while top != 0 {
    twos = top.trailing_zeros()
    top >>= twos
    if twos % 2 == 1 and bottom % 8 is 3 | 5 { sign = -sign }
    if top % 4 == 3 and bottom % 4 == 3 { sign = -sign }
    (top, bottom) = (bottom % top, top)
  }

  if bottom == 1 { sign } else { 0 }
}

// Returns the value's reciprocal, by Euclid's algorithm. The prime can't divide the value.
pub fn inverse(value: Int, prime: SmallModulus) -> Int {
  require 0 < value < prime

  // Each remainder is its coefficient times the value, modulo the prime.
  var remainder = u32(value), last_remainder = u32(prime), coefficient = 1, last_coefficient = 0
  while remainder > 1 {
    quotient = Int(last_remainder / remainder)
    (last_remainder, remainder) = (remainder, last_remainder % remainder)
    (last_coefficient, coefficient) = (coefficient, last_coefficient - quotient * coefficient)
  }

  coefficient.floor_mod(prime)
}

// Returns an odd number's reciprocal modulo 2^64. It's its own to 3 bits, and each of Newton's
// steps doubles that.
pub fn wrapping_inverse(odd: u64) -> u64 {
  var found = odd
  for _ in 0..5 { found = found *% (2 -% odd *% found) }
  found
}

// Returns a square root modulo an odd prime, if there is one, by the method of Tonelli and Shanks.
pub fn square_root(value: Int, prime: SmallModulus) -> Int? {
  require 0 <= value < prime

  if value == 0 { return 0 }
  if jacobi(value, prime) == -1 { return none }

  var non_square = 2
  while jacobi(non_square, prime) != -1 { non_square += 1 }

  // The root's square is always the value times `excess`, whose order is halved until it's 1.
  twos = (prime - 1).trailing_zeros()
  odd = (prime - 1) >> twos
  var root = power(value, (odd + 1) / 2, prime), excess = power(value, odd, prime)
  var correction = power(non_square, odd, prime)
  for order_bits in reverse 1..twos {
    squared = correction * correction % prime
    if power(excess, 1 << (order_bits - 1), prime) != 1 {
      root = root * correction % prime
      excess = excess * squared % prime
    }

    correction = squared
  }

  root
}

pub fn power(base: Int, exponent: Size, modulus: SmallModulus) -> Int {
  require 0 <= base < modulus
  claim result == base.power(exponent) % modulus

  var product = 1 % modulus
  for bit in reverse 0..exponent.bit_width() {
    invariant product == base.power(exponent >> bit) % modulus

    proof one_more_bit(base, exponent >> bit, modulus)
    prove (exponent >> bit) / 2 == exponent >> (bit + 1)
    product = product * product % modulus
    if (exponent >> bit) & 1 == 1 { product = product * base % modulus }
  }

  product
}
