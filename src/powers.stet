// Whole roots, and the powers that a number is or is divided by.
part proofs/powers

import ./natural { Natural, divides }
import ./small_primes

// How many remainders a number has to pass before its root is taken.
const remainder_count = 8

pub data Power { base: Natural, exponent: Size }

// The number is some whole number to this exponent.
spec fn has_exponent(number: Int, exponent: Int) -> Bool {
  any base in 0..=number { base.power(exponent) == number }
}

// Returns the largest number whose power of this degree is at most `number`, by Newton's method.
pub fn root(number: Natural, degree: Size) -> Natural {
  require degree >= 2
  claim result.value().power(degree) <= number.value() < (result.value() + 1).power(degree)

  if number.is_zero() { return number }

  // One step from any guess lands on or above the root, and the steps after it go down to the root.
  var guess = newton_step(number, degree, estimate(number.log2() / F64(degree)))
  loop {
    // The guess is never below the root.
    invariant number.value() < (guess.value() + 1).power(degree)

    next = newton_step(number, degree, guess)
    if not next.is_below(guess) { return guess }
    guess = next
  }
}

// Returns about 2^bits, rounded up. From a guess that's much too small, a step overshoots by far.
fn estimate(bits: F64) -> Natural {
  shift = max(whole_part(bits) - 50, 0)
  Natural(u64(whole_part((bits - F64(shift)).exp2()) + 1)).shifted_left(shift)
}

fn whole_part(x: F64) -> Int { x.to_int() else panic("a root's size is out of range") }

fn newton_step(number: Natural, degree: Size, guess: Natural) -> Natural {
  require degree >= 2
  claim number.value() < (result.value() + 1).power(degree)
  claim if result.value() >= guess.value() { guess.value().power(degree) <= number.value() }

  quotient = number.quotient(guess.to_power(degree - 1))
  next = guess.times_word(u64(degree - 1)).plus(quotient).divide_by_word(u64(degree)).0
  proof step_is_bounded(number.value(), degree, guess.value(), quotient.value(), next.value())
  next
}

// Writes the number as a power with the smallest prime exponent that it has, if any. Only bases of
// at least 2^min_base_bits are looked for.
pub fn perfect_power(number: Natural, min_base_bits: Size) -> Power? {
  require min_base_bits >= 1

  // A perfect power is always recognized, and nothing else is called one.
  claim if result is some(found) {
    found.exponent >= 2 and found.base.value().power(found.exponent) == number.value()
  }

  claim if result is none {
    every power: Power {
      if power.exponent >= 2 and power.base.value() >= 1 << min_base_bits {
        power.base.value().power(power.exponent) != number.value()
      }
    }
  } by {
    if power.exponent >= 2
        and power.base.value() >= 1 << min_base_bits
        and power.base.value().power(power.exponent) == number.value() {
      has_prime_exponent(power.base.value(), power.exponent, min_base_bits, number.bit_width())
    }
  }

  exponents = small_primes.below(number.bit_width().ceil_div(min_base_bits))
  for at, exponent in exponents {
    invariant every tried in exponents[..at] { not has_exponent(number.value(), tried) }

    if not could_have_exponent(number, exponent) { continue }
    base = root(number, exponent)
    raised = base.to_power(exponent)
    proof natural.one_form(raised, number)
    if raised == number { return Power { base, exponent } }
    proof only_the_root(number.value(), exponent, base.value())
  }

  none
}

// A root of a long number is slow, so this rules out nearly every wrong exponent by remainders.
// Modulo a prime that's k * exponent + 1, a power is its own (k + 1)th power, by Fermat's little
// theorem. Only about one in `exponent` of other numbers is.
fn could_have_exponent(number: Natural, exponent: Size) -> Bool {
  require exponent >= 2
  claim if not result { not has_exponent(number.value(), exponent) }

  var k = 0, passed = 0
  while passed < remainder_count {
    k += 2
    modulus = k * exponent + 1
    if not small_primes.passes_trial_division(modulus) { continue }
    residue = small_primes.residue(number, modulus)
    if small_primes.power(residue, k + 1, modulus) != residue {
      proof remainder_rules_out(number.value(), exponent, k)
      return false
    }

    passed += 1
  }

  true
}

// Returns the highest power of `base` that divides the number.
pub fn highest_dividing(number: Natural, base: Natural) -> Power {
  require not number.is_zero(), Natural(1).is_below(base)
  claim result.base == base and divides(base.value().power(result.exponent), number.value())
  claim not divides(base.value().power(result.exponent + 1), number.value())

  var rest = copy number
  exponent = rest.divide_out(base)
  proof no_higher_power_divides(rest.value(), base.value(), exponent)
  Power { base, exponent }
}
