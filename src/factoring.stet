// Takes a number apart, one piece at a time.
import ./factorization { Factor, Factorization, Standing }
import ./natural { Natural }
import ./parameters
import ./powers { Power }
import ./primality
import ./quadratic_sieve
import ./small_primes
import ./stages { Stage }

const trial_bits = 16
const trial_limit = 1 << trial_bits
const trial_primes: List<small_primes.Modulus> = small_primes.below(trial_limit)

pub type SieveDigits = Int where 0 <= it <= parameters.max_digits

pub const default_sieve_digits = 80

// A composite piece with more than `sieve_digits` digits is left unsplit.
pub data Settings {
  sieve_digits: SieveDigits = default_sieve_digits,
  sieve: quadratic_sieve.Settings = quadratic_sieve.Settings {},
}

// A piece is either finished with, or broken into smaller ones.
type Outcome = settled(Standing) | broken(List<Power>)

// The factors are in rising order, and no two have the same base.
pub fn factor(number: Natural, settings: Settings, tell: fn(Stage)) -> Factorization {
  require not number.is_zero()
  claim factorization.product(result.factors) == number.value() and result.number == number

  (small_factors, rest) = trial_divide(number)
  tell(:trial_division(trial_limit, small_factors))

  var factors = small_factors, pieces = List<Power>()
  if not rest.is_one() { pieces.push(Power { base: rest, exponent: 1 }) }
  while pieces.pop() is some(piece) {
    match examine(piece.base, settings, tell) {
      :settled(standing) => {
        add_factor(edit factors, Factor { base: piece.base, exponent: piece.exponent, standing })
      }
      :broken(parts) => for part in parts {
        pieces.push(Power { base: part.base, exponent: part.exponent * piece.exponent })
      }
    }
  }

  Factorization.checked(number, factors) else panic("the factors don't multiply back")
}

// Returns the prime factors below the limit, and what's left of the number.
fn trial_divide(number: Natural) -> (List<Factor>, Natural) {
  var factors = List<Factor>(), rest = copy number
  for prime in trial_primes {
    exponent = rest.divide_out(u64(prime))
    if exponent > 0 {
      factors.push(Factor { base: Natural(u64(prime)), exponent, standing: :prime })
    }
  }

  (factors, rest)
}

// The piece has no factor below the trial limit.
fn examine(piece: Natural, settings: Settings, tell: fn(Stage)) -> Outcome {
  tell(:piece(piece))
  verdict = primality.classify(piece)
  tell(:prime_test(verdict))
  match verdict {
    :prime => return :settled(:prime)
    :probable_prime => return :settled(:probable_prime)
    :composite => {}
  }

  power = powers.perfect_power(piece, trial_bits)
  tell(:power_test(power))
  if power is some(found) { return :broken([found]) }

  if piece.decimal().size > settings.sieve_digits {
    tell(:too_long(settings.sieve_digits))
    return :settled(:unsplit)
  }

  divisor = quadratic_sieve.find_divisor(piece, settings.sieve, tell)
  cofactor = piece.quotient(divisor)
  tell(:split(divisor, cofactor))
  :broken([Power { base: cofactor, exponent: 1 }, Power { base: divisor, exponent: 1 }])
}

fn add_factor(edit factors: List<Factor>, take factor: Factor) {
  at = factors.partition_point(other => other.base.is_below(factor.base))
  if at < factors.size and factors[at].base == factor.base {
    factors[at].exponent += factor.exponent
  } else {
    factors.insert(at, factor)
  }
}
