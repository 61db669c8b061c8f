// Takes a number apart, one piece at a time.
import ./coprime_bases { coprime, split_along }
import ./depths { SearchDigits }
import ./factorization { Factor, Factorization, Standing, are_rising }
import ./known_check { check_hides_none, hides_any }
import ./natural { Natural }
import ./parameters
import ./powers { Power }
import ./primality
import ./quadratic_sieve
import ./search { Position }
import ./small_primes
import ./stages { Stage }
import ./tiles { TableWidth, default_table_width }
import ./trial_division

pub type SieveDigits = Int where 0 <= it <= parameters.max_digits

pub const default_sieve_digits = 80

// A composite piece with more than `sieve_digits` digits is left unsplit, unless the search splits
// it. Without `search_digits`, a piece's length sets how deep that goes.
pub data Settings {
  known: List<Natural> = [],  // Each divides the number, and is above 1.
  sieve_digits: SieveDigits = default_sieve_digits,
  search_digits: SearchDigits? = none,
  table_width: TableWidth = default_table_width,
  seed: Int = 1,  // It picks both the search's curves and the sieve's polynomials.
}

// A part of the number, and how far it has been searched.
type Piece { power: Power, position: Position }

// A piece is either finished with, or broken into smaller ones.
type Outcome = settled(Standing) | broken(List<Power>)

// A number has earned its label. "Prime" takes a proof, or passing the test where it's exact.
pub spec fn is_honest(number: Natural, standing: Standing, sieve_digits: Int) -> Bool {
  value = number.value()
  match standing {
    :prime => small_primes.is_prime(value) or (value < 1 << 64 and primality.passes(number))
    :probable_prime => value >= 1 << 64 and primality.passes(number)
    :unsplit => signed_decimal(value).size > sieve_digits and not primality.passes(number)
  }
}

// If `tell` fails, the work stops there.
pub fn factor<E>(number: Natural, settings: Settings, tell: fn(Stage) fails E) -> Factorization {
  require not number.is_zero()
  claim if succeeds {
    factorization.product(result.factors) == number.value() and result.number == number
  }

  claim if succeeds {
    every found in result.factors {
      is_honest(found.power.base, found.standing, settings.sieve_digits)
    }
  }

  claim if succeeds { are_rising(result.factors) }

  // No search or sieve is spent on finding a known factor. A piece that gets one either divides
  // that factor or has no common divisor with it.
  claim before search.Position.find_divisor(_, piece) { not hides_any(piece, settings.known) }
  claim before quadratic_sieve.find_divisor(piece) { not hides_any(piece, settings.known) }

  for known in settings.known { tell(:known(powers.highest_dividing(number, known))) }
  division = trial_division.divide(number)
  tell(:trial_division(division.limit, division.found))

  var factors = division.found.map(power => Factor { power, standing: :prime })
  var pieces = first_pieces(division.rest, settings.known)
  while pieces.pop() is some(piece) {
    invariant every found in factors {
      is_honest(found.power.base, found.standing, settings.sieve_digits)
    }

    invariant are_rising(factors)

    var position = copy piece.position
    match examine(piece.power.base, edit position, settings, tell) {
      :settled(standing) => add_factor(edit factors, Factor { power: piece.power, standing })
      :broken(parts) => for part in parts {
        power = Power { ..part, exponent: part.exponent * piece.power.exponent }
        pieces.push(Piece { power, position })
      }
    }
  }

  Factorization.checked(number, factors) else panic("the factors overlap or don't multiply back")
}

// Splits what trial division left along the known factors. The smallest piece is last, so that it's
// taken first.
fn first_pieces(rest: Natural, known: [Natural]) -> List<Piece> {
  // The gcd leaves out a known factor's small primes, which trial division has found.
  var parts = split_along(rest, known.map(factor => rest.gcd(factor)))
  parts.sort_with((a, b) => b.base.is_below(a.base))
  parts.map(power => Piece { power, position: Position.start() })
}

// Tests a piece for being a power or a prime, and tries to take apart any other. It has to divide
// what trial division left.
fn examine<E>(
  piece: Natural,
  edit position: Position,
  settings: Settings,
  tell: fn(Stage) fails E,
) -> Outcome {
  claim if succeeds and result is :settled(standing) {
    is_honest(piece, standing, settings.sieve_digits)
  }

  tell(:piece(piece))

  // This comes first because on a long piece the prime test takes hundreds of times as long.
  power = powers.perfect_power(piece, trial_division.cleared_bits)
  tell(:power_test(power))
  if power is some(found) { return :broken([found]) }

  verdict = primality.classify(piece)
  tell(:prime_test(verdict))
  match verdict {
    :prime => :settled(:prime)
    :probable_prime => :settled(:probable_prime)
    :composite => {
      parts = take_apart(piece, edit position, settings, tell) else return :settled(:unsplit)
      :broken(parts)
    }
  }
}

// Searches a composite piece, and sieves it if that fails. Returns none if it's too long for that.
fn take_apart<E>(
  piece: Natural,
  edit position: Position,
  settings: Settings,
  tell: fn(Stage) fails E,
) -> List<Power>? {
  claim if succeeds and result is none {
    signed_decimal(piece.value()).size > settings.sieve_digits
  }

  check_hides_none(piece, settings.known)
  length = piece.decimal().size
  can_sieve = length <= settings.sieve_digits
  depth = depths.limit(length, can_sieve, settings.search_digits)
  if position.find_divisor(piece, depth, settings.seed, tell) is some(divisor) {
    return regrouped(split(piece, divisor, tell), tell)
  }

  if not can_sieve {
    if depth > 0 { tell(:search_ended(depth)) }
    tell(:too_long(settings.sieve_digits))
    return none
  }

  for_sieve = quadratic_sieve.Settings { table_width: settings.table_width, seed: settings.seed }
  split(piece, quadratic_sieve.find_divisor(piece, for_sieve, tell), tell)
}

// After a search, a part may end up unsplit, so it can't be left with a copy of the other's prime.
fn regrouped<E>(halves: List<Power>, tell: fn(Stage) fails E) -> List<Power> {
  parts = coprime(halves)
  if parts != halves { tell(:regrouped(parts)) }
  parts
}

fn split<E>(piece: Natural, divisor: Natural, tell: fn(Stage) fails E) -> List<Power> {
  cofactor = piece.quotient(divisor)
  tell(:split(divisor, cofactor))
  [Power { base: cofactor, exponent: 1 }, Power { base: divisor, exponent: 1 }]
}

fn add_factor(edit factors: List<Factor>, take factor: Factor) {
  proved require are_rising(factors)
  claim are_rising(factors)

  at = factors.partition_point(other => other.power.base.is_below(factor.power.base))
  if at < factors.size and not factor.power.base.is_below(factors[at].power.base) {
    factors[at].power.exponent += factor.power.exponent
  } else {
    factors.insert(at, factor)
  }
}
