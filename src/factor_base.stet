// The primes that the sieve looks for.
//
// The sieve works on the number times a small multiplier. Only the primes modulo which that product
// is a square can divide the values that it sieves.
import ./natural { Natural }
import ./small_primes { Modulus, jacobi, residue }

const multiplier_limit = 256
const scoring_primes: List<Modulus> = small_primes.below(1000)

// Where a prime is in the base.
pub type Place = u16

pub const max_size = 1 << 16

// `scaled` is the number times the multiplier, and is 1 modulo 8. The primes are odd and rising,
// and `square_roots` has a root of `scaled` for each. That's 0 if the prime divides the multiplier.
pub type FactorBase {
  pub readonly multiplier: Int,
  pub readonly scaled: Natural,
  pub readonly scaled_size: F64,
  pub readonly primes: List<u32>,
  pub readonly square_roots: List<u32>,
}

// A prime that was tried for the base turned out to divide the number.
pub data LuckyDivisor { prime: Int }

pub fn FactorBase.new(number: Natural, size: Size) -> FactorBase {
  require number.has_bit(0), 0 < size <= max_size

  multiplier = best_multiplier(number)
  scaled = number.times_word(u64(multiplier))
  var base = FactorBase {
    multiplier,
    scaled,
    scaled_size: scaled.to_float(),
    primes: [],
    square_roots: [],
  }

  var done = 2, limit = 16 * size
  loop {
    for prime in small_primes.below(limit).filter(prime => prime > done) {
      remainder = residue(number, prime)
      if remainder == 0 { fail LuckyDivisor { prime } }
      root = small_primes.square_root(remainder * multiplier % prime, prime) else continue
      base.primes.push(u32(prime))
      base.square_roots.push(u32(root))
      if base.primes.size == size { return base }
    }

    (done, limit) = (limit - 1, 2 * limit)
  }
}

pub fn FactorBase.largest_prime(self) -> Int { @primes[@primes.size - 1] }

// Only multipliers that make the product 1 modulo 8 are tried, so 8 divides every value.
fn best_multiplier(number: Natural) -> Int {
  remainders = scoring_primes.map(prime => residue(number, prime))
  candidates = List.filled_by(multiplier_limit / 8, at => 8 * at + residue(number, 8))
  square_free = candidates.filter(candidate => scoring_primes.all(p => candidate % (p * p) != 0))
  square_free.max_by(candidate => score(candidate, remainders)) else panic("there's no multiplier")
}

// Knuth and Schroeppel's measure: how much of a value's logarithm the small primes are expected to
// take out, less what the multiplier adds.
fn score(multiplier: Int, remainders: [Int]) -> F64 {
  var total = -F64(multiplier).ln() / 2.0
  for at in 1..scoring_primes.size {
    prime = scoring_primes[at]
    match jacobi(remainders[at] * multiplier, prime) {
      1 => total += 2.0 * F64(prime).ln() / F64(prime - 1)
      0 => total += F64(prime).ln() / F64(prime)
      else => {}
    }
  }

  total
}
