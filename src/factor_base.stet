// The primes that the sieve looks for.
//
// The sieve works on the number times a small multiplier. Only the primes modulo which that product
// is a square can divide the values that it sieves.
import parallel
import ./natural { Natural }
import ./residues { Moduli, block_size, whole }
import ./small_primes { SmallModulus, jacobi, residue }

const multiplier_limit = 256

// These are all the squares of primes that could divide an odd multiplier. A square factor makes
// the values larger, and lets no new prime into the base but its own.
const odd_prime_squares: List<Int> =
  small_primes.below(multiplier_limit.isqrt() + 1)[1..].map(prime => prime * prime)

const scoring_primes: List<SmallModulus> = small_primes.below(1000)[1..].list()

// Each odd multiplier's Jacobi symbols over the scoring primes.
const multiplier_symbols: List<List<i8>> = List.filled_by(multiplier_limit / 2, at => {
  scoring_primes.map(prime => i8(jacobi(2 * at + 1, prime)))
})

// What each scoring prime takes out of a logarithm, if the scaled number's symbol is -1, 0 or 1.
const gains: List<[F64; 3]> = scoring_primes.map(prime => {
  [0.0, F64(prime).ln() / F64(prime), 2.0 * F64(prime).ln() / F64(prime - 1)]
})

// Where a prime is in the base.
pub type Place = u16

pub const max_size = 1 << 16

// `scaled` is the number times the multiplier, and is 1 modulo 8. The primes are odd and rising,
// and `square_roots` has a root of `scaled` for each. That's 0 if the prime divides the multiplier.
pub type FactorBase {
  pub readonly multiplier: Int,
  pub readonly scaled: Natural,
  pub readonly scaled_size: F64,
  pub readonly primes: List<u32>,
  pub readonly square_roots: List<u32>,
}

// A prime that was tried for the base turned out to divide the number.
pub data LuckyDivisor { prime: Int }

pub fn FactorBase.new(number: Natural, size: Size) -> FactorBase {
  require number.has_bit(0), 0 < size <= max_size

  multiplier = best_multiplier(number)
  scaled = number.times_word(u64(multiplier))
  var base = FactorBase {
    multiplier,
    scaled,
    scaled_size: scaled.to_float(),
    primes: [],
    square_roots: [],
  }

  // About half of all primes qualify, and the nth prime is near n ln n.
  var tried = 1, limit = 2 * size * (size.bit_width() * 3 / 4 + 3) + 256
  loop {
    candidates = small_primes.below(limit)[tried..].map(prime => u32(prime))
    blocks =
      candidates.first_items(candidates.size.round_down(block_size)).chunks(block_size).list()
    for at, roots in parallel.map(blocks, block => square_roots(scaled, block)) {
      for k, prime in blocks[at] {
        root = roots[k] else continue
        if root == 0 and residue(number, prime) == 0 { fail LuckyDivisor { prime } }
        base.primes.push(prime)
        base.square_roots.push(root)
        if base.primes.size == size { return base }
      }
    }

    (tried, limit) = (tried + blocks.size * block_size, 2 * limit)
  }
}

// Returns the number's square root modulo each prime of a block, if it has one.
//
// With prime - 1 = odd * 2^twos, the power (odd + 1) / 2 is a root of the number times its power
// `odd`. That excess is usually 1, or else shows that there's no root. Only the rest take longer.
simd fn square_roots(number: Natural, primes: [u32]) -> [u32?; block_size] {
  require primes.size == block_size

  var exponents = [u64(0); block_size], roots: [u32?; block_size] = [none; block_size]
  for k, prime in primes {
    exponents[k] = u64(prime) >> ((prime - 1).trailing_zeros() + 1)
  }

  moduli = Moduli(primes)
  values = moduli.positive(moduli.of_natural(number))
  half = moduli.power(values, exponents)
  guesses = moduli.positive(moduli.times(half, values))
  excesses = moduli.positive(moduli.times(half, guesses))
  for k, prime in primes {
    var excess = u64(whole(excesses[k]))
    if excess <= 1 {
      roots[k] = whole(guesses[k])
      continue
    }

    for _ in 1..(prime - 1).trailing_zeros() { excess = excess * excess % prime }
    if excess == 1 {
      roots[k] = small_primes.square_root(whole(values[k]), prime).map(root => u32(root))
    }
  }

  roots
}

pub fn FactorBase.largest_prime(self) -> Int { @primes[@primes.size - 1] }

// Only multipliers that make the product 1 modulo 8 are tried, so 8 divides every value.
fn best_multiplier(number: Natural) -> Int {
  symbols = scoring_primes.map(prime => jacobi(residue(number, prime), prime))
  candidates = List.filled_by(multiplier_limit / 8, at => 8 * at + residue(number, 8))
  square_free =
    candidates.filter(candidate => odd_prime_squares.all(square => candidate % square != 0))
  square_free.max_by(candidate => score(candidate, symbols)) else panic("there's no multiplier")
}

// Knuth and Schroeppel's measure: how much of a value's logarithm the small primes are expected to
// take out, less what the multiplier adds. `symbols` are the number's, over the scoring primes.
fn score(multiplier: Int, symbols: [Int]) -> F64 {
  own_symbols = multiplier_symbols[multiplier / 2]
  var total = -F64(multiplier).ln() / 2.0
  for at, symbol in symbols { total += gains[at][symbol * own_symbols[at] + 1] }
  total
}
