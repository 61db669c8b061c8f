// Arithmetic modulo a block of primes at once, with one prime in each lane of a vector.
//
// A residue is a whole number in a float, since vectors multiply those fastest. It may be negative,
// but is smaller than its prime, so the product of two is exact.
import ./natural { Natural }

pub const block_size = 32

// The square of a smaller prime fits in a float's 53 bits, with room for a sum.
pub const prime_limit = 1 << 26

pub type Lane = Int where 0 <= it < block_size
pub type Residues = [F64; block_size]

pub type Moduli { pub readonly primes: Residues, pub readonly reciprocals: Residues }

// The primes have to be odd and rising.
pub inline fn Moduli.new(primes: [u32]) -> Moduli {
  require primes.size == block_size, primes[block_size - 1] < prime_limit

  Moduli { primes: of(primes), reciprocals: by_lane(k => 1.0 / F64(primes[k])) }
}

pub inline fn of(values: [u32]) -> Residues {
  require values.size == block_size

  by_lane(k => F64(values[k]))
}

pub inline fn by_lane(value: fn(Lane) -> F64) -> Residues {
  var lanes = [0.0; block_size]
  for k in 0..block_size { lanes[k] = value(k) }
  lanes
}

// The values can be any whole numbers that are smaller than 2^52.
pub inline fn Moduli.reduced(self, values: Residues) -> Residues {
  by_lane(k => (values[k] * @reciprocals[k]).round_half_even().mul_add(-@primes[k], values[k]))
}

pub inline fn Moduli.times(self, a: Residues, b: Residues) -> Residues {
  @reduced(by_lane(k => a[k] * b[k]))
}

pub inline fn Moduli.scaled(self, a: Residues, factor: F64) -> Residues {
  @reduced(by_lane(k => a[k] * factor))
}

// Returns the same residues, from 0 up.
pub inline fn Moduli.positive(self, a: Residues) -> Residues {
  by_lane(k => if a[k] < 0.0 { a[k] + @primes[k] } else { a[k] })
}

// No exponent can be longer than its prime.
pub inline fn Moduli.power(self, a: Residues, exponents: [u64; block_size]) -> Residues {
  var product = [1.0; block_size], square = a
  for place in 0..whole(@primes[block_size - 1]).bit_width() {
    bit = u64(1) << place
    more = @times(product, square)
    product = by_lane(k => if exponents[k] & bit != 0 { more[k] } else { product[k] })
    square = @times(square, square)
  }

  product
}

// By Fermat's theorem, the power of the prime minus 2 is the inverse. 0 stays 0.
pub inline fn Moduli.inverse(self, a: Residues) -> Residues {
  var exponents = [u64(0); block_size]
  for k in 0..block_size { exponents[k] = u64(whole(@primes[k])) -% 2 }
  @power(a, exponents)
}

// Reduces a long number, a few bits at a time.
pub inline fn Moduli.of_natural(self, number: Natural) -> Residues {
  var total = [0.0; block_size]
  for limb in reverse number.limbs {
    for part in reverse 0..4 {
      digit = F64(u16.wrap(limb >> (16 * part)))
      total = @reduced(by_lane(k => total[k] * 65_536.0 + digit))
    }
  }

  total
}

// This is for a residue from 0 up. It's in range already, and the clamp is what converts by vector.
pub inline fn whole(residue: F64) -> u32 { u32(residue.to_int_clamped(0, prime_limit)) }
