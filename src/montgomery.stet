// Arithmetic modulo one long number, on several values side by side in vectors of floats.
//
// This is Montgomery's multiplication, so each product is also divided by a fixed power of 2. That
// changes no ratio between two products, and no gcd with the number.
import ./natural { Natural }
import ./small_primes

pub const lane_count = 8

const max_limb_bits = 24
const float_bits = 53

type Lanes = [F64; lane_count]

// A value in each lane, as limbs from the lowest. A limb is a whole number of either sign, and is
// at most half of the base.
pub type Values { limbs: List<Lanes> }

// The work is done modulo a multiple of the number whose lowest limb is -1, which makes it simple
// to clear a product's lowest limb. `successor` has the limbs of that multiple plus 1.
pub type LongModulus { pub readonly number: Natural, limb_bits: Size, successor: List<F64> }

pub fn LongModulus.new(number: Natural) -> LongModulus {
  require number.has_bit(0)

  // A column of a product adds up to less than 2 * size * base^2, which has to be exact in a float.
  var limb_bits: Size = max_limb_bits
  while (2 * limb_count(number, limb_bits)) << (2 * limb_bits) > 1 << float_bits { limb_bits -= 1 }

  scale = (0 -% small_primes.wrapping_inverse(number.limb(0))) % (u64(1) << limb_bits)
  successor = number.times_word(scale).plus(Natural(1))
  limbs = List.filled_by(limb_count(number, limb_bits), at => limb_of(successor, at, limb_bits))
  LongModulus { number, limb_bits, successor: limbs }
}

// The multiple is a limb longer than the number. With four more bits, a product of two sums is
// smaller than the multiple, so nothing is ever compared with it. Limbs are multiplied in pairs.
fn limb_count(number: Natural, limb_bits: Size) -> Size {
  (number.bit_width() + limb_bits + 4).ceil_div(limb_bits).round_up(2)
}

fn limb_of(number: Natural, at: Size, limb_bits: Size) -> F64 {
  F64(number.shifted_right(at * limb_bits).limb(0) % (u64(1) << limb_bits))
}

pub fn LongModulus.values(self, numbers: [Natural]) -> Values {
  require numbers.size == lane_count

  residues = numbers.map(number => number.modulo(@number))
  var limbs =
    List.filled_by(@successor.size, at => { by_lane(k => limb_of(residues[k], at, @limb_bits)) })

  @radix().carry_through(edit limbs, [0.0; lane_count])
  Values { limbs }
}

// Returns each lane's value, from 0 up to the number.
pub fn LongModulus.residues(self, values: Values) -> List<Natural> {
  List.filled_by(lane_count, k => {
    above = @positive_part(values.limbs.map(limb => limb[k]))
    below = @positive_part(values.limbs.map(limb => -limb[k]))
    above.plus(@number).minus(below).modulo(@number)
  })
}

fn LongModulus.positive_part(self, limbs: [F64]) -> Natural {
  var total = Natural(0)
  for limb in reverse limbs {
    whole = limb.to_int() else panic("a limb isn't a whole number")
    total = total.times_word(u64(1) << @limb_bits).plus(Natural(u64(max(whole, 0))))
  }

  total.modulo(@number)
}

// Sums and differences aren't carried. One can be multiplied, but can't be added to again.
pub simd fn Values.plus(self, other: Values) -> Values {
  require @limbs.size == other.limbs.size

  Values {
    limbs: List.filled_by(@limbs.size, at => by_lane(k => @limbs[at][k] + other.limbs[at][k])),
  }
}

pub simd fn Values.minus(self, other: Values) -> Values {
  require @limbs.size == other.limbs.size

  Values {
    limbs: List.filled_by(@limbs.size, at => by_lane(k => @limbs[at][k] - other.limbs[at][k])),
  }
}

// Each pass adds b times two of a's limbs, and the multiples of the modulus that clear the total's
// two lowest limbs, which it then drops.
pub simd fn LongModulus.times(self, a: Values, b: Values) -> Values {
  require a.limbs.size == @successor.size, b.limbs.size == @successor.size, @successor.size >= 2

  (size, radix) = (@successor.size, @radix())
  var total = List.filled(size, [0.0; lane_count]), carry = [0.0; lane_count]
  for i in 1..size by 2 {
    (a0, a1) = (a.limbs[i - 1], a.limbs[i])
    var last_b = b.limbs[1], last_n = @successor[1]
    (middle, m0) = radix.split(add_product(by_lane(k => total[0][k] + carry[k]), a0, b.limbs[0]))
    second = add_product(add_product(total[1], a1, b.limbs[0]), a0, last_b)
    (high, m1) = radix.split(by_lane(k => m0[k].mul_add(last_n, second[k] + middle[k])))
    carry = high
    for j in 2..size {
      (next_b, next_n) = (b.limbs[j], @successor[j])
      sum = add_product(add_product(total[j], a0, next_b), a1, last_b)
      total[j - 2] = by_lane(k => m1[k].mul_add(last_n, m0[k].mul_add(next_n, sum[k])))
      (last_b, last_n) = (next_b, next_n)
    }

    total[size - 2] = by_lane(k => m1[k].mul_add(last_n, a1[k] * last_b[k]))
    total[size - 1] = [0.0; lane_count]
  }

  radix.carry_through(edit total, carry)
  Values { limbs: total }
}

type Radix { base: F64, reciprocal: F64 }

inline fn LongModulus.radix(self) -> Radix {
  base = F64(1 << @limb_bits)
  Radix { base, reciprocal: 1.0 / base }
}

// Returns what a column carries, and the limb that's left.
inline fn Radix.split(self, column: Lanes) -> (Lanes, Lanes) {
  high = by_lane(k => (column[k] * @reciprocal).round_half_even())
  (high, by_lane(k => high[k].mul_add(-@base, column[k])))
}

inline fn Radix.carry_through(self, edit columns: [Lanes], first_carry: Lanes) {
  var carry = first_carry
  for edit column in columns { (carry, column) = @split(by_lane(k => column[k] + carry[k])) }
}

inline fn add_product(sum: Lanes, a: Lanes, b: Lanes) -> Lanes {
  by_lane(k => a[k].mul_add(b[k], sum[k]))
}

inline fn by_lane(value: fn(Int) -> F64) -> Lanes {
  var lanes = [0.0; lane_count]
  for k in 0..lane_count { lanes[k] = value(k) }
  lanes
}
