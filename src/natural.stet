// Whole numbers of any size, from zero up.
part digits, long_division, proofs/digits, proofs/long_division, proofs/natural

pub const limb_bits = 64

// The limbs are digits in base 2^64, from the lowest. The last is never zero, so each number has
// one form, and == compares values.
pub type Natural { pub readonly limbs: List<u64> }
  where limbs.size == 0 or limbs[limbs.size - 1] != 0

// The number that this stands for, for claims to use.
pub spec fn Natural.value(self) -> Int { limbs_value(@limbs) }

pub spec fn limbs_value(limbs: [u64]) -> Int {
  claim 0 <= result < place_value(limbs.size)

  last = limbs.last() else return 0
  limbs_value(limbs[..limbs.size - 1]) + last * place_value(limbs.size - 1)
}

pub spec fn place_value(at: Int) -> Int {
  claim result >= 1

  if at <= 0 { 1 } else { (1 << 64) * place_value(at - 1) }
}

pub fn Natural.new(word: u64) -> Natural {
  claim result.value() == word

  Natural.from_limbs([word])
}

pub fn Natural.from_limbs(take limbs: List<u64>) -> Natural {
  claim result.value() == limbs_value(old limbs)

  var trimmed = limbs
  while trimmed.size > 0 and trimmed[trimmed.size - 1] == 0 { trimmed.pop() }

  Natural { limbs: trimmed }
}

pub fn Natural.is_zero(self) -> Bool {
  claim result == (@value() == 0)

  @limbs.is_empty()
}

pub fn Natural.is_one(self) -> Bool {
  claim result == (@value() == 1)

  @limbs.size == 1 and @limbs[0] == 1
}

// The limbs above the last are zero.
pub fn Natural.limb(self, at: Size) -> u64 {
  if at < @limbs.size { @limbs[at] } else { 0 }
}

pub fn Natural.bit_width(self) -> Size {
  claim @value() < 1 << result

  top = @limbs.last() else return 0
  proof place_is_shift(@limbs.size - 1)
  proof shift_of_sum((@limbs.size - 1) * limb_bits, top.bit_width())
  (@limbs.size - 1) * limb_bits + top.bit_width()
}

pub fn Natural.has_bit(self, bit: Size) -> Bool {
  (@limb(bit / limb_bits) >> (bit % limb_bits)) & 1 == 1
}

// Returns how many times 2 divides the number, which can't be zero.
pub fn Natural.trailing_zeros(self) -> Size {
  at = @limbs.find_where(limb => limb != 0) else panic("zero has no lowest bit")
  at * limb_bits + @limbs[at].trailing_zeros()
}

fn Natural.to_int(self) -> Int? {
  claim if result is some(value) { value == @value() }

  if @limbs.size > 1 { none } else { Int.of(@limb(0)) }
}

// This is within a few of a float's last bits.
pub fn Natural.to_float(self) -> F64 {
  var total = 0.0
  for limb in reverse @limbs { total = total * 18_446_744_073_709_551_616.0 + F64(limb) }
  total
}

// This is as exact as a float can be. The number can't be zero.
pub fn Natural.log2(self) -> F64 {
  dropped = max(@bit_width() - limb_bits, 0)
  F64(@shifted_right(dropped).limb(0)).log2() + F64(dropped)
}

pub fn Natural.is_below(self, other: Natural) -> Bool {
  claim result == (@value() < other.value())

  proof shorter_is_smaller(self, other)
  proof shorter_is_smaller(other, self)
  if @limbs.size != other.limbs.size { return @limbs.size < other.limbs.size }
  for at in reverse 0..@limbs.size {
    invariant @value() - other.value() == limbs_value(@limbs[..at]) - limbs_value(other.limbs[..at])

    if @limbs[at] != other.limbs[at] { return @limbs[at] < other.limbs[at] }
  }

  false
}

pub fn Natural.plus(self, other: Natural) -> Natural {
  claim result.value() == @value() + other.value()

  var sum = List<u64>()
  sum.reserve_exact(max(@limbs.size, other.limbs.size) + 1)
  sum.extend(@limbs)
  sum.grow_to(other.limbs.size, 0)
  proof splitting(sum, @limbs.size)
  proof zeros_have_no_value(sum[@limbs.size..])
  carry = add_limbs(edit sum, other.limbs)
  sum.push(carry)
  Natural.from_limbs(sum)
}

pub fn Natural.minus(self, other: Natural) -> Natural {
  claim result.value() == @value() - other.value()

  var difference = copy @limbs
  if other.limbs.size > @limbs.size or subtract_multiple(edit difference, other.limbs, 1) != 0 {
    panic("a larger number was taken from a smaller one")
  }

  Natural.from_limbs(difference)
}

// Returns the larger number minus the smaller.
pub fn Natural.distance(self, other: Natural) -> Natural {
  claim result.value() == max(@value() - other.value(), other.value() - @value())

  if @is_below(other) { other.minus(self) } else { @minus(other) }
}

pub fn Natural.times(self, other: Natural) -> Natural {
  claim result.value() == @value() * other.value()

  var product = List.filled(@limbs.size + other.limbs.size, u64(0))
  proof zeros_have_no_value(product)
  for i, factor in @limbs {
    // The product so far is that of the limbs that are done, and its higher limbs are still unused.
    invariant limbs_value(product) == limbs_value(@limbs[..i]) * other.value()
    invariant every at in i + other.limbs.size..product.size { product[at] == 0 }

    add_multiple(edit product, i, other.limbs, factor)
  }

  Natural.from_limbs(product)
}

pub fn Natural.times_word(self, factor: u64) -> Natural {
  claim result.value() == @value() * factor

  Natural.from_limbs(scaled_limbs(@limbs, factor))
}

// The product has one more limb, which may be zero.
fn scaled_limbs(limbs: [u64], factor: u64) -> List<u64> {
  claim result.size == limbs.size + 1 and limbs_value(result) == limbs_value(limbs) * factor

  var product = List<u64>(), carry: u64 = 0
  product.reserve_exact(limbs.size + 1)
  for at, limb in limbs {
    invariant product.size == at
    invariant limbs_value(product) + carry * place_value(at) == limbs_value(limbs[..at]) * factor

    (high, low) = multiply_add(limb, factor, carry, 0)
    product.push(low)
    carry = high
  }

  product.push(carry)
  product
}

pub fn Natural.to_power(self, exponent: Size) -> Natural {
  claim result.value() == @value().power(exponent)

  if exponent == 0 { return Natural(1) }
  half = @to_power(exponent / 2)
  proof power_of_sum(@value(), exponent / 2, exponent / 2)
  square = half.times(half)
  if exponent % 2 == 1 { square.times(self) } else { square }
}

pub fn Natural.shifted_left(self, bits: Size) -> Natural {
  scaled = @times_word(u64(1) << (bits % limb_bits))
  Natural.from_limbs(List.filled(bits / limb_bits, u64(0)) + scaled.limbs)
}

pub fn Natural.shifted_right(self, bits: Size) -> Natural {
  skipped = bits / limb_bits
  shift = bits % limb_bits
  Natural.from_limbs(List.filled_by(max(@limbs.size - skipped, 0), at => {
    above = if shift == 0 { 0 } else { @limb(at + skipped + 1) <<% (limb_bits - shift) }
    above | (@limbs[at + skipped] >> shift)
  }))
}

// Returns the quotient and the remainder.
pub fn Natural.divide(self, divisor: Natural) -> (Natural, Natural) {
  require divisor.limbs.size > 0
  claim result.0.value() * divisor.value() + result.1.value() == @value()
  claim result.1.value() < divisor.value()

  if @is_below(divisor) { return (Natural(0), copy self) }
  var limbs = @long_division(divisor)
  quotient = limbs.split_off(divisor.limbs.size)
  (Natural.from_limbs(quotient), Natural.from_limbs(limbs))
}

pub fn Natural.quotient(self, divisor: Natural) -> Natural { @divide(divisor).0 }

pub fn Natural.modulo(self, divisor: Natural) -> Natural {
  require divisor.limbs.size > 0
  claim divisor.value() > 0 and result.value() == @value() % divisor.value()

  if @is_below(divisor) { return copy self }
  size = divisor.limbs.size
  var limbs = @long_division(divisor)
  limbs.truncate(size)
  Natural.from_limbs(limbs)
}

pub fn Natural.times_modulo(self, other: Natural, modulus: Natural) -> Natural {
  claim modulus.value() > 0 and result.value() == @value() * other.value() % modulus.value()

  @times(other).modulo(modulus)
}

pub fn Natural.power_modulo(self, exponent: Natural, modulus: Natural) -> Natural {
  var power = Natural(1).modulo(modulus)
  for bit in reverse 0..exponent.bit_width() {
    power = power.times_modulo(power, modulus)
    if exponent.has_bit(bit) { power = power.times_modulo(self, modulus) }
  }

  power
}

pub spec fn divides(divisor: Int, number: Int) -> Bool { divisor > 0 and number % divisor == 0 }

pub fn Natural.gcd(self, other: Natural) -> Natural {
  // Its divisors are just those that the two numbers have in common.
  claim every d: Natural {
    divides(d.value(), result.value())
      == (divides(d.value(), @value()) and divides(d.value(), other.value()))
  }

  claim if @value() > 0 { divides(result.value(), @value()) }

  var a = copy self, b = copy other
  while not b.is_zero() {
    invariant @value() == 0 or a.value() > 0
    invariant every d: Natural {
      (divides(d.value(), a.value()) and divides(d.value(), b.value()))
        == (divides(d.value(), @value()) and divides(d.value(), other.value()))
    }

    // The last steps need no allocation, and for short numbers they're all the steps.
    if a.to_int() is some(x) and b.to_int() is some(y) {
      common = x.gcd(y)
      prove every d: Natural {
        divides(d.value(), common) == (divides(d.value(), x) and divides(d.value(), y))
      }

      return Natural(u64(common))
    }

    (a, b) = (b, a.modulo(b))
  }

  a
}

// Returns the quotient and the remainder.
pub fn Natural.divide_by_word(self, divisor: u64) -> (Natural, u64) {
  require divisor > 0
  claim result.0.value() * divisor + result.1 == @value() and result.1 < divisor

  var quotient = copy @limbs, remainder: u64 = 0
  for at in reverse 0..quotient.size {
    invariant limbs_value(quotient[at..]) * divisor + remainder == limbs_value(@limbs[at..])

    (quotient[at], remainder) = remainder.div_wide(quotient[at], divisor)
    proof one_limb_lower(quotient, at)
    proof one_limb_lower(@limbs, at)
  }

  (Natural.from_limbs(quotient), remainder)
}

pub fn Natural.modulo_word(self, divisor: u64) -> u64 {
  require divisor > 0
  claim result == @value() % divisor

  var remainder: u64 = 0
  spec var quotient = 0
  for at, limb in reverse @limbs {
    // This is a division whose quotient only the proof keeps.
    invariant quotient * divisor + remainder == limbs_value(@limbs[at..]) and remainder < divisor

    proof one_limb_lower(@limbs, at)
    step = remainder.div_wide(limb, divisor)
    spec quotient = quotient * (1 << 64) + step.0
    remainder = step.1
  }

  remainder
}

// Divides by `divisor` as many times as it goes exactly, and returns how many that was.
pub fn Natural.divide_out(edit self, divisor: Natural) -> Size {
  require Natural(1).is_below(divisor), not @is_zero()
  claim @value() * divisor.value().power(result) == (old self).value()
  claim not divides(divisor.value(), @value())

  var count: Size = 0
  loop {
    invariant @value() * divisor.value().power(count) == (old self).value()

    (quotient, remainder) = @divide(divisor)
    if not remainder.is_zero() { return count }
    self = quotient
    count += 1

    // A divisor that's repeated goes in pairs, and those in pairs, so a high power takes few steps.
    if count == 2 {
      pairs = @divide_out(divisor.times(divisor))
      proof power_of_product(divisor.value(), divisor.value(), pairs)
      proof power_of_sum(divisor.value(), pairs, pairs)
      proof power_of_sum(divisor.value(), 2, 2 * pairs)
      count += 2 * pairs
    }
  }
}

// Returns the high and low words of a * b + c + d, which always fits in two.
inline fn multiply_add(a: u64, b: u64, c: u64, d: u64) -> (u64, u64) {
  claim result.0 * (1 << 64) + result.1 == a * b + c + d

  with_c = (a *% b) +% c
  low = with_c +% d
  (a.mul_high(b) + u64(with_c < c) + u64(low < d), low)
}

// Returns what a - (b * c + d) has to borrow from the next word, and the word that's left.
inline fn multiply_subtract(a: u64, b: u64, c: u64, d: u64) -> (u64, u64) {
  claim result.1 - result.0 * (1 << 64) == a - (b * c + d)

  (high, low) = multiply_add(b, c, d, 0)
  (high + u64(a < low), a -% low)
}

// Adds `limbs` to `target`, and returns the carry out of its last limb.
fn add_limbs(edit target: [u64], limbs: [u64]) -> u64 {
  require limbs.size <= target.size
  claim limbs_value(target) + result * place_value(target.size)
    == limbs_value(old target) + limbs_value(limbs)

  var carry: u64 = 0
  for at in 0..target.size {
    invariant limbs_value(target) + carry * place_value(at)
      == limbs_value(old target) + limbs_value(limbs[..min(at, limbs.size)])

    limb = if at < limbs.size { limbs[at] } else { 0 }
    (high, low) = multiply_add(limb, 1, target[at], carry)
    proof changing_a_limb(target, at, low)
    (carry, target[at]) = (high, low)
  }

  carry
}

// Adds factor * limbs to `target`, from its limb at `start`. The carry goes in a limb that's
// unused.
fn add_multiple(edit target: [u64], start: Size, limbs: [u64], factor: u64) {
  require start + limbs.size < target.size
  proved require target[start + limbs.size] == 0
  claim limbs_value(target)
    == limbs_value(old target) + factor * place_value(start) * limbs_value(limbs)
  claim every at in start + limbs.size + 1..target.size { target[at] == (old target)[at] }

  var carry: u64 = 0
  for j, limb in limbs {
    invariant limbs_value(target) + carry * place_value(start + j)
      == limbs_value(old target) + factor * place_value(start) * limbs_value(limbs[..j])

    (high, low) = multiply_add(factor, limb, target[start + j], carry)
    proof changing_a_limb(target, start + j, low)
    proof places_add(start, j)
    target[start + j] = low
    carry = high
  }

  target[start + limbs.size] = carry
}

// Takes factor * limbs from `target`, and returns what had to be borrowed from above its last limb.
fn subtract_multiple(edit target: [u64], limbs: [u64], factor: u64) -> u64 {
  require limbs.size <= target.size
  claim limbs_value(target) - result * place_value(target.size)
    == limbs_value(old target) - factor * limbs_value(limbs)

  var borrow: u64 = 0
  for at in 0..target.size {
    invariant limbs_value(target) - borrow * place_value(at)
      == limbs_value(old target) - factor * limbs_value(limbs[..min(at, limbs.size)])

    limb = if at < limbs.size { limbs[at] } else { 0 }
    (high, low) = multiply_subtract(target[at], limb, factor, borrow)
    proof changing_a_limb(target, at, low)
    (borrow, target[at]) = (high, low)
  }

  borrow
}
