// The Baillie-PSW test: a strong Fermat test to base 2, and then a strong Lucas test. No composite
// is known to pass both, and a complete search has shown that none below 2^64 does.
import ./natural { Natural }
import ./powers
import ./small_primes

pub type Primality = prime | probable_prime | composite

// The number has to be at least 2.
pub fn classify(number: Natural) -> Primality {
  require Natural(1).is_below(number)
  claim (result is :prime) == (passes(number) and number.value() < 1 << 64)
  claim (result is :composite) == not passes(number)

  if not passes(number) { return :composite }
  if Natural(u64.max_value()).is_below(number) { :probable_prime } else { :prime }
}

pub fn passes(number: Natural) -> Bool {
  if number.is_below(Natural(3)) { return number == Natural(2) }
  number.has_bit(0) and passes_fermat(number) and passes_lucas(number)
}

// With number - 1 = odd * 2^twos, a prime makes 2^odd equal 1, or reach -1 as it's squared.
fn passes_fermat(number: Natural) -> Bool {
  minus_one = number.minus(Natural(1))
  twos = minus_one.trailing_zeros()
  var power = Natural(2).power_modulo(minus_one.shifted_right(twos), number)
  if power.is_one() { return true }
  for _ in 0..twos {
    if power == minus_one { return true }
    power = power.times_modulo(power, number)
  }

  false
}

// With number + 1 = odd * 2^twos, a prime makes U(odd) zero, or makes V zero as that index is
// doubled. U and V are the Lucas sequences for P = 1 and Q = (1 - D) / 4.
fn passes_lucas(number: Natural) -> Bool {
  discriminant = selfridge_discriminant(number) else return false
  d = signed_residue(discriminant, number)
  q = signed_residue((1 - discriminant) / 4, number)
  plus_one = number.plus(Natural(1))
  twos = plus_one.trailing_zeros()

  // These are the terms for the index that's made of the bits read so far.
  var u = Natural(1), v = Natural(1), q_power = copy q
  for bit in reverse 0..plus_one.bit_width() - 1 {
    if bit == twos - 1 and u.is_zero() { return true }
    if bit < twos and v.is_zero() { return true }
    u = u.times_modulo(v, number)
    v = v.times(v).plus(number.minus(q_power).times_word(2)).modulo(number)
    q_power = q_power.times_modulo(q_power, number)
    if plus_one.has_bit(bit) {
      (u, v) = (halved(u.plus(v), number), halved(d.times(u).plus(v), number))
      q_power = q_power.times_modulo(q, number)
    }
  }

  false
}

// Returns the first of 5, -7, 9, -11 and so on whose Jacobi symbol over the number is -1, or none
// if the search shows that the number is composite.
fn selfridge_discriminant(number: Natural) -> Int? {
  // A square has no such value.
  if powers.root(number, 2).to_power(2) == number { return none }

  var size = 5
  loop {
    // Each candidate is 1 modulo 4, so reciprocity turns its symbol over with no change of sign.
    symbol = small_primes.jacobi(small_primes.residue(number, size), size)
    if symbol == -1 {
      return if size % 4 == 1 { size } else { -size }
    }

    if symbol == 0 and Natural(u64(size)).is_below(number) { return none }
    size += 2
  }
}

fn signed_residue(value: Int, modulus: Natural) -> Natural {
  size = Natural(u64(value.abs())).modulo(modulus)
  if value < 0 { modulus.minus(size).modulo(modulus) } else { size }
}

// The modulus has to be odd.
fn halved(value: Natural, modulus: Natural) -> Natural {
  even = if value.has_bit(0) { value.plus(modulus) } else { value }
  even.shifted_right(1).modulo(modulus)
}
