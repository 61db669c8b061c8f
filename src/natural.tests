import big
import ./numbers { Limb, from_limbs, number, reference }

test "sums, differences and products agree with the reference" (x: List<Limb>, y: List<Limb>) {
  a = from_limbs(x)
  b = from_limbs(y)
  expect a.is_below(b) == (reference(a).compare(reference(b)) < 0)
  expect reference(a.plus(b)) == reference(a).add(reference(b))
  expect reference(a.times(b)) == reference(a).mul(reference(b))
  expect a.plus(b).minus(b) == a and a.distance(a.plus(b)) == b
}

test "powers agree with the reference" (x: Limb, y: Limb, exponent: u8) {
  base = from_limbs([x, y])
  expect reference(base.to_power(exponent)) == reference(base).pow(exponent)
}

test "division by a word can be undone" (x: List<Limb>, y: Limb) {
  a = from_limbs(x)
  divisor = max(from_limbs([y]).limb(0), 1)
  (quotient, remainder) = a.divide_by_word(divisor)
  expect remainder < divisor and remainder == a.modulo_word(divisor)
  expect quotient.times_word(divisor).plus(Natural(remainder)) == a
}

test "decimals agree with the reference, and read back" (x: List<Limb>) {
  a = from_limbs(x)
  expect "{a}" == reference(a).decimal() and Natural.parse("{a}") == a
}

test "zeros inside a number are kept, and those in front of it aren't" {
  digits = "1" + "0".repeat(each(0, 17, 18, 19, 20, 36, 38, 60))
  expect "{number("000" + digits)}" == digits
}

test "only digits are a number" {
  text = each("", "-5", "+5", "1 2", "1,000", "1e9", "0x1f", "1_000", "٣", "1234567890123456789+1")
  expect Natural.parse(text) is none
}

test "bits and shifts agree with the reference" (x: List<Limb>, bits: u8) {
  a = from_limbs(x)
  expect reference(a.shifted_left(bits)) == reference(a).shl(bits)
  expect reference(a.shifted_right(bits)) == reference(a).shr(bits)
  expect a.bit_width() == reference(a).bit_length()
  expect a.has_bit(bits) == reference(a).has_bit(bits)
  if not a.is_zero() { expect a.trailing_zeros() == reference(a).trailing_zeros() }
}

expect (Natural(10).to_power(100).to_float() / 1e100).is_near(1.0, 1e-15)
expect Natural(3).to_power(500).log2().is_near(792.481_250_360_578, 1e-9)

fn expect_division(a: Natural, b: Natural) {
  expected = reference(a).div_rem(reference(b)) else return
  (quotient, remainder) = a.divide(b)
  expect reference(quotient) == expected.quotient and reference(remainder) == expected.remainder
  expect a.modulo(b) == remainder
}

test "long division agrees with the reference" (x: List<Limb>, y: List<Limb>) {
  expect_division(from_limbs(x), from_limbs(y))
  expect_division(from_limbs(y + x), from_limbs(y))
}

// These include guesses that are 1 and 2 too large, and guesses that don't fit in a limb.
test "long division is right on every mix of edge limbs" {
  edges = [Limb.zero, :one, :half, :full]
  for mix in 0..4096 {
    limbs = List.filled_by(6, at => edges[(mix >> (2 * at)) & 3])
    expect_division(from_limbs(limbs[..4]), from_limbs(limbs[4..]))
  }
}

test "a divisor is divided out as often as it goes, at every count" {
  divisor = each(Natural(2), Natural(65_521), from_limbs([Limb.full, :one]))
  cofactor = each(Natural(1), divisor.times(divisor).plus(Natural(1)))
  for count in 0..=130 {
    var rest = divisor.to_power(count).times(cofactor)
    expect rest.divide_out(divisor) == count and rest == cofactor
  }
}

test "the greatest common divisor agrees with the reference" (x: List<Limb>, y: Limb, z: Limb) {
  common = from_limbs([y, z])
  a = from_limbs(x).times(common)
  b = from_limbs([z, y, z]).times(common)
  expect reference(a.gcd(b)) == reference(a).gcd(reference(b))
}

test "so does that of two words" (x: Limb, y: Limb) {
  (a, b) = (from_limbs([x]), from_limbs([y]))
  expect reference(a.gcd(b)) == reference(a).gcd(reference(b))
}

test "modular powers agree with the reference" (x: List<Limb>, y: Limb, z: Limb) {
  base = from_limbs(x)
  exponent = from_limbs([z, y])
  modulus = from_limbs([y, z]).plus(Natural(1))
  expected = big.pow_mod(reference(base), reference(exponent), reference(modulus))
  expect reference(base.power_modulo(exponent, modulus)) == expected
}
