import ./numbers { Limb, from_limbs, number, reference }

test "sums, differences and products agree with the reference" (x: List<Limb>, y: List<Limb>) {
  a = from_limbs(x)
  b = from_limbs(y)
  expect a.is_below(b) == (reference(a).compare(reference(b)) < 0)
  expect reference(a.plus(b)) == reference(a).add(reference(b))
  expect reference(a.times(b)) == reference(a).mul(reference(b))
  expect a.plus(b).minus(b) == a and a.distance(a.plus(b)) == b
}

test "powers agree with the reference" (x: Limb, y: Limb, exponent: u8) {
  base = from_limbs([x, y])
  expect reference(base.to_power(exponent)) == reference(base).pow(exponent)
}

test "division by a word can be undone" (x: List<Limb>, y: Limb) {
  a = from_limbs(x)
  divisor = max(from_limbs([y]).limb(0), 1)
  (quotient, remainder) = a.divide_by_word(divisor)
  expect remainder < divisor and remainder == a.modulo_word(divisor)
  expect quotient.times_word(divisor).plus(Natural(remainder)) == a
}

test "decimals agree with the reference, and read back" (x: List<Limb>) {
  a = from_limbs(x)
  expect "{a}" == reference(a).decimal() and Natural.parse("{a}") == a
}

test "zeros inside a number are kept, and those in front of it aren't" {
  digits = "1" + "0".repeat(each(0, 18, 19, 20, 38, 60))
  expect "{number("000" + digits)}" == digits
}

test "only digits are a number" {
  text = each("", "-5", "+5", "1 2", "1,000", "1e9", "0x1f", "1_000", "٣", "1234567890123456789+1")
  expect Natural.parse(text) is none
}
