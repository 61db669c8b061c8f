import /test/made_numbers { power_of }
import ./numbers { Limb, from_limbs }

test "a root is the largest number whose power isn't too large" (x: List<Limb>, step: u8) {
  number = from_limbs(x)
  degree = Int(step) + 2
  found = root(number, degree)
  expect not number.is_below(found.to_power(degree))
  expect number.is_below(found.plus(Natural(1)).to_power(degree))
}

test "a power is found, and its neighbors aren't powers" (x: Limb, y: Limb) {
  base = from_limbs([x, y]).plus(Natural(65_536))
  number = base.to_power(each(2, 3, 7, 10))
  found = perfect_power(number, 16) else panic("it wasn't found")
  expect found.exponent > 1 and found.base.to_power(found.exponent) == number
  expect perfect_power(number.plus(Natural(1)), 16) is none
  expect perfect_power(number.minus(Natural(1)), 16) is none
}

test "the smallest base is found at the largest exponent" {
  base = Natural(each(u64(65_536 + 1), 65_536 + 3))
  expect perfect_power(base.to_power(53), 16) == Power { base, exponent: 53 }
}

// It's 1 modulo each of the primes that a square's or a cube's remainders are taken by.
test "a number that passes every remainder isn't called a power for that" {
  var primorial = Natural(1)
  for prime in small_primes.below(200) { primorial = primorial.times_word(u64(prime)) }
  number = primorial.plus(Natural(1))
  expect could_have_exponent(number, 2) and could_have_exponent(number, 3)
  expect perfect_power(number, 1) is none
  expect perfect_power(number.to_power(5), 1) == Power { base: number, exponent: 5 }
}

test "remainders rule out the wrong exponents" {
  number = Natural(1_000_000_007).to_power(101)
  expect small_primes.below(200).filter(exponent => could_have_exponent(number, exponent)) == [101]
}

test "the perfect powers below 130" {
  found = List.filled_by(130, n => u64(n)).filter(n => perfect_power(Natural(n), 1) is not none)
  expect found == [4, 8, 9, 16, 25, 27, 32, 36, 49, 64, 81, 100, 121, 125, 128]
}

expect highest_dividing(Natural(343_001_029), Natural(7)) == power_of(7, 3)
expect highest_dividing(Natural(32), Natural(4)) == power_of(4, 2)
expect highest_dividing(Natural(15), Natural(15)) == power_of(15, 1)
expect highest_dividing(Natural(15), Natural(16)) == power_of(16, 0)

test "the highest power of a long base is found" (x: List<Limb>, times: u8) {
  base = from_limbs(x.first_items(3)).plus(Natural(2))
  exponent = Int(times % 20)
  number = base.to_power(exponent).times(base.plus(Natural(1)))
  expect highest_dividing(number, base) == Power { base, exponent }
}
