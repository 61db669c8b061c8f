import ./numbers { Limb, from_limbs }

test "a root is the largest number whose power isn't too large" (x: List<Limb>, step: u8) {
  number = from_limbs(x)
  degree = Int(step) + 2
  found = root(number, degree)
  expect not number.is_below(found.to_power(degree))
  expect number.is_below(found.plus(Natural(1)).to_power(degree))
}

test "a power is found, and its neighbors aren't powers" (x: Limb, y: Limb) {
  base = from_limbs([x, y]).plus(Natural(65_536))
  number = base.to_power(each(2, 3, 7, 10))
  found = perfect_power(number, 16) else panic("it wasn't found")
  expect found.exponent > 1 and found.base.to_power(found.exponent) == number
  expect perfect_power(number.plus(Natural(1)), 16) is none
  expect perfect_power(number.minus(Natural(1)), 16) is none
}

test "the smallest base is found at the largest exponent" {
  base = Natural(each(u64(65_536 + 1), 65_536 + 3))
  expect perfect_power(base.to_power(53), 16) == Power { base, exponent: 53 }
}

test "the perfect powers below 130" {
  found = List.filled_by(130, n => u64(n)).filter(n => perfect_power(Natural(n), 1) is not none)
  expect found == [4, 8, 9, 16, 25, 27, 32, 36, 49, 64, 81, 100, 121, 125, 128]
}
