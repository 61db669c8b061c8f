import ./numbers { Limb, from_limbs }

test "a root is the largest number whose power isn't too large" (x: List<Limb>, step: u8) {
  number = from_limbs(x)
  degree = Int(step) + 2
  found = root(number, degree)
  expect not number.is_below(found.to_power(degree))
  expect number.is_below(found.plus(Natural(1)).to_power(degree))
}

test "a power is found, and its neighbors aren't powers" (x: Limb, y: Limb) {
  base = from_limbs([x, y]).plus(Natural(65_536))
  number = base.to_power(each(2, 3, 7, 10))
  found = perfect_power(number, 16) else panic("it wasn't found")
  expect found.exponent > 1 and found.base.to_power(found.exponent) == number
  expect perfect_power(number.plus(Natural(1)), 16) is none
  expect perfect_power(number.minus(Natural(1)), 16) is none
}

test "the smallest base is found at the largest exponent" {
  base = Natural(each(u64(65_536 + 1), 65_536 + 3))
  expect perfect_power(base.to_power(53), 16) == Power { base, exponent: 53 }
}

test "the perfect powers below 130" {
  found = List.filled_by(130, n => u64(n)).filter(n => perfect_power(Natural(n), 1) is not none)
  expect found == [4, 8, 9, 16, 25, 27, 32, 36, 49, 64, 81, 100, 121, 125, 128]
}

fn power_of(base: u64, exponent: Size) -> Power { Power { base: Natural(base), exponent } }

fn product(powers: [Power]) -> Natural {
  var total = Natural(1)
  for power in powers { total = total.times(power.base.to_power(power.exponent)) }
  total
}

expect coprime([power_of(35, 1), power_of(6, 2)]) == [power_of(35, 1), power_of(6, 2)]
expect coprime([power_of(3 * 1024, 1), power_of(2, 1)]) == [power_of(2, 11), power_of(3, 1)]

test "coprime powers have the same product, and no common divisor" (drawn: List<(u16, u8)>) {
  given = drawn.first_items(5).map(((base, times)) => power_of(u64(base) + 1, Int(times % 3) + 1))
  found = coprime(given)
  expect product(found) == product(given)
  for at, power in found {
    expect not power.base.is_one()
    expect found[..at].all(other => other.base.gcd(power.base).is_one())
  }
}
