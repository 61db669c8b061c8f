import /test/made_numbers { power_of, product }
import ./numbers { Limb, from_limbs }

test "a root is the largest number whose power isn't too large" (x: List<Limb>, step: u8) {
  number = from_limbs(x)
  degree = Int(step) + 2
  found = root(number, degree)
  expect not number.is_below(found.to_power(degree))
  expect number.is_below(found.plus(Natural(1)).to_power(degree))
}

test "a power is found, and its neighbors aren't powers" (x: Limb, y: Limb) {
  base = from_limbs([x, y]).plus(Natural(65_536))
  number = base.to_power(each(2, 3, 7, 10))
  found = perfect_power(number, 16) else panic("it wasn't found")
  expect found.exponent > 1 and found.base.to_power(found.exponent) == number
  expect perfect_power(number.plus(Natural(1)), 16) is none
  expect perfect_power(number.minus(Natural(1)), 16) is none
}

test "the smallest base is found at the largest exponent" {
  base = Natural(each(u64(65_536 + 1), 65_536 + 3))
  expect perfect_power(base.to_power(53), 16) == Power { base, exponent: 53 }
}

// It's 1 modulo each of the primes that a square's or a cube's remainders are taken by.
test "a number that passes every remainder isn't called a power for that" {
  var primorial = Natural(1)
  for prime in small_primes.below(200) { primorial = primorial.times_word(u64(prime)) }
  number = primorial.plus(Natural(1))
  expect could_have_exponent(number, 2) and could_have_exponent(number, 3)
  expect perfect_power(number, 1) is none
  expect perfect_power(number.to_power(5), 1) == Power { base: number, exponent: 5 }
}

test "remainders rule out the wrong exponents" {
  number = Natural(1_000_000_007).to_power(101)
  expect small_primes.below(200).filter(exponent => could_have_exponent(number, exponent)) == [101]
}

test "the perfect powers below 130" {
  found = List.filled_by(130, n => u64(n)).filter(n => perfect_power(Natural(n), 1) is not none)
  expect found == [4, 8, 9, 16, 25, 27, 32, 36, 49, 64, 81, 100, 121, 125, 128]
}

expect coprime([power_of(35, 1), power_of(6, 2)]) == [power_of(35, 1), power_of(6, 2)]
expect coprime([power_of(3 * 1024, 1), power_of(2, 1)]) == [power_of(2, 11), power_of(3, 1)]

test "coprime powers have the same product, and no common divisor" (drawn: List<(u16, u8)>) {
  given = drawn.first_items(5).map(((base, times)) => power_of(Int(base) + 1, Int(times % 3) + 1))
  found = coprime(given)
  expect product(found) == product(given)
  for at, power in found {
    expect not power.base.is_one()
    expect found[..at].all(other => other.base.gcd(power.base).is_one())
  }
}

// Compares each base with every one that's done, from the first.
fn plain_coprime(powers: [Power]) -> List<Power> {
  var done = List<Power>(), waiting = powers.reversed()
  while waiting.pop() is some(next) {
    if next.base.is_one() { continue }
    at = done.find_where(other => not other.base.gcd(next.base).is_one()) else {
      done.push(next)
      continue
    }

    other = done.remove(at)
    common = other.base.gcd(next.base)
    waiting.push(Power { base: other.base.quotient(common), exponent: other.exponent })
    waiting.push(Power { base: next.base.quotient(common), exponent: next.exponent })
    waiting.push(Power { base: common, exponent: other.exponent + next.exponent })
  }

  done
}

// The order shows in a "Regrouped" line, and in the pieces after it.
test "skipping comparisons changes neither the powers nor their order" (
  drawn: List<(u16, [u8; 4], u8)>,
) {
  given = drawn.first_items(8).map(((extra, exponents, times)) => Power {
    base: product_of_primes(exponents).times_word(u64(extra) + 1),
    exponent: Int(times % 3),
  })

  expect coprime(given) == plain_coprime(given)
}

expect highest_dividing(Natural(343_001_029), Natural(7)) == power_of(7, 3)
expect highest_dividing(Natural(32), Natural(4)) == power_of(4, 2)
expect highest_dividing(Natural(15), Natural(15)) == power_of(15, 1)
expect highest_dividing(Natural(15), Natural(16)) == power_of(16, 0)

test "the highest power of a long base is found" (x: List<Limb>, times: u8) {
  base = from_limbs(x.first_items(3)).plus(Natural(2))
  exponent = Int(times % 20)
  number = base.to_power(exponent).times(base.plus(Natural(1)))
  expect highest_dividing(number, base) == Power { base, exponent }
}

// The powers are in rising order.
fn split_words(number: u64, divisors: [u64]) -> List<Power> {
  split_along(Natural(number), divisors.map(word => Natural(word)))
    .sorted_by(part => part.base.limb(0))
}

expect split_words(1, []) == []
expect split_words(30, []) == [power_of(30, 1)]
expect split_words(30, [30, 1]) == [power_of(30, 1)]
expect split_words(6 * 6 * 35, [6]) == [power_of(6, 2), power_of(35, 1)]
expect split_words(30, [6, 10]) == [power_of(2, 1), power_of(3, 1), power_of(5, 1)]
expect split_words(36, [6, 12]) == [power_of(2, 2), power_of(3, 2)]

// The generated bytes pick exponents of 2, 3, 5 and 7, which are at most 3.
fn product_of_primes(exponents: [u8; 4]) -> Natural {
  primes = [2, 3, 5, 7]
  product(List.filled_by(4, at => power_of(primes[at], Int(exponents[at] % 4))))
}

test "each divisor is made of the bases that a number is split into" (
  whole: [u8; 4],
  drawn: List<[u8; 4]>,
) {
  number = product_of_primes(whole)
  divisors = drawn.first_items(4).map(exponents => product_of_primes(exponents).gcd(number))
  found = split_along(number, divisors)
  expect product(found) == number and found.all(part => part.exponent > 0)
  for divisor in divisors {
    expect product(found.map(part => highest_dividing(divisor, part.base))) == divisor
  }
}
