import /test/made_numbers { power_of, product }

expect coprime([power_of(35, 1), power_of(6, 2)]) == [power_of(35, 1), power_of(6, 2)]
expect coprime([power_of(3 * 1024, 1), power_of(2, 1)]) == [power_of(2, 11), power_of(3, 1)]

test "coprime powers have the same product, and no common divisor" (drawn: List<(u16, u8)>) {
  given = drawn.first_items(5).map(((base, times)) => power_of(Int(base) + 1, Int(times % 3) + 1))
  found = coprime(given)
  expect product(found) == product(given)
  for at, power in found {
    expect not power.base.is_one()
    expect found[..at].all(other => other.base.gcd(power.base).is_one())
  }
}

// Compares each base with every one that's done, from the first.
fn plain_coprime(powers: [Power]) -> List<Power> {
  var done = List<Power>(), waiting = powers.reversed()
  while waiting.pop() is some(next) {
    if next.base.is_one() { continue }
    at = done.find_where(other => not other.base.gcd(next.base).is_one()) else {
      done.push(next)
      continue
    }

    other = done.remove(at)
    common = other.base.gcd(next.base)
    waiting.push(Power { base: other.base.quotient(common), exponent: other.exponent })
    waiting.push(Power { base: next.base.quotient(common), exponent: next.exponent })
    waiting.push(Power { base: common, exponent: other.exponent + next.exponent })
  }

  done
}

// The order shows in a "Regrouped" line, and in the pieces after it.
test "skipping comparisons changes neither the powers nor their order" (
  drawn: List<(u16, [u8; 4], u8)>,
) {
  given = drawn.first_items(8).map(((extra, exponents, times)) => Power {
    base: product_of_primes(exponents).times_word(u64(extra) + 1),
    exponent: Int(times % 3),
  })

  expect coprime(given) == plain_coprime(given)
}

// The powers are in rising order.
fn split_words(number: u64, divisors: [u64]) -> List<Power> {
  split_along(Natural(number), divisors.map(word => Natural(word)))
    .sorted_by(part => part.base.limb(0))
}

expect split_words(1, []) == []
expect split_words(30, []) == [power_of(30, 1)]
expect split_words(30, [30, 1]) == [power_of(30, 1)]
expect split_words(6 * 6 * 35, [6]) == [power_of(6, 2), power_of(35, 1)]
expect split_words(30, [6, 10]) == [power_of(2, 1), power_of(3, 1), power_of(5, 1)]
expect split_words(36, [6, 12]) == [power_of(2, 2), power_of(3, 2)]

// The generated bytes pick exponents of 2, 3, 5 and 7, which are at most 3.
fn product_of_primes(exponents: [u8; 4]) -> Natural {
  primes = [2, 3, 5, 7]
  product(List.filled_by(4, at => power_of(primes[at], Int(exponents[at] % 4))))
}

test "each divisor is made of the bases that a number is split into" (
  whole: [u8; 4],
  drawn: List<[u8; 4]>,
) {
  number = product_of_primes(whole)
  divisors = drawn.first_items(4).map(exponents => product_of_primes(exponents).gcd(number))
  found = split_along(number, divisors)
  expect product(found) == number and found.all(part => part.exponent > 0)
  for divisor in divisors {
    expect product(found.map(part => powers.highest_dividing(divisor, part.base))) == divisor
  }
}
