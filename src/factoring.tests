import ./numbers { number }

fn described(value: Natural) -> Text {
  found = factor(value, _ => {})
  found.factors.map(each => "{each.base}^{each.exponent} {each.standing.name}").join(", ")
}

expect described(Natural(1)) == ""
expect described(Natural(2)) == "2^1 prime"

expect described(Natural(65_521 * 65_537 * 360))
  == "2^3 prime, 3^2 prime, 5^1 prime, 65521^1 prime, 65537^1 prime"

test "a power of a power is taken all the way down" {
  expect described(Natural(65_537).to_power(12).times_word(4)) == "2^2 prime, 65537^12 prime"
  expect described(number("18446744073709551629").to_power(3))
    == "18446744073709551629^3 probable_prime"
}

// Divides by every number in turn.
fn plain_factors(value: u64) -> List<u64> {
  var factors = List<u64>(), rest = value, divisor: u64 = 2
  while divisor * divisor <= rest {
    if rest % divisor == 0 {
      factors.push(divisor)
      rest /= divisor
    } else {
      divisor += 1
    }
  }

  if rest > 1 { factors.push(rest) }
  factors
}

fn expect_plain_factors(value: u64, expected: [u64]) {
  found = factor(Natural(value), _ => {}).factors
  expect found.flat_map(each => List.filled(each.exponent, each.base.limb(0))) == expected
  expect found.all(each => each.standing is :prime)
}

test "it agrees with dividing by every number" (below: u32) {
  value = u64(below) + 1
  expect_plain_factors(value, plain_factors(value))
}
