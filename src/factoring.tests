import ./numbers { number }

fn described(value: Natural) -> Text {
  found = factor(value, Settings {}, _ => {})
  found.factors.map(each => "{each.base}^{each.exponent} {each.standing.name}").join(", ")
}

expect described(Natural(1)) == ""
expect described(Natural(2)) == "2^1 prime"

expect described(Natural(65_521 * 65_537 * 360))
  == "2^3 prime, 3^2 prime, 5^1 prime, 65521^1 prime, 65537^1 prime"

test "a power of a power is taken all the way down" {
  expect described(Natural(65_537).to_power(12).times_word(4)) == "2^2 prime, 65537^12 prime"
  expect described(number("18446744073709551629").to_power(3))
    == "18446744073709551629^3 probable_prime"
}

test "repeated primes above the trial limit get their exponents" {
  (p, q, r) = (Natural(65_537), Natural(65_539), Natural(1_000_003))
  expect described(p.to_power(3).times(q.to_power(2)).times(r))
    == "65537^3 prime, 65539^2 prime, 1000003^1 prime"
  expect described(p.to_power(2).times(q).to_power(3)) == "65537^6 prime, 65539^3 prime"
}

// The factor base runs into the small prime, and takes out one copy of it at a time.
test "a prime that turns up in several pieces is listed once" {
  large = Natural(10).to_power(60).plus(Natural(7))
  expect described(Natural(65_537).to_power(2).times(large))
    == "65537^2 prime, {large}^1 probable_prime"
}

test "a piece is sieved up to the limit on its digits, and no further" {
  value = number("4295229443").to_power(2).times_word(3)
  expect factor(value, Settings { sieve_digits: 10 }, _ => {}).is_complete()
  expect factor(value, Settings { sieve_digits: 9 }, _ => {}).factors[1]
    == Factor { base: number("4295229443"), exponent: 2, standing: :unsplit }
}

type Stop {}

// These meet a power, a sieve that reports progress, a lucky divisor and a piece that's too long.
test "nothing more is told once telling of a stage fails" {
  value = each(
    number("18446743979220271189").to_power(2),
    number("853973422267569663238536474907"),
    Natural(65_537).times(Natural(10).to_power(60).plus(Natural(7))),
    Natural(65_537).to_power(17).times_word(65_539),
  )

  var all = List<Stage>()
  _ = factor(value, Settings {}, stage => all.push(stage))
  for count in 1..=all.size {
    var told = List<Stage>()
    expect factor(value, Settings {}, stage => {
      told.push(stage)
      if told.size == count { fail Stop {} }
    }) fails Stop {}

    expect told == all[..count]
  }
}

// Divides by every number in turn.
fn plain_factors(value: u64) -> List<u64> {
  var factors = List<u64>(), rest = value, divisor: u64 = 2
  while divisor * divisor <= rest {
    if rest % divisor == 0 {
      factors.push(divisor)
      rest /= divisor
    } else {
      divisor += 1
    }
  }

  if rest > 1 { factors.push(rest) }
  factors
}

fn expect_plain_factors(value: u64, expected: [u64]) {
  found = factor(Natural(value), Settings {}, _ => {}).factors
  expect found.flat_map(each => List.filled(each.exponent, each.base.limb(0))) == expected
  expect found.all(each => each.standing is :prime)
}

test "it agrees with dividing by every number" (below: u32) {
  value = u64(below) + 1
  expect_plain_factors(value, plain_factors(value))
}

test "it finds the factors of a product of two numbers" (x: u32, y: u32) {
  // These land all over the range, whatever sizes were generated.
  (a, b) = (u64(x *% 0x9e37_79b9) + 1, u64(y *% 0x85eb_ca6b) | 1)
  expect_plain_factors(a * b, (plain_factors(a) + plain_factors(b)).sorted())
}
