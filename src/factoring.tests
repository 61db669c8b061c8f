import sim
import tasks
import /test/made_numbers { hard, power_of, product }
import ./numbers { number }

const no_search: Settings = Settings { search_digits: 0 }

fn described(value: Natural) -> Text {
  found = factor(value, Settings {}, _ => {})
  expect factor(value, no_search, _ => {}).factors == found.factors
  found.factors
    .map(each => "{each.power.base}^{each.power.exponent} {each.standing.name}")
    .join(", ")
}

expect described(Natural(1)) == ""
expect described(Natural(2)) == "2^1 prime"

expect described(Natural(65_521 * 65_537 * 360))
  == "2^3 prime, 3^2 prime, 5^1 prime, 65521^1 prime, 65537^1 prime"

test "a power of a power is taken all the way down" {
  expect described(Natural(65_537).to_power(12).times_word(4)) == "2^2 prime, 65537^12 prime"
  expect described(number("18446744073709551629").to_power(3))
    == "18446744073709551629^3 probable_prime"
}

test "repeated primes above the trial limit get their exponents" {
  (p, q, r) = (Natural(65_537), Natural(65_539), Natural(1_000_003))
  expect described(p.to_power(3).times(q.to_power(2)).times(r))
    == "65537^3 prime, 65539^2 prime, 1000003^1 prime"
  expect described(p.to_power(2).times(q).to_power(3)) == "65537^6 prime, 65539^3 prime"
}

// The factor base runs into the small prime, and takes out one copy of it at a time.
test "a prime that turns up in several pieces is listed once" {
  large = Natural(10).to_power(60).plus(Natural(7))
  expect described(Natural(65_537).to_power(2).times(large))
    == "65537^2 prime, {large}^1 probable_prime"
}

test "a piece is sieved up to the limit on its digits, and no further" {
  value = number("4295229443").to_power(2).times_word(3)
  expect factor(value, Settings { ..no_search, sieve_digits: 10 }, _ => {}).is_complete()
  expect factor(value, Settings { ..no_search, sieve_digits: 9 }, _ => {}).factors[1]
    == Factor { power: Power { base: number("4295229443"), exponent: 2 }, standing: :unsplit }
}

test "an unsplit piece hides no copy of a prime that the search found" (seed: Int, times: [u8; 4]) {
  bases = [Natural(65_537), Natural(65_539), Natural(99_991), hard]
  var value = Natural(1), expected = List<Factor>()
  for at, base in bases {
    exponent = Int(times[at] % 4) + 1
    value = value.times(base.to_power(exponent))
    expected.push(Factor {
      power: Power { base, exponent },
      standing: if at == 3 { :unsplit } else { :prime },
    })
  }

  settings = Settings { sieve_digits: 0, search_digits: 5, seed }
  expect factor(value, settings, _ => {}).factors == expected
}

test "a part's search carries on from its parent's, and it's sieved once it's short enough" {
  value = hard.times_word(1_000_003).times_word(10_000_019).times_word(100_000_007)
  var depths_done = List<Int>(), sieve_count = 0
  found = factor(value, Settings { sieve_digits: 40, search_digits: 13 }, stage => {
    if stage is :searched(effort) { depths_done.push(effort.digits) }
    if stage is :factor_base(_) { sieve_count += 1 }
  })

  expect found.is_complete() and found.factors.size == 5 and sieve_count == 1
  expect depths_done.size > 0 and depths_done == List.filled_by(depths_done.size, at => 5 + at)
}

// With these, only the known factors and the test for powers can split a piece.
fn only_knowing(known: List<Natural>) -> Settings {
  Settings { ..no_search, sieve_digits: 0, known }
}

test "each known factor is told with its highest power in the whole number, before all else" {
  known = [u64(2), 4, 6, 65_537, 4 * 65_537].map(word => Natural(word))
  var told = List<Stage>()
  _ = factor(Natural(32 * 3 * 65_537 * 65_537), only_knowing(known), stage => told.push(stage))
  exponents = [5, 2, 1, 2, 2]
  expect told[..5]
    == List.filled_by(5, at => Stage.known(Power { base: known[at], exponent: exponents[at] }))
  expect told[5..].all(stage => stage is not :known(_))
}

test "the pieces that known factors leave are taken from the smallest up" {
  (p, q) = (Natural(65_537), Natural(1_000_003))
  value = hard.times(p).times(q).times_word(6)
  var pieces = List<Natural>()
  _ = factor(value, only_knowing([q.times_word(3), hard.times_word(2)]), stage => {
    if stage is :piece(piece) { pieces.push(piece) }
  })

  expect pieces == [p, q, hard]
}

test "a known factor is sieved if its own length allows, and what's left isn't" {
  known = number("4295229443")
  settings = Settings { ..no_search, sieve_digits: 10, known: [known] }
  expect factor(known.to_power(3).times(hard), settings, _ => {}).factors == [
    Factor { power: power_of(65_537, 3), standing: :prime },
    Factor { power: power_of(65_539, 3), standing: :prime },
    Factor { power: Power { base: hard, exponent: 1 }, standing: :unsplit },
  ]
}

const model_primes: [Int; 5] = [3, 65_537, 65_539, 99_991, 1_000_003]

fn with_exponents(exponents: [Int]) -> Natural {
  product(List.filled_by(5, at => power_of(model_primes[at], exponents[at])))
}

// Each row has the exponents of a number. No gcd or exact division of those numbers can part two
// primes whose exponents are in the same ratio in every row, and some can part any other two.
fn stay_together(rows: [List<Int>], a: Size, b: Size) -> Bool {
  rows.all(row => row[a] * rows[0][b] == row[b] * rows[0][a])
}

test "known factors part all the primes that they can, with no search or sieve" (
  whole: [u8; 5],
  drawn: List<[u8; 5]>,
) {
  exponents = whole.map(byte => Int(byte % 3) + 1)
  parts = drawn.first_items(3)
    .map(bytes => List.filled_by(5, at => Int(bytes[at]) % (exponents[at] + 1)))
    .filter(row => row.sum() > 0)

  value = with_exponents(exponents)
  known = parts.map(row => with_exponents(row))
  found = factor(value, only_knowing(known), _ => {}).factors
  homes = model_primes.map(
    prime => found.find_where(each => each.power.base.modulo_word(u64(prime)) == 0)
  )
  expect found[0] == Factor { power: power_of(3, exponents[0]), standing: :prime }
  for a in 1..5 {
    for b in 1..a {
      expect (homes[a] == homes[b]) == stay_together([exponents] + parts, a, b)
    }
  }

  // A run that may search and sieve ends as it would have without them.
  expect factor(value, Settings { known }, _ => {}).factors
    == factor(value, Settings {}, _ => {}).factors
}

type Stop {}

// Says whether the piece gets as far as its search or its sieve.
fn is_let_through(piece: Natural, settings: Settings) -> Bool {
  sim.allow_panics(1)
  tasks.isolated(() => {
    var position = Position.start()
    _ = examine(piece, edit position, settings, stage => {
      if stage is not :piece(_) | :power_test(_) | :prime_test(_) { fail Stop {} }
    })

    true
  }) catch e {
    e is Stop(_)
  }
}

// 3 and 1193 are all that trial division finds in 2^298 - 1, and both divide 2^149 + 1.
test "a piece that a known factor with small primes would split isn't searched or sieved" {
  known = Natural(1).shifted_left(149).plus(Natural(1))
  whole = Natural(1).shifted_left(298).minus(Natural(1))
  small = Natural(3 * 1193)
  settings = Settings { known: [known], sieve_digits: 100, search_digits: each(0, 5) }
  expect not is_let_through(whole.quotient(small), settings)
  expect is_let_through(known.quotient(small), settings)
  expect is_let_through(whole.quotient(known), settings)
}

test "a piece is let through just if it divides each known factor or is coprime to it" (
  drawn: List<[u8; 5]>,
) {
  rows = drawn.first_items(3)
    .map(bytes => List.filled_by(5, at => Int(bytes[at] % 3)))
    .filter(row => row.sum() > 0)

  piece = with_exponents([0, 1, 2, 0, 0])
  expect is_let_through(piece, only_knowing(rows.map(row => with_exponents(row))))
    == rows.all(row => (row[1] >= 1 and row[2] >= 2) or (row[1] == 0 and row[2] == 0))
}

// These meet a power, a sieve that reports progress, a lucky divisor and a piece that's too long.
// The search splits the last two, and goes through its depths on the others.
test "nothing more is told once telling of a stage fails" {
  value = each(
    number("18446743979220271189").to_power(2),
    number("853973422267569663238536474907"),
    Natural(65_537).times(Natural(10).to_power(60).plus(Natural(7))),
    Natural(65_537).to_power(17).times_word(65_539),
  )

  settings = each(no_search, Settings { sieve_digits: 0, search_digits: 6 })
  var all = List<Stage>()
  _ = factor(value, settings, stage => all.push(stage))
  for count in 1..=all.size {
    var told = List<Stage>()
    expect factor(value, settings, stage => {
      told.push(stage)
      if told.size == count { fail Stop {} }
    }) fails Stop {}

    expect told == all[..count]
  }
}

// The largest come first, since small positions are drawn most often.
const short_primes: List<small_primes.SmallModulus> = small_primes.below(1_000_000).reversed()

const ten_to_1000: Natural = Natural(10).to_power(1000)

type ShortPrimeAt = Int where 0 <= it < short_primes.size

// A prime test's time grows with the cube of the piece's length, and each split brings another.
test "no piece of over 1,000 digits has a prime of up to six" (
  repeated: ShortPrimeAt,
  others: [(ShortPrimeAt, u8); 4],
) {
  var value = hard, primes: List<u64> = [u64(short_primes[repeated])]
  while value.is_below(ten_to_1000) { value = value.times_word(primes[0]) }
  for (at, times) in others {
    prime = u64(short_primes[at])
    value = value.times(Natural(prime).to_power(Int(times % 3) + 1))
    primes.push(prime)
  }

  _ = factor(value, only_knowing([]), stage => {
    if stage is :piece(piece) {
      expect piece.is_below(ten_to_1000) or primes.all(prime => piece.modulo_word(prime) != 0)
    }
  })
}

// Divides by every number in turn.
fn plain_factors(value: u64) -> List<u64> {
  var factors = List<u64>(), rest = value, divisor: u64 = 2
  while divisor * divisor <= rest {
    if rest % divisor == 0 {
      factors.push(divisor)
      rest /= divisor
    } else {
      divisor += 1
    }
  }

  if rest > 1 { factors.push(rest) }
  factors
}

fn expect_plain_factors(value: u64, expected: [u64]) {
  for settings in [no_search, Settings {}, Settings { sieve_digits: 0 }] {
    found = factor(Natural(value), settings, _ => {}).factors
    expect found.flat_map(each => List.filled(each.power.exponent, each.power.base.limb(0)))
      == expected
    expect found.all(each => each.standing is :prime)
  }
}

test "it agrees with dividing by every number" (below: u32) {
  value = u64(below) + 1
  expect_plain_factors(value, plain_factors(value))
}

test "it finds the factors of a product of two numbers" (x: u32, y: u32) {
  // These land all over the range, whatever sizes were generated.
  (a, b) = (u64(x *% 0x9e37_79b9) + 1, u64(y *% 0x85eb_ca6b) | 1)
  expect_plain_factors(a * b, (plain_factors(a) + plain_factors(b)).sorted())
}
