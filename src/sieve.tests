import big
import ./coefficients { Chooser }
import ./numbers { number, reference }
import ./primality

// These are products of two primes, with 10, 20, 30 and 39 digits.
const samples: List<Text> = [
  "4295229443",
  "18446743979220271189",
  "853973422267569663238536474907",
  "340282366920938463463374607431768211457",
]

fn sieve_for(value: Natural) -> Sieve {
  chosen = parameters.for_bits(value.bit_width())
  Sieve(FactorBase(value, chosen.base_size), chosen)
}

test "every relation is true, and its factors are prime" {
  sieve = sieve_for(number(each(samples)))
  var chooser = Chooser(sieve.base, sieve.width, 1)
  found = sieve.harvest(chooser.next_members()).relations
  expect found.size > 10
  for relation in found {
    var product = big.Integer.from_int(1)
    for factor in relation.factors { product = product.mul_int(factor) }
    square = reference(relation.root).pow(2).to_integer()
    expect square.sub(reference(sieve.base.scaled).to_integer()) == product
    expect relation.factors.is_sorted()
    expect relation.factors.count(factor => factor > sieve.base.largest_prime()) <= 1
    for factor in relation.factors.filter(factor => factor != -1) {
      expect primality.classify(Natural(u64(factor))) is :prime and factor < sieve.large_limit
    }
  }
}

test "a total is the sum of the logarithms of the sieved primes that hit there" {
  sieve = sieve_for(number(samples[each(0, 1)]))
  family = Family(sieve.base, [28, 31], sieve.width)
  var totals = List.filled(sieve.width + spare_totals, u8(0))
  for band in sieve.bands { sieve.add_logs(edit totals, band, family, sieve.logs) }
  for position in 0..sieve.width {
    var expected = 0
    for at in sieve.skipped_count..sieve.base.primes.size {
      hits = [family.first_hits[at], family.second_hits[at]]
      expected += hits.count(hit => hit == position % sieve.base.primes[at]) * sieve.logs[at]
    }

    expect totals[position] == expected
  }
}

// A sieve trades some relations for speed, but one that lost most of them would only seem slow.
test "it finds most of the values that dividing at every position shows to be smooth" {
  sieve = sieve_for(number(samples[1]))
  var chooser = Chooser(sieve.base, sieve.width, 1)
  members = chooser.next_members()
  var family = Family(sieve.base, members, sieve.width), smooth = List<Natural>()
  loop {
    for position in 0..sieve.width {
      root = family.root_at(position)
      var rest = root.times(root).distance(sieve.base.scaled)
      for prime in [u32(2)] + sieve.base.primes { _ = rest.divide_out(prime) }
      if rest.is_one() { smooth.push(root) }
    }

    if not family.advance(sieve.base) { break }
  }

  roots = sieve.harvest(members).relations.map(relation => relation.root)
  expect smooth.size > 20 and smooth.count(root => roots.has(root)) * 10 >= smooth.size * 9
}
