import big
import /test/made_numbers { prime_from }
import ./coefficients { Chooser }
import ./numbers { number, reference }
import ./primality
import ./relations { Relation }

// These are products of two primes, with 10, 20, 30 and 39 digits.
const samples: List<Text> = [
  "4295229443",
  "18446743979220271189",
  "853973422267569663238536474907",
  "340282366920938463463374607431768211457",
]

fn relations_of(sieve: Sieve, places: [Int]) -> List<Relation> {
  harvest = sieve.harvest(places)
  List.filled_by(harvest.finds.size, at => harvest.relation(sieve.base, at))
}

// A short number's tier takes no pairs of large primes, so a test that wants some asks for them.
pub fn with_pair_bits(sieve: Sieve, pair_bits: Size) -> Sieve {
  Sieve { ..sieve, limits: Limits { ..sieve.limits, pair: 1 << pair_bits } }
}

fn sieve_for(value: Natural, takes_pairs: Bool = false) -> Sieve {
  usual = parameters.for_bits(value.bit_width())
  base = FactorBase(value, usual.base_size)
  pair_bits = if takes_pairs { 2 * base.largest_prime().bit_width() + 5 } else { 0 }
  with_pair_bits(Sieve(base, usual.tier), pair_bits)
}

fn large_prime_count(sieve: Sieve, relation: Relation) -> Int {
  relation.factors.count(factor => factor > sieve.base.largest_prime())
}

fn expect_true_relations(sieve: Sieve, found: [Relation], takes_pairs: Bool) {
  for relation in found {
    var product = big.Integer.from_int(1)
    for factor in relation.factors { product = product.mul_int(factor) }
    square = reference(relation.root).pow(2).to_integer()
    expect square.sub(reference(sieve.base.scaled).to_integer()) == product
    expect relation.factors.is_sorted()
    expect large_prime_count(sieve, relation) <= 1 + Int(takes_pairs)
    for factor in relation.factors.filter(factor => factor != -1) {
      expect primality.classify(Natural(u64(factor))) is :prime and factor < sieve.limits.large
    }
  }
}

test "every relation is true, and its factors are prime" {
  takes_pairs = each(false, true)
  sieve = sieve_for(number(each(samples)), takes_pairs)
  var chooser = Chooser(sieve.base, sieve.width, 11.5, 1)
  found = relations_of(sieve, chooser.next_members())
  expect found.size > 10
  expect_true_relations(sieve, found, takes_pairs)
}

// A sieve trades some relations for speed, but one that lost most of them would only seem slow.
test "it finds most of the values that dividing at every position shows to be smooth" {
  sieve = sieve_for(number(samples[1]))
  var chooser = Chooser(sieve.base, sieve.width, 11.5, 1)
  members = chooser.next_members()
  family = Family(sieve.base, members, sieve.width)
  var smooth = List<Natural>()
  for index in 0..family.size() {
    for position in 0..sieve.width {
      root = family.root_at(index, position)
      var rest = root.times(root).distance(sieve.base.scaled)
      for prime in [u32(2)] + sieve.base.primes {
        while rest.modulo_word(prime) == 0 { rest = rest.divide_by_word(prime).0 }
      }

      if rest.is_one() { smooth.push(root) }
    }
  }

  roots = relations_of(sieve, members).map(relation => relation.root)
  expect smooth.size > 20 and smooth.count(root => roots.has(root)) * 10 >= smooth.size * 9
}

// Returns a product of two primes that has just this many bits.
fn semiprime(bits: Size) -> Natural {
  prime_from(Natural(3).shifted_left(bits / 2 - 2))
    .times(prime_from(Natural(7).shifted_left(bits - bits / 2 - 3)))
}

// These are the sizes of the rows of parameters, from 40 digits to 100.
test "a whole family gives true relations at each size, with two large primes from 70 digits" {
  set_time_limit(240s)
  bits = each(133, 166, 199, 233, 249, 266, 299, 333)
  chosen = parameters.for_bits(bits)
  sieve = Sieve(FactorBase(semiprime(bits), chosen.base_size), chosen.tier)
  var chooser = Chooser(sieve.base, sieve.width, chosen.tier.member_bits, 1)
  found = relations_of(sieve, chooser.next_members())
  takes_pairs = bits >= 233
  expect found.size > 10
  expect found.any(relation => large_prime_count(sieve, relation) == 2) == takes_pairs
  expect_true_relations(sieve, found, takes_pairs)
}
