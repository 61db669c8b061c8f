import ./numbers { number }
import ./parameters
import ./sieve { Sieve }

const digits = "18446743979220271189"

fn sample_sieve() -> Sieve {
  chosen = parameters.for_bits(64)
  Sieve(FactorBase(number(digits), chosen.base_size), chosen)
}

test "a full find is kept once, and a partial one waits for another with the same large prime" {
  sieve = sample_sieve()
  largest = sieve.base.largest_prime()
  harvest = sieve.harvest([20, 25, 30, 35])
  var pool = Pool(largest)
  for _ in 0..each(1, 2) { pool.add(harvest, 10_000) }

  (full, partial) =
    (harvest.finds.count(f => f.rest <= largest), harvest.finds.filter(f => f.rest > largest))
  large_primes = Set.of(partial.map(find => find.rest))
  expect pool.waiting_count() == large_primes.size
  expect pool.paired_count == partial.size - large_primes.size and pool.paired_count > 0
  expect pool.relation_count() == full + pool.paired_count and full > 0

  relations = pool.relations(sieve.base, number(digits))
  expect Set.of(relations.map(relation => relation.root.limbs)).size == relations.size
  for relation in relations {
    large = relation.factors.filter(factor => factor > largest)
    expect large.is_empty() or (large.size == 2 and large[0] == large[1])
  }
}

test "it stops at the number that's wanted" {
  sieve = sample_sieve()
  var pool = Pool(sieve.base.largest_prime())
  pool.add(sieve.harvest([20, 25, 30, 35]), 7)
  expect pool.relation_count() == 7
}
