import big
import ./numbers { number, reference }
import ./parameters
import ./sieve { Sieve, with_pair_bits }

const digits = "18446743979220271189"

fn sample_sieve(pair_bits: Size) -> Sieve {
  chosen = parameters.for_bits(64)
  with_pair_bits(Sieve(FactorBase(number(digits), chosen.base_size), chosen.tier), pair_bits)
}

fn large_primes(find: Find, largest: Int) -> List<u32> {
  find.rest.filter(prime => prime > largest)
}

// Each relation is true, has its own root, and has each large prime twice.
fn expect_good_relations(take pool: Pool, base: FactorBase) -> List<Relation> {
  found = pool.take_relations(base, number(digits))
  expect Set.of(found.map(relation => relation.root.limbs)).size == found.size
  for relation in found {
    large = relation.factors.filter(factor => factor > base.largest_prime())
    expect large.chunks_by(factor => factor).all(run => run.size == 2)

    var product = big.Integer.from_int(1)
    for factor in relation.factors { product = product.mul_int(factor) }
    difference = reference(relation.root).pow(2).to_integer().sub(product)
    division = difference.div_rem_floor(reference(number(digits)).to_integer())
    expect division is some(parts) and parts.remainder.is_zero()
  }

  found
}

test "a full find is kept once, and a partial one waits for another with the same large prime" {
  sieve = sample_sieve(0)
  largest = sieve.base.largest_prime()
  harvest = sieve.harvest([20, 25, 30, 35])
  var pool = Pool(largest)
  for _ in 0..each(1, 2) { pool.add(harvest, 10_000) }

  partial = harvest.finds.flat_map(find => large_primes(find, largest))
  (full, different) = (harvest.finds.size - partial.size, Set.of(partial).size)
  expect pool.waiting_count() == different
  expect pool.paired_count == partial.size - different and pool.paired_count > 0
  expect pool.relation_count() == full + pool.paired_count and full > 0
  _ = expect_good_relations(pool, sieve.base)
}

// Counts the connected parts of a graph, by giving both ends of each edge the same label.
fn count_parts(edges: [List<u32>], vertices: [u32]) -> Int {
  var labels = Map.of(vertices, vertex => (vertex, vertex))
  for edge in edges {
    (kept, lost) = (labels.get(edge[0]) else 0, labels.get(edge[1]) else 0)
    for vertex in vertices {
      if labels.get(vertex) == lost { labels[vertex] = kept }
    }
  }

  Set.of(labels.values()).size
}

test "with two large primes, there's a relation for each independent cycle" {
  sieve = sample_sieve(27)
  largest = sieve.base.largest_prime()
  harvest = sieve.harvest([30, 35, 40])
  var pool = Pool(largest)
  for _ in 0..each(1, 2) { pool.add(harvest, 10_000) }

  edges = harvest.finds.map(find => (large_primes(find, largest) + [1, 1])[..2].list())
  vertices = Set.of(edges.flatten()).keys()
  expect pool.relation_count() == edges.size - vertices.size + count_parts(edges, vertices)
  expect pool.relation_count() + pool.waiting_count() == edges.size

  found = expect_good_relations(pool, sieve.base)
  expect found.any(relation => relation.factors.count(factor => factor > largest) >= 6)
}

test "it stops at the number that's wanted" {
  sieve = sample_sieve(0)
  var pool = Pool(sieve.base.largest_prime())
  pool.add(sieve.harvest([20, 25, 30, 35]), 7)
  expect pool.relation_count() == 7
}

test "a relation that's been taken still counts, and isn't made again" {
  sieve = sample_sieve(0)
  harvest = sieve.harvest([20, 25, 30, 35])
  var pool = Pool(sieve.base.largest_prime())
  pool.add(harvest, 7)
  first = pool.take_relations(sieve.base, number(digits))
  pool.add(harvest, 12)
  second = pool.take_relations(sieve.base, number(digits))
  expect first.size == 7 and second.size == 5 and not second.any(relation => first.has(relation))
}
