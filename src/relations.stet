// Relations, and the pool that gathers them.
import ./natural { Natural }

// The root's square equals the product of the factors, modulo the number. The factors are primes,
// and -1 for a negative value. They're in rising order, and each is there as often as its exponent.
pub data Relation { root: Natural, factors: List<Int> }

// A relation is partial if its last factor is a large prime, one that's beyond the factor base. It
// waits for another with the same prime, and their product has that prime squared.
pub type Pool {
  pub readonly relations: List<Relation>,
  pub readonly paired_count: Size,
  number: Natural,
  largest_base_prime: Int,
  waiting: Map<Int, Relation>,
  seen_roots: Set<List<u64>>,
}

pub fn Pool.new(number: Natural, largest_base_prime: Int) -> Pool {
  Pool {
    relations: [],
    paired_count: 0,
    number,
    largest_base_prime,
    waiting: Map(),
    seen_roots: Set(),
  }
}

pub fn Pool.waiting_count(self) -> Size { @waiting.size }

pub fn Pool.add(edit self, take relation: Relation) {
  // Two families can find the same root, and a relation times itself splits nothing.
  if @seen_roots.has(relation.root.limbs) { return }
  @seen_roots.add(relation.root.limbs)

  last = relation.factors[relation.factors.size - 1]
  if last <= @largest_base_prime {
    @relations.push(relation)
  } else if @waiting.get(last) is some(partner) {
    root = relation.root.times_modulo(partner.root, @number)
    @relations.push(Relation { root, factors: (relation.factors + partner.factors).sorted() })
    @paired_count += 1
  } else {
    @waiting[last] = relation
  }
}
