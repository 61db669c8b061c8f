// A relation, written out in full.
import ./natural { Natural }

// The root's square equals the product of the factors, modulo the number. The factors are primes,
// and -1 for a negative value. They're in rising order, and each is there as often as its exponent.
pub data Relation { root: Natural, factors: List<i32> }

pub fn Relation.times(self, other: Relation, number: Natural) -> Relation {
  Relation {
    root: @root.times_modulo(other.root, number),
    factors: (@factors + other.factors).sorted(),
  }
}
