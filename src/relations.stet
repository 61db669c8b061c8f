// A relation, written out in full.
import ./natural { Natural }

// The root's square equals the product of the factors, modulo the number. The factors are primes,
// and -1 for a negative value. They're in rising order, and each is there as often as its exponent.
pub data Relation { root: Natural, factors: List<i32> }

// There has to be at least one part.
pub fn product(take parts: List<Relation>, number: Natural) -> Relation {
  var whole = parts.pop() else panic("a product has no parts")
  if parts.is_empty() { return whole }

  whole.factors.reserve_exact(parts.sum(part => part.factors.size))
  for part in parts {
    whole.root = whole.root.times_modulo(part.root, number)
    merge_into(edit whole.factors, part.factors)
  }

  whole
}

// Merges two rising lists, from the back.
fn merge_into(edit factors: List<i32>, more: [i32]) {
  var old_count = factors.size, more_count = more.size
  factors.grow_by(more.size, 0)
  while old_count > 0 and more_count > 0 {
    (a, b) = (factors[old_count - 1], more[more_count - 1])
    factors[old_count + more_count - 1] = max(a, b)
    old_count -= Int(a > b)
    more_count -= Int(a <= b)
  }

  factors[..more_count].copy_from(more[..more_count])
}
