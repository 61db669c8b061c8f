// The answer: a number, and labelled factors that multiply back to it.
part proofs/factorization

import ./natural { Natural, divides }
import ./powers { Power }

pub table Standing | label: Str {
  prime            | "prime"
  probable_prime   | "probable prime"
  unsplit          | "composite, unsplit"
}

pub data Factor { power: Power, standing: Standing }

pub type Factorization { pub readonly number: Natural, pub readonly factors: List<Factor> }
  // The factors multiply back to the number.
  claim product(@factors) == @number.value()
  // Each one counts toward that, so none is 1 or has an exponent of 0.
  claim every factor in @factors { factor.power.base.value() != 1 and factor.power.exponent > 0 }
  // No two have a common divisor above 1, so none hides another copy of a listed prime.
  claim are_coprime(@factors)

pub spec fn product(factors: [Factor]) -> Int {
  claim result >= 0

  last = factors.last() else return 1
  product(factors[..factors.size - 1]) * last.power.base.value().power(last.power.exponent)
}

// They're in rising order, and no two have the same base.
pub spec fn are_rising(factors: [Factor]) -> Bool {
  every at in 1..factors.size {
    factors[at - 1].power.base.value() < factors[at].power.base.value()
  }
}

pub spec fn are_coprime(factors: [Factor]) -> Bool {
  every later in 0..factors.size {
    every earlier in 0..later {
      share_nothing(factors[earlier].power.base, factors[later].power.base)
    }
  }
}

pub spec fn share_nothing(a: Natural, b: Natural) -> Bool {
  every d: Natural {
    if divides(d.value(), a.value()) and divides(d.value(), b.value()) { d.value() == 1 }
  }
}

// Returns none unless the factors multiply to the number, each is needed, and no two share a
// divisor.
pub fn Factorization.checked(number: Natural, factors: List<Factor>) -> Factorization? {
  claim if result is some(found) { found.number == number and found.factors == factors }

  if factors.any(factor => factor.power.base.is_one() or factor.power.exponent == 0) { return none }

  var total = Natural(1)
  for at, factor in factors {
    invariant total.value() == product(factors[..at])

    // The factors so far are coprime. The gcd below shows that they still are with this one, since
    // whatever divides an earlier base divides the total.
    invariant are_coprime(factors[..at])

    // One gcd with the product so far stands for one with each factor in it.
    Power { base, exponent } = factor.power
    if not total.gcd(base).is_one() { return none }
    prove every earlier in 0..at { share_nothing(factors[earlier].power.base, base) } by {
      spec earlier_base = factors[earlier].power.base.value()
      prove every d: Natural {
        if divides(d.value(), earlier_base) { divides(d.value(), total.value()) }
      } by {
        if divides(d.value(), earlier_base) {
          divides_the_product(d.value(), factors[..at], earlier)
        }
      }
    }

    total = total.times(base.to_power(exponent))
  }

  if total == number { Factorization { number, factors } } else { none }
}

pub fn Factorization.is_complete(self) -> Bool {
  @factors.all(factor => factor.standing is not :unsplit)
}
