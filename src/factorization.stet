// The answer: a number, and labelled factors that multiply back to it.
import ./natural { Natural }

pub table Standing | label: Str {
  prime            | "prime"
  probable_prime   | "probable prime"
  unsplit          | "composite, unsplit"
}

pub data Factor { base: Natural, exponent: Size, standing: Standing }

pub type Factorization { pub readonly number: Natural, pub readonly factors: List<Factor> }
  // The factors multiply back to the number.
  claim product(@factors) == @number.value()
  // Each one counts toward that, so none is 1 or has an exponent of 0.
  claim every factor in @factors { factor.base.value() != 1 and factor.exponent > 0 }

pub spec fn product(factors: [Factor]) -> Int {
  last = factors.last() else return 1
  product(factors[..factors.size - 1]) * last.base.value().power(last.exponent)
}

// Returns none unless the factors multiply to the number, and each is needed.
pub fn Factorization.checked(number: Natural, factors: List<Factor>) -> Factorization? {
  claim if result is some(found) { found.number == number and found.factors == factors }

  if factors.any(factor => factor.base.is_one() or factor.exponent == 0) { return none }

  var total = Natural(1)
  for at, factor in factors {
    invariant total.value() == product(factors[..at])

    total = total.times(factor.base.to_power(factor.exponent))
  }

  if total == number { Factorization { number, factors } } else { none }
}

pub fn Factorization.is_complete(self) -> Bool {
  @factors.all(factor => factor.standing is not :unsplit)
}
