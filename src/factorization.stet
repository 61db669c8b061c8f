// The answer: a number, and labelled factors that multiply back to it.
import ./natural { Natural }

pub table Standing | label: Str {
  prime            | "prime"
  probable_prime   | "probable prime"
  unsplit          | "composite, unsplit"
}

pub data Factor { base: Natural, exponent: Size, standing: Standing }

pub type Factorization { pub readonly number: Natural, pub readonly factors: List<Factor> }

// Returns none unless the factors multiply to the number.
pub fn Factorization.checked(number: Natural, factors: List<Factor>) -> Factorization? {
  var product = Natural(1)
  for factor in factors {
    product = product.times(factor.base.to_power(factor.exponent))
  }

  if product == number { Factorization { number, factors } } else { none }
}

pub fn Factorization.is_complete(self) -> Bool {
  @factors.all(factor => factor.standing is not :unsplit)
}
