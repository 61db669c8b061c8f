// Facts about the divisors of a product.
part of factorization

proof fn divides_a_multiple(divisor: Int, number: Int, times: Int) {
  require number >= 0, times >= 0, divides(divisor, number)
  claim divides(divisor, number * times)

  multiply_both_sides(number, number / divisor * divisor, times)
  division_is_unique(number * times, divisor, number / divisor * times, 0)
}

proof fn divides_the_product(divisor: Int, factors: [Factor], at: Int) {
  require 0 <= at < factors.size, factors[at].exponent > 0
  require divides(divisor, factors[at].base.value())
  claim divides(divisor, product(factors))

  earlier = factors[..factors.size - 1]
  last = factors[factors.size - 1]
  base = last.base.value()
  if at < earlier.size {
    divides_the_product(divisor, earlier, at)
    divides_a_multiple(divisor, product(earlier), base.power(last.exponent))
  } else {
    divides_a_multiple(divisor, base, base.power(last.exponent - 1))
    divides_a_multiple(divisor, base.power(last.exponent), product(earlier))
  }
}
