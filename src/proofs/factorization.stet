// Facts about the divisors of a product.
part of factorization

proof fn divides_the_product(divisor: Int, factors: [Factor], at: Int) {
  require 0 <= at < factors.size, factors[at].power.exponent > 0
  require divides(divisor, factors[at].power.base.value())
  claim divides(divisor, product(factors))

  earlier = factors[..factors.size - 1]
  if at < earlier.size { divides_the_product(divisor, earlier, at) }
}
