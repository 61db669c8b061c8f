// Why one gcd can check a piece against every known factor.
part of known_check

// Whatever divides both the piece and the factor divides the product.
spec fn keeps_common_divisors(product: Natural, piece: Natural, factor: Natural) -> Bool {
  every d: Natural {
    if divides(d.value(), piece.value()) and divides(d.value(), factor.value()) {
      divides(d.value(), product.value())
    }
  }
}

proof fn divides_reduced_product(divisor: Int, a: Int, b: Int, modulus: Int) {
  require a >= 0, b >= 0, modulus > 0
  claim if divides(divisor, modulus) and (divides(divisor, a) or divides(divisor, b)) {
    divides(divisor, a * (b % modulus) % modulus)
  }
}
