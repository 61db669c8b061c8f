// Fermat's little theorem, from the binomial expansion of (x + 1)^prime.
part of small_primes

pub proof fn fermat(x: Int, prime: Int) {
  require x >= 0, is_prime(prime)
  claim x.power(prime) % prime == x % prime

  if x > 0 {
    fermat(x - 1, prime)
    binomial_theorem(x - 1, prime)
    middle_terms_vanish(x - 1, prime, prime)
    last_coefficient(prime)

    // Modulo the prime, the first of these is 1, and the second is x - 1.
    prove x.power(prime) == expansion(x - 1, prime, prime) + (x - 1).power(prime)
  }
}

spec fn choose(n: Int, k: Int) -> Int {
  decreases n
  claim result >= 0

  if n <= 0 or k <= 0 { Int(k == 0) } else { choose(n - 1, k - 1) + choose(n - 1, k) }
}

// The sum of the first terms of (x + 1)^n.
spec fn expansion(x: Int, n: Int, terms: Int) -> Int {
  decreases terms

  if terms <= 0 {
    0
  } else {
    expansion(x, n, terms - 1) + choose(n, terms - 1) * x.power(terms - 1)
  }
}

proof fn none_past_the_last(n: Int, k: Int) {
  require 0 <= n < k
  claim choose(n, k) == 0

  if n > 0 {
    none_past_the_last(n - 1, k - 1)
    none_past_the_last(n - 1, k)
  }
}

proof fn last_coefficient(n: Int) {
  require n >= 0
  claim choose(n, n) == 1

  if n > 0 {
    last_coefficient(n - 1)
    none_past_the_last(n - 1, n)
  }
}

proof fn next_expansion(x: Int, n: Int, terms: Int) {
  require n >= 0, terms >= 0
  claim expansion(x, n + 1, terms + 1) == expansion(x, n, terms + 1) + x * expansion(x, n, terms)

  if terms > 0 { next_expansion(x, n, terms - 1) }
}

proof fn binomial_theorem(x: Int, n: Int) {
  require n >= 0
  claim (x + 1).power(n) == expansion(x, n, n + 1)

  if n > 0 {
    binomial_theorem(x, n - 1)
    next_expansion(x, n - 1, n)
    none_past_the_last(n - 1, n)
  }
}

proof fn absorption(n: Int, k: Int) {
  require n >= 1, k >= 1
  claim k * choose(n, k) == n * choose(n - 1, k - 1)

  if n > 1 {
    absorption(n - 1, k)
    if k > 1 { absorption(n - 1, k - 1) }
  }
}

// This is Euclid's lemma, for a factor that's below the prime.
proof fn divides_the_other(prime: Int, small: Int, other: Int, multiple: Int) {
  require is_prime(prime), 0 < small < prime, other >= 0, small * other == multiple * prime
  decreases small
  claim other % prime == 0

  if small > 1 {
    divides_the_other(prime, prime % small, other, other - prime / small * multiple)
  }
}

proof fn middle_terms_vanish(x: Int, prime: Int, terms: Int) {
  require x >= 0, is_prime(prime), 1 <= terms <= prime
  claim expansion(x, prime, terms) >= 0 and expansion(x, prime, terms) % prime == 1

  if terms > 1 {
    k = terms - 1
    middle_terms_vanish(x, prime, k)
    absorption(prime, k)
    divides_the_other(prime, k, choose(prime, k), choose(prime - 1, k - 1))
    product_of_remainders(choose(prime, k), x.power(k), prime)
  }
}
