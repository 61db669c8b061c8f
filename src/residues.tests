import ./small_primes

// The second block has the largest primes that are allowed.
fn sample_blocks() -> List<List<u32>> {
  small = small_primes.below(9000)
  largest = List
    .filled_by(1000, at => prime_limit - 1000 + at)
    .filter(candidate => small.all(prime => candidate % prime != 0))
  [small[1..33].map(prime => u32(prime)), largest.last_items(32).map(prime => u32(prime))]
}

test "products and inverses agree with whole numbers" (x: u32, y: u32) {
  primes = sample_blocks()[each(0, 1)]
  moduli = Moduli(primes)
  (a, b) = (Int(x *% 0x9e37_79b9), Int(y *% 0x85eb_ca6b))
  first = moduli.reduced([F64(a); block_size])
  products = moduli.positive(moduli.times(first, moduli.reduced([F64(b); block_size])))
  inverses = moduli.positive(moduli.inverse(first))
  for k, prime in primes {
    expect products[k] == F64((a % prime) * (b % prime) % prime)
    expect inverses[k]
      == if a % prime == 0 { 0.0 } else { F64(small_primes.inverse(a % prime, prime)) }
  }
}

test "a long number's residues agree with dividing it" (limbs: List<u64>) {
  primes = sample_blocks()[each(0, 1)]
  (moduli, number) =
    (Moduli(primes), Natural.from_limbs(limbs.map(limb => limb *% 0x9e37_79b9_7f4a_7c15)))
  found = moduli.positive(moduli.of_natural(number))
  for k, prime in primes { expect whole(found[k]) == number.modulo_word(prime) }
}
