import big
import ./numbers { number, reference }

const limit = 20_000

fn odd_composites() -> List<u64> {
  primes = Set.of(small_primes.below(limit))
  List.filled_by(limit / 2 - 1, at => 2 * at + 3).filter(n => not primes.has(n)).map(n => u64(n))
}

test "it agrees with the sieve of Eratosthenes" {
  found = List.filled_by(limit - 2, at => at + 2).filter(n => classify(Natural(u64(n))) is :prime)
  expect found == small_primes.below(limit).map(prime => Int(prime))
}

// These are the published lists: sequences A001262 and A217255 of the OEIS.
test "each half is fooled by just the known numbers" {
  composites = odd_composites()
  expect composites.filter(n => passes_fermat(Natural(n))) == [2047, 3277, 4033, 4681, 8321, 15841]
  expect composites.filter(n => passes_lucas(Natural(n))) == [5459, 5777, 10877, 16109, 18971]
}

test "composites that fool many Fermat tests are caught" {
  digits = each(
    "1194649",
    "12327121",
    "3825123056546413051",
    "318665857834031151167461",
    "3317044064679887385961981",
  )

  expect passes_fermat(number(digits)) and classify(number(digits)) is :composite
}

test "a prime is only certain below 2^64" {
  expect classify(number("18446744073709551557")) is :prime
  expect classify(number("18446744073709551629")) is :probable_prime
}

// Every one of these with a prime exponent passes the Fermat test.
test "the Mersenne primes from 2^65 to 2^200" {
  exponents = List.filled_by(135, at => at + 65).filter(exponent => {
    classify(Natural(1).shifted_left(exponent).minus(Natural(1))) is :probable_prime
  })

  expect exponents == [89, 107, 127]
}

test "the primes just above a googol" {
  googol = Natural(10).to_power(100)
  offsets = List.filled_by(300, at => u64(at))
  expect offsets.filter(at => classify(googol.plus(Natural(at))) is not :composite) == [267]
}

// The strong test to the first thirteen primes, which is exact below 2^81. The number has to be odd
// and above 41.
fn passes_miller_rabin(odd: big.Nat) -> Bool {
  one = big.Nat.from_limbs([1])
  minus_one = odd.shr(1).shl(1)
  twos = minus_one.trailing_zeros() else panic("the number is 1")
  [u64(2), 3, 5, 7, 11, 13, 17, 19, 23, 29, 31, 37, 41].all(word => {
    base = big.Nat.from_limbs([word])
    big.pow_mod(base, minus_one.shr(twos), odd) == one
      or twos.any_below(at => big.pow_mod(base, minus_one.shr(at + 1), odd) == minus_one)
  })
}

test "it agrees with another exact test, on both sides of 2^64" (drawn: u64) {
  start = Natural(drawn *% 0x9e37_79b9_7f4a_7c15).shifted_left(16).shifted_right(each(1, 16, 40))
  for step in 0..30 {
    odd = start.times_word(2).plus(Natural(u64(43 + 2 * step)))
    passing: Primality = if reference(odd).bit_length() <= 64 { :prime } else { :probable_prime }
    expect classify(odd) == if passes_miller_rabin(reference(odd)) { passing } else { :composite }
  }
}
