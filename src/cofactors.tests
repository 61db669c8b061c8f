import /test/made_numbers { prime_from }
import ./natural { Natural }

// The count leaves the last block with spare lanes.
test "nearly every product of two primes is split, and no prime is" {
  (small_bits, large_bits) = each((15, 16), (17, 26), (22, 26))
  (small, large) = (u64(1) << small_bits, u64(1) << large_bits)
  pairs = List.filled_by(45, at => {
    p = prime_from(Natural(small + u64(at) * 601)).limb(0)
    q = prime_from(Natural(large + u64(at) * 1009)).limb(0)
    (p, q)
  })

  numbers = pairs.flat_map(((p, q)) => [p * q, prime_from(Natural(p * q)).limb(0)])
  found = divisors(numbers)
  for at, (p, q) in pairs {
    expect found[2 * at] is none or found[2 * at] == p or found[2 * at] == q
    expect found[2 * at + 1] is none
  }

  expect found.count(divisor => divisor is not none) >= 41
}

test "whatever it returns is a proper divisor" (words: List<u64>) {
  numbers =
    words.first_items(3).map(word => ((word *% 0x9e37_79b9_7f4a_7c15) >> (64 - max_bits)) | 3)
  for at, found in divisors(numbers) {
    divisor = found else continue
    expect 1 < divisor < numbers[at] and numbers[at] % divisor == 0
  }
}
