expect below(0).is_empty() and below(2).is_empty() and below(3) == [2]
expect below(26) == [2, 3, 5, 7, 11, 13, 17, 19, 23]
expect below(65_536).size == 6_542

test "a prime's Jacobi symbol says which values are squares" {
  for prime in below(120)[1..] {
    squares = Set.of(List.filled_by(prime, root => root * root % prime))
    for value in -prime..prime {
      remainder = value.floor_mod(prime)
      expected = if remainder == 0 { 0 } else if squares.has(remainder) { 1 } else { -1 }
      expect jacobi(value, prime) == expected
    }
  }
}

test "the symbol of a product is the product of the symbols" (value: Int, x: u8, y: u8) {
  (a, b) = (2 * Int(x) + 1, 2 * Int(y) + 1)
  expect jacobi(value, a * b) == jacobi(value, a) * jacobi(value, b)
}

// The primes above 120 are each one more than a multiple of a large power of two, or the largest.
test "inverses and square roots can be undone" {
  for prime in below(120)[1..] + [257, 65_537, 2_013_265_921, 2_147_483_647] {
    for value in max(prime - 300, 1)..prime {
      expect inverse(value, prime) * value % prime == 1
      if square_root(value, prime) is some(root) {
        expect root * root % prime == value
      } else {
        expect jacobi(value, prime) == -1
      }
    }
  }
}

test "an odd number times its wrapping inverse is 1" (word: u64) {
  odd = (word *% 0x9e37_79b9_7f4a_7c15) | 1
  expect odd *% wrapping_inverse(odd) == 1
}
