import ./matrices { drawn }

// These hold modulo 1649, which is 17 * 97.
fn samples() -> List<Relation> {
  [
    Relation { root: Natural(41), factors: [2, 2, 2, 2, 2] },
    Relation { root: Natural(43), factors: [2, 2, 2, 5, 5] },
    Relation { root: Natural(42 * 27), factors: [-1, 2, 2, 2, 5, 5, 23, 23] },
    Relation { root: Natural(40), factors: [-1, 7, 7] },
    Relation { root: Natural(1649 - 35), factors: [5, 5, 7, 7] },
    Relation { root: Natural(35), factors: [5, 5, 7, 7] },
  ]
}

test "a row has the parities of the sign and the base's primes" {
  expect parity_matrix(samples()[..5], [5, 7]) == drawn("0100 0100 1100 1000 0000")
}

test "a dependency gives congruent squares, which can split the number" {
  found = congruence(Natural(1649), samples(), [0, 1])
  expect found == Congruence { x: Natural(114), y: Natural(80), divisor: Natural(17) }
  expect found.splits(Natural(1649))
}

test "squares whose roots are equal or opposite don't split it" {
  expect not congruence(Natural(1649), samples(), [each(4, 5)]).splits(Natural(1649))
}

test "only even exponents can be halved, and the sign counts" {
  expect even_exponents(samples(), [0, 2, 3])
    == Map.of_pairs([(i32(-1), 2), (2, 8), (5, 2), (7, 2), (23, 2)])
  expect even_exponents(samples(), [0]) is none
  expect even_exponents(samples(), [0, 2]) is none
  expect even_exponents(samples(), [0, 3]) is none
}

test "a square root agrees with multiplying one factor at a time" (halves: List<(u32, u8)>) {
  number = Natural(10).to_power(40).plus(Natural(121))
  var exponents = Map<i32, Int>(), expected = Natural(1)
  for (word, half) in halves {
    factor = i32((word *% 0x9e37_79b9) >> 1)
    exponents.get_or_insert(factor, 0) += 2 * Int(half % 40)
    for _ in 0..half % 40 {
      expected = expected.times_modulo(Natural(u64(factor)), number)
    }
  }

  expect square_root(exponents, number) == expected
}
