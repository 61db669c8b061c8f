import ./matrices { drawn }

// These hold modulo 1649, which is 17 * 97.
fn samples() -> List<Relation> {
  [
    Relation { root: Natural(41), factors: [2, 2, 2, 2, 2] },
    Relation { root: Natural(43), factors: [2, 2, 2, 5, 5] },
    Relation { root: Natural(42 * 27), factors: [-1, 2, 2, 2, 5, 5, 23, 23] },
    Relation { root: Natural(40), factors: [-1, 7, 7] },
    Relation { root: Natural(1649 - 35), factors: [5, 5, 7, 7] },
    Relation { root: Natural(35), factors: [5, 5, 7, 7] },
  ]
}

test "a row has the parities of the sign and the base's primes" {
  expect parity_matrix(samples()[..5], [5, 7]) == drawn("0100 0100 1100 1000 0000")
}

test "a dependency gives congruent squares, which can split the number" {
  found = congruence(Natural(1649), samples(), [0, 1])
  expect found == Congruence { x: Natural(114), y: Natural(80), divisor: Natural(17) }
  expect found.splits(Natural(1649))
}

test "squares whose roots are equal or opposite don't split it" {
  expect not congruence(Natural(1649), samples(), [each(4, 5)]).splits(Natural(1649))
}

test "only even exponents can be halved, and the sign counts" {
  expect halved_factors(samples(), [0, 2, 3]) == [-1, 2, 2, 2, 2, 5, 7, 23]
  expect halved_factors(samples(), [0]) is none
  expect halved_factors(samples(), [0, 2]) is none
  expect halved_factors(samples(), [0, 3]) is none
}
