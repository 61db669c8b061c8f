// Modulo 1649, 42^2 is 5 * 23, and 27^2 is -2^3 * 5 * 23.
test "the product of two relations has the factors of both" {
  first = Relation { root: Natural(42), factors: [5, 23] }
  second = Relation { root: Natural(27), factors: [-1, 2, 2, 2, 5, 23] }
  expect first.times(second, Natural(1649))
    == Relation { root: Natural(42 * 27), factors: [-1, 2, 2, 2, 5, 5, 23, 23] }
}
