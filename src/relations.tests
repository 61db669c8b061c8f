// Modulo 1649, 42^2 is 5 * 23, and 27^2 is -2^3 * 5 * 23.
test "the product of two relations has the factors of both" {
  first = Relation { root: Natural(42), factors: [5, 23] }
  second = Relation { root: Natural(27), factors: [-1, 2, 2, 2, 5, 23] }
  expect product([first, second], Natural(1649))
    == Relation { root: Natural(42 * 27), factors: [-1, 2, 2, 2, 5, 5, 23, 23] }
}

test "merging agrees with sorting" (first: List<i32>, second: List<i32>) {
  var merged = first.sorted()
  merge_into(edit merged, second.sorted())
  expect merged == (first + second).sorted()
}
