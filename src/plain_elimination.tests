import ./matrices { drawn }

expect rank(drawn("000 000")) == 0
expect rank(drawn("100 010 001")) == 3
expect rank(drawn("110 011 101")) == 2
expect rank(BitMatrix(0, 5)) == 0 and rank(BitMatrix(5, 0)) == 0

// The columns are spread out, so that they fall in several words.
test "the rows have 2^rank different sums" (rows: List<u8>) {
  var matrix = BitMatrix(rows.size, 8 * 21), sums = Set.of([u8(0)])
  for row, bits in rows {
    for bit in 0..8 {
      if (bits >> bit) & 1 == 1 { matrix.flip(row, 21 * bit) }
    }

    sums.extend(sums.keys().map(sum => sum ^ bits))
  }

  expect sums.size == 1 << rank(matrix)
}
