import ./bit_matrix { BitMatrix }
import ./matrices { drawn }

expect rank(:packed(drawn("000 000"))) == 0
expect rank(:packed(drawn("100 010 001"))) == 3
expect rank(:packed(drawn("110 011 101"))) == 2
expect rank(:packed(BitMatrix(each(0, 5), 0, (_, _) => {}))) == 0
expect rank(:packed(BitMatrix(0, 5, (_, _) => {}))) == 0

// The columns are spread out, so that they fall in several words.
test "the rows have 2^rank different sums" (rows: List<u8>) {
  matrix = BitMatrix(rows.size, 8 * 21, (row, edit draft) => {
    for bit in 0..8 {
      if (rows[row] >> bit) & 1 == 1 { draft.flip(21 * bit) }
    }
  })

  var sums = Set.of([u8(0)])
  for bits in rows { sums.extend(sums.keys().map(sum => sum ^ bits)) }
  expect sums.size == 1 << rank(:packed(matrix))
}
