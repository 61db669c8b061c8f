import ./bit_matrix { BitMatrix }
import ./matrices { dense, drawn, model_rank, scattered }

expect rank(:packed(drawn("000 000"))) == 0
expect rank(:packed(drawn("100 010 001"))) == 3
expect rank(:packed(drawn("110 011 101"))) == 2
expect rank(:packed(BitMatrix(each(0, 5), 0, (_, _) => {}))) == 0
expect rank(:packed(BitMatrix(0, 5, (_, _) => {}))) == 0

// The columns are spread out, so that they fall in several words.
test "the rows have 2^rank different sums" (rows: List<u8>) {
  matrix = BitMatrix(rows.size, 8 * 21, (row, edit draft) => {
    for bit in 0..8 {
      if (rows[row] >> bit) & 1 == 1 { draft.flip(21 * bit) }
    }
  })

  var sums = Set.of([u8(0)])
  for bits in rows { sums.extend(sums.keys().map(sum => sum ^ bits)) }
  expect sums.size == 1 << rank(:packed(matrix))
}

test "it agrees with eliminating one column at a time" (
  row_count: u8,
  column_count: u8,
  weight: u8,
  seed: Int,
) {
  matrix = Matrix.packed(scattered(row_count, column_count, weight % 8, seed))
  expect rank(matrix) == model_rank(matrix)
}

test "it agrees on rows of several segments" {
  matrix = Matrix.packed(match each(0, 1, 2) {
    0 => dense(150, 2100, 1)
    1 => scattered(300, 4200, 1, 1)
    else => BitMatrix.random_sparse(2200, 5, 1)
  })

  expect rank(matrix) == model_rank(matrix)
}
