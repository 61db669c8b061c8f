import ./bit_matrix { BitMatrix }
import ./matrices {
  are_dependencies, dense, drawn, meets_targets, model_rank, random_words, scattered,
}

fn eliminated(matrix: BitMatrix, table_width: TableWidth, wanted: Size) -> Elimination {
  targets = random_words(matrix.column_count, 9)
  found = eliminate(matrix.row_count(), targets, table_width, wanted, (strip, edit rows) => {
    for row, edit chunk in rows { chunk = matrix.chunk(row, strip) }
  })

  expect meets_targets(:packed(matrix), targets, found.pivots, found.picks)
  found
}

fn expect_agreement(matrix: BitMatrix, table_width: TableWidth) {
  found = eliminated(matrix, table_width, matrix.row_count())
  expect found.pivots.size == model_rank(:packed(matrix))
  expect found.dependencies.size == matrix.row_count() - found.pivots.size
  expect are_dependencies(:packed(matrix), found.dependencies)
}

test "a zero row, a repeated row and a sum of rows are each a dependency" {
  found = eliminated(drawn("000 110 011 110 101"), 2, 9)
  expect found.pivots == [Pivot { row: 1, column: 0 }, Pivot { row: 2, column: 1 }]
  expect found.dependencies == [[0], [1, 3], [1, 2, 4]]
}

test "when fewer are wanted, those of the last rows are returned" {
  expect eliminated(drawn("000 110 011 110 101"), 2, 1).dependencies == [[1, 2, 4]]
}

test "it agrees with plain elimination" (
  row_count: u8,
  column_count: u8,
  weight: u8,
  table_width: TableWidth,
  seed: Int,
) {
  expect_agreement(scattered(row_count, column_count, weight % 8, seed), table_width)
}

test "it agrees at every table width, on a dense matrix" {
  expect_agreement(dense(150, 130, 1), each(1..=12))
}

test "it agrees on matrices that span several strips" {
  (row_count, column_count) = each((530, 512), (530, 513), (300, 1100), (1100, 1030))
  expect_agreement(dense(row_count, column_count, 2), each(6, 8))
  expect_agreement(scattered(row_count, column_count, 2, 3), 7)
}

// The strips outnumber the workers, and the sparse rows leave pivots far down and columns with
// none.
test "it agrees when a worker has several strips" {
  set_time_limit(120s)
  expect_agreement(scattered(700, 3200, 3, 4), 6)
}
