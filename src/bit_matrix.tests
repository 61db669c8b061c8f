import ./matrices { columns_of, scattered }

test "a flip changes one bit, on either side of a word's edge" {
  (column, flips) = (each(0, 63, 64, 129, 4096), each(1, 2))
  matrix = BitMatrix(3, 4100, (row, edit draft) => {
    if row != 1 { return }
    for _ in 0..flips { draft.flip(column) }
  })

  expect columns_of(matrix, 1) == List.filled(flips % 2, column)
    and matrix.count_ones() == flips % 2
}

test "a row's chunks have its columns" (seed: Int) {
  matrix = scattered(5, 1400, 9, seed)
  for row in 0..5 {
    chunks = List.filled_by(3, strip => matrix.chunk(row, strip))
    columns = List.filled_by(3 * 512, column => column)
    expect columns.filter(at => (chunks[at / 512][at % 512 / 8] >> (at % 8)) & 1 == 1)
      == columns_of(matrix, row)
  }
}

// The larger one is built in several parts.
test "a sparse matrix has the columns that one generator draws, row after row" {
  (size, weight) = each((1, 3), (9, 40), (2100, 20))
  matrix = BitMatrix.random_sparse(size, weight, 5)
  var rng = random.new(5)
  expect matrix.row_count() == size
  for row in 0..size {
    drawn = List.filled_by(weight, _ => F64(size + 1).pow(rng.float()).to_int_clamped(1, size) - 1)
    odd = drawn.sorted().chunks_by(column => column).filter(run => run.size % 2 == 1)
    expect columns_of(matrix, row) == odd.map(run => run[0])
  }
}
